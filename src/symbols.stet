// What the report is made of. Every position counts symbols.

pub type Symbol = letter(Char)
