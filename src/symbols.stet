// What the report and each view of it are made of. Every position counts symbols.

// Stands for a kind of secret, such as prices.
pub type Label = distinct u32

// A restricted passage is whatever lies between an `open` and its `close`, and may hold other
// passages. A placeholder appears only in views.
pub type Symbol = letter(Char) | open(Label) | close | placeholder

// How many passages deeper this symbol leads.
pub fn Symbol.nesting(self) -> Int {
  match self {
    :open(_) => 1
    :close => -1
    :letter(_) | :placeholder => 0
  }
}

pub spec fn nesting_of(symbols: [Symbol]) -> Int { symbols.sum(symbol => symbol.nesting()) }

// The lowest nesting that any prefix of these symbols has.
pub spec fn lowest_nesting(symbols: [Symbol]) -> Int {
  claim result <= 0 and result <= nesting_of(symbols)

  if symbols.size == 0 { return 0 }
  min(lowest_nesting(symbols[..symbols.size - 1]), nesting_of(symbols))
}

// Every passage that begins in these symbols ends in them, and no other does.
pub spec fn balanced(symbols: [Symbol]) -> Bool {
  nesting_of(symbols) == 0 and lowest_nesting(symbols) == 0
}

pub fn is_balanced(symbols: [Symbol]) -> Bool {
  claim result == balanced(symbols)

  var nesting = 0, lowest = 0
  for index, symbol in symbols {
    invariant nesting == nesting_of(symbols[..index]) and lowest == lowest_nesting(symbols[..index])

    nesting += symbol.nesting()
    lowest = min(lowest, nesting)
  }

  nesting == 0 and lowest == 0
}

// These symbols are one passage, from its open mark to its close mark.
pub spec fn is_passage(symbols: [Symbol]) -> Bool {
  symbols.size >= 2
    and symbols[0] is :open(_)
    and symbols[symbols.size - 1] is :close
    and balanced(symbols[1..symbols.size - 1])
}

// ## Lemmas

pub proof fn nesting_joined(left: [Symbol], right: [Symbol]) {
  claim nesting_of(left + right) == nesting_of(left) + nesting_of(right)
  claim lowest_nesting(left + right)
    == min(lowest_nesting(left), nesting_of(left) + lowest_nesting(right))

  if right.size > 0 { nesting_joined(left, right[..right.size - 1]) }
}
