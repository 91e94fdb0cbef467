// For tests that run no server. They write symbols in a short way, in which `(…)` is a passage of
// prices, `<…)` is a passage of names, and `#` is a placeholder.
import ./memory
import ./patches { Patch }
import ./redaction { Clearance }
import ./symbols { Label, Symbol }

pub const price = Label(0)
pub const names = Label(1)

pub const insider: Clearance = [price, names]
pub const outsider: Clearance = []

pub const ample_room: Size = memory.plenty.room_for_changes(0)

pub fn parse(text: Str) -> List<Symbol> {
  text.char_list().map(letter => match letter {
    '(' => Symbol.open(price)
    '<' => Symbol.open(names)
    ')' => Symbol.close
    '#' => Symbol.placeholder
    else => Symbol.letter(letter)
  })
}

pub fn show(text: [Symbol]) -> Text {
  Text.from_chars(text.map(symbol => match symbol {
    :open(label) => if label == price { '(' } else { '<' }
    :close => ')'
    :placeholder => '#'
    :letter(letter) => letter
  }))
}

pub fn patched(report: [Symbol], patch: Patch) -> List<Symbol> {
  report[..patch.at] + patch.after + report[patch.at + patch.before.size..]
}
