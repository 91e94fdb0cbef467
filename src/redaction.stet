// What a reader sees of the report.
//
// The report is read from left to right with one number in hand, the *depth*. It's 0 in text that
// the reader may see, and in hidden text it's how many passages have to close before they see any
// more.
part proofs/redaction

import ./symbols { balanced, is_passage, Label, lowest_nesting, nesting_of, Symbol }

// The labels of the passages that a reader may see.
pub type Clearance = List<Label>

// What the reader sees in place of one symbol.
pub fn shown(symbol: Symbol, clearance: Clearance, depth: Int) -> Symbol? {
  if depth > 0 { return none }
  if symbol is :open(label) and not clearance.has(label) { :placeholder } else { symbol }
}

pub fn next_depth(symbol: Symbol, clearance: Clearance, depth: Int) -> Int {
  if depth > 0 { return depth + symbol.nesting() }
  if symbol is :open(label) and not clearance.has(label) { 1 } else { 0 }
}

pub spec fn depth_after(symbols: [Symbol], clearance: Clearance, depth: Int) -> Int {
  claim if depth >= 0 { 0 <= result <= depth + symbols.size }

  last = symbols.last() else return depth
  before = depth_after(symbols[..symbols.size - 1], clearance, depth)
  if before > 0 { return before + last.nesting() }
  if last is :open(label) and not clearance.has(label) { 1 } else { 0 }
}

pub spec fn view_from(symbols: [Symbol], clearance: Clearance, depth: Int) -> [Symbol] {
  claim result.size <= symbols.size

  last = symbols.last() else return []
  rest = symbols[..symbols.size - 1]
  before = view_from(rest, clearance, depth)
  if depth_after(rest, clearance, depth) > 0 { return before }
  before
    + [if last is :open(label) and not clearance.has(label) { Symbol.placeholder } else { last }]
}

pub spec fn view_of(report: [Symbol], clearance: Clearance) -> [Symbol] {
  view_from(report, clearance, 0)
}

// The symbols behind a reader's placeholders, with the marks of their passages.
pub spec fn hidden_from(symbols: [Symbol], clearance: Clearance, depth: Int) -> [Symbol] {
  last = symbols.last() else return []
  rest = symbols[..symbols.size - 1]
  is_hidden = depth_after(rest, clearance, depth) > 0 or depth_after(symbols, clearance, depth) > 0
  hidden_from(rest, clearance, depth) + if is_hidden { [last] } else { [] }
}

pub fn view(report: [Symbol], clearance: Clearance) -> List<Symbol> {
  claim result == view_of(report, clearance)

  var seen = List<Symbol>(), depth = 0
  for index, symbol in report {
    invariant depth == depth_after(report[..index], clearance, 0)

    if shown(symbol, clearance, depth) is some(visible) { seen.push(visible) }
    depth = next_depth(symbol, clearance, depth)
  }

  seen
}

// Where a point in the report falls in a reader's view.
pub data Place { position: Size, depth: Size }

pub fn place_after(start: [Symbol], clearance: Clearance) -> Place {
  claim result.position == view_of(start, clearance).size
  claim result.depth == depth_after(start, clearance, 0)

  var position = 0, depth = 0
  for index, symbol in start {
    invariant depth == depth_after(start[..index], clearance, 0)

    if depth == 0 { position += 1 }
    depth = next_depth(symbol, clearance, depth)
  }

  Place { position, depth }
}

// Returns the index in the report of a position in a reader's view. It's never in hidden text.
pub fn locate(report: [Symbol], clearance: Clearance, position: Size) -> Size? {
  claim if result is some(index) {
    index <= report.size
      and view_of(report[..index], clearance).size == position
      and depth_after(report[..index], clearance, 0) == 0
  }

  claim if result is none and depth_after(report, clearance, 0) == 0 {
    position > view_of(report, clearance).size
  }

  var seen = 0, depth = 0
  for index, symbol in report {
    invariant seen == view_of(report[..index], clearance).size and seen <= position
    invariant depth == depth_after(report[..index], clearance, 0)

    if depth == 0 {
      if seen == position { return index }
      seen += 1
    }

    depth = next_depth(symbol, clearance, depth)
  }

  if depth == 0 and seen == position { report.size } else { none }
}

// Whatever is typed at this position of a text is hidden from this reader.
pub spec fn is_hidden_at(text: [Symbol], position: Int, reader: Clearance) -> Bool {
  0 <= position <= text.size and depth_after(text[..position], reader, 0) > 0
}

// The end of these symbols is inside a passage that this reader isn't cleared for.
pub spec fn ends_in_passage_closed_to(start: [Symbol], reader: Clearance) -> Bool {
  any index in 0..start.size {
    start[index] is :open(label)
      and not reader.has(label)
      and lowest_nesting(start[index + 1..]) == 0
  }
}

pub spec fn passage(label: Label, inside: [Symbol]) -> [Symbol] {
  [Symbol.open(label)] + inside + [Symbol.close]
}

// **Rule 1.** Wherever a passage stands, and whatever it holds, a reader who isn't cleared for it
// sees the report as if it were one placeholder.
pub proof fn passage_is_one_placeholder(
  before: [Symbol],
  label: Label,
  inside: [Symbol],
  after: [Symbol],
  clearance: Clearance,
) {
  require balanced(inside), not clearance.has(label)

  claim view_of(before + passage(label, inside) + after, clearance)
    == view_of(before + [Symbol.placeholder] + after, clearance)

  depth = depth_after(before, clearance, 0)
  hidden_passage(label, inside, clearance, depth)
  joined(before, passage(label, inside), clearance, 0)
  joined(before + passage(label, inside), after, clearance, 0)
  joined(before + [Symbol.placeholder], after, clearance, 0)
}

// A reader who is cleared for every passage sees the whole report.
pub proof fn cleared_reader_sees_all(report: [Symbol], clearance: Clearance) {
  require every symbol in report {
    if symbol is :open(label) { clearance.has(label) }
  }

  claim view_of(report, clearance) == report and depth_after(report, clearance, 0) == 0
}
