// Lemmas about patches and splices.
part of patches

proof fn first_step(steps: [Step]) {
  require steps.size > 0
  claim befores(steps) == listed(steps[0].before) + befores(steps[1..])
}

// `origin` finds the very same symbol.
pub proof fn origin_has_same_symbol(screen: [Symbol], splices: [Splice], position: Int) {
  claim if spliced(screen, splices) is some(later)
      and 0 <= position < later.size
      and origin(splices, position) is some(earlier) {
    0 <= earlier < screen.size and screen[earlier] == later[position]
  }

  if splices.last() is some(last) and last.origin_of(position) is some(earlier) {
    origin_has_same_symbol(screen, splices[..splices.size - 1], earlier)
  }
}

pub proof fn origin_joined(first: [Splice], second: [Splice], position: Int) {
  claim origin(first + second, position)
    == if origin(second, position) is some(between) { origin(first, between) } else { none }

  if second.last() is some(last) and last.origin_of(position) is some(earlier) {
    origin_joined(first, second[..second.size - 1], earlier)
  }
}
