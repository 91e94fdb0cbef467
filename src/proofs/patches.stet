// Lemmas about patches and splices.
part of patches

proof fn first_step(steps: [Step]) {
  require steps.size > 0
  claim befores(steps) == listed(steps[0].before) + befores(steps[1..])
}

// `origin` finds the very same symbol.
pub proof fn origin_has_same_symbol(screen: [Symbol], splices: [Splice], position: Int) {
  claim if spliced(screen, splices) is some(later)
      and 0 <= position < later.size
      and origin(splices, position) is some(earlier) {
    0 <= earlier < screen.size and screen[earlier] == later[position]
  }

  if splices.last() is some(last) and last.origin_of(position) is some(earlier) {
    origin_has_same_symbol(screen, splices[..splices.size - 1], earlier)
  }
}

pub proof fn origin_joined(first: [Splice], second: [Splice], position: Int) {
  claim origin(first + second, position)
    == if origin(second, position) is some(between) { origin(first, between) } else { none }

  if second.last() is some(last) and last.origin_of(position) is some(earlier) {
    origin_joined(first, second[..second.size - 1], earlier)
  }
}

pub proof fn destination_joined(first: [Splice], second: [Splice], position: Int) {
  claim destination(first + second, position)
    == if destination(first, position) is some(between) {
      destination(second, between)
    } else {
      none
    }

  if second.size > 0 {
    destination_joined(first, second[..second.size - 1], position)
  }
}

pub proof fn destination_undoes_origin(splices: [Splice], later: Int) {
  claim if origin(splices, later) is some(earlier) { destination(splices, earlier) == later }

  if splices.last() is some(last) and last.origin_of(later) is some(between) {
    destination_undoes_origin(splices[..splices.size - 1], between)
  }
}

pub proof fn origin_undoes_destination(splices: [Splice], earlier: Int) {
  claim if destination(splices, earlier) is some(later) { origin(splices, later) == earlier }

  if splices.size > 0 {
    origin_undoes_destination(splices[..splices.size - 1], earlier)
  }
}

pub proof fn steps_joined(left: [Step], right: [Step]) {
  claim befores(left + right) == befores(left) + befores(right)
  claim afters(left + right) == afters(left) + afters(right)

  if right.size > 0 { steps_joined(left, right[..right.size - 1]) }
}

pub proof fn seen_joined(left: [Step], right: [Step], reader: Clearance, before: Int, after: Int) {
  claim seen_steps(left + right, reader, before, after)
    == seen_steps(left, reader, before, after) + seen_steps(
      right,
      reader,
      depth_after(befores(left), reader, before),
      depth_after(afters(left), reader, after),
    )

  if right.size > 0 {
    rest = right[..right.size - 1]
    seen_joined(left, rest, reader, before, after)
    steps_joined(left, rest)
    redaction.joined(befores(left), befores(rest), reader, before)
    redaction.joined(afters(left), afters(rest), reader, after)
  }
}

pub proof fn seen_sides(steps: [Step], reader: Clearance, before: Int, after: Int) {
  claim befores(seen_steps(steps, reader, before, after))
    == view_from(befores(steps), reader, before)
  claim afters(seen_steps(steps, reader, before, after)) == view_from(afters(steps), reader, after)

  if steps.size > 0 { seen_sides(steps[..steps.size - 1], reader, before, after) }
}

proof fn nothing_seen(steps: [Step], reader: Clearance, before: Int, after: Int) {
  require view_from(befores(steps), reader, before).size == 0
  require view_from(afters(steps), reader, after).size == 0

  claim seen_steps(steps, reader, before, after).size == 0

  if steps.size > 0 { nothing_seen(steps[..steps.size - 1], reader, before, after) }
}
