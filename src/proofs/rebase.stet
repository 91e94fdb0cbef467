// Lemmas about late edits.
part of rebase

proof fn sides_carry_on(at: Int, between: Int, moved: Int, first: [Splice], second: [Splice]) {
  require keeps_sides(at, between, first), keeps_sides(between, moved, second)

  claim keeps_sides(at, moved, first + second)

  prove every position: Position {
    if origin(first + second, position.index) is some(earlier) {
      (position.index < moved) == (earlier < at)
    }
  } by {
    patches.origin_joined(first, second, position.index)
  }
}

proof fn text_carries_on(
  span: Span,
  between: Span,
  moved: Span,
  first: [Splice],
  second: [Splice],
) {
  require keeps_text(span, between, first), keeps_text(between, moved, second)

  claim keeps_text(span, moved, first + second)

  prove every position in moved.from..moved.to {
    origin(first + second, position) == position - moved.from + span.from
  } by {
    patches.origin_joined(first, second, position)
  }
}

proof fn choice_carries_on(
  chosen: [Span],
  between: [Span],
  moved: [Span],
  first: [Splice],
  second: [Splice],
) {
  require keeps_choice(chosen, between, first), keeps_choice(between, moved, second)

  claim keeps_choice(chosen, moved, first + second)
  claim all_stay(chosen, first + second) == (all_stay(chosen, first) and all_stay(between, second))

  prove every position: Position {
    any_has(moved, position.index)
      == (origin(first + second, position.index) is some(earlier) and any_has(chosen, earlier))
  } by {
    patches.origin_joined(first, second, position.index)
  }

  prove every position: Position {
    if all_stay(chosen, first + second) and any_has(between, position.index) {
      destination(second, position.index) is not none
    }
  } by {
    patches.destination_undoes_origin(first, position.index)
    if origin(first, position.index) is some(earlier) {
      patches.destination_joined(first, second, earlier)
    }
  }

  prove every position: Position {
    if all_stay(chosen, first) and all_stay(between, second) and any_has(chosen, position.index) {
      destination(first + second, position.index) is not none
    }
  } by {
    patches.origin_undoes_destination(first, position.index)
  }
}

proof fn one_splice(chosen: [Span], splice: Splice) {
  spec end = splice.at + splice.removed.size
  claim all_stay(chosen, [splice])
    == every part in chosen { max(part.from, splice.at) >= min(part.to, end) }

  prove every part in chosen {
    if max(part.from, splice.at) < min(part.to, end) { not all_stay(chosen, [splice]) }
  } by {
    removed = Position { index: max(part.from, splice.at) }
    prove any_has(chosen, removed.index) and destination([splice], removed.index) is none
  }
}

// A symbol that has been removed never comes back.
proof fn loss_is_final(chosen: [Span], done: [Splice], all: [Splice]) {
  require done.is_prefix_of(all)

  claim if all_stay(chosen, all) { all_stay(chosen, done) }

  prove every position: Position {
    destination(all, position.index) is none or destination(done, position.index) is not none
  } by {
    patches.destination_joined(done, all[done.size..], position.index)
  }
}

proof fn what_stays_is_hidden(late: Edit, moved: Edit, splices: [Splice]) {
  require means_the_same(late, moved, splices), not has_lost_chosen(late, splices)

  claim hides_all_chosen(late, moved, splices)

  if late is :hide(chosen, _) and moved is :hide(span, _) {
    prove every position in chosen.from..chosen.to {
      destination(splices, position) is some(later) and span.from <= later < span.to
    } by {
      patches.origin_undoes_destination(splices, position)
    }
  }
}
