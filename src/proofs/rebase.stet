// Lemmas about late edits.
part of rebase

proof fn sides_carry_on(at: Int, between: Int, moved: Int, first: [Splice], second: [Splice]) {
  require keeps_sides(at, between, first), keeps_sides(between, moved, second)

  claim keeps_sides(at, moved, first + second)

  prove every position: Position {
    if origin(first + second, position.index) is some(earlier) {
      (position.index < moved) == (earlier < at)
    }
  } by {
    patches.origin_joined(first, second, position.index)
  }
}

proof fn meaning_carries_on(
  late: Edit,
  between: Edit,
  moved: Edit,
  first: [Splice],
  second: [Splice],
) {
  require means_the_same(late, between, first), means_the_same(between, moved, second)

  claim means_the_same(late, moved, first + second)

  if (late, between, moved) is (:insert(at, _), :insert(next, _), :insert(last, _)) {
    sides_carry_on(at, next, last, first, second)
  }
}

spec fn removes_any(splice: Splice, chosen: [Span]) -> Bool {
  any part in chosen {
    max(part.from, splice.at) < min(part.to, splice.at + splice.removed.size)
  }
}

proof fn one_more_splice(span: Span, chosen: [Span], done: [Splice], splice: Splice) {
  require keeps_choice([span], chosen, done), all_stay(span, done)

  claim all_stay(span, done + [splice]) == not removes_any(splice, chosen)

  prove every part in chosen {
    if max(part.from, splice.at) < min(part.to, splice.at + splice.removed.size) {
      not all_stay(span, done + [splice])
    }
  } by {
    removed = Position { index: max(part.from, splice.at) }
    patches.destination_undoes_origin(done, removed.index)
    prove origin(done, removed.index) is some(earlier)
      and span.from <= earlier < span.to
      and destination(done + [splice], earlier) is none
  }

  prove every position in span.from..span.to {
    removes_any(splice, chosen) or destination(done + [splice], position) is not none
  } by {
    patches.origin_undoes_destination(done, position)
  }
}

// A symbol that has been removed never comes back.
proof fn loss_is_final(span: Span, done: [Splice], all: [Splice]) {
  require done.is_prefix_of(all)

  claim if all_stay(span, all) { all_stay(span, done) }

  prove every position in span.from..span.to {
    destination(all, position) is none or destination(done, position) is not none
  } by {
    patches.destination_joined(done, all[done.size..], position)
  }
}

proof fn what_stays_is_hidden(late: Edit, moved: Edit, splices: [Splice]) {
  require means_the_same(late, moved, splices), not has_lost_chosen(late, splices)

  claim hides_all_chosen(late, moved, splices)

  if late is :hide(chosen, _) and moved is :hide(span, _) {
    prove every position in chosen.from..chosen.to {
      destination(splices, position) is some(later) and span.from <= later < span.to
    } by {
      patches.origin_undoes_destination(splices, position)
    }
  }
}
