// Lemmas about late edits.
part of rebase

proof fn sides_carry_on(at: Int, between: Int, moved: Int, first: [Splice], second: [Splice]) {
  require keeps_sides(at, between, first), keeps_sides(between, moved, second)

  claim keeps_sides(at, moved, first + second)

  prove every position: Position {
    if origin(first + second, position.index) is some(earlier) {
      (position.index < moved) == (earlier < at)
    }
  } by {
    patches.origin_joined(first, second, position.index)
  }
}

proof fn meaning_carries_on(
  late: Edit,
  between: Edit,
  moved: Edit,
  first: [Splice],
  second: [Splice],
) {
  require means_the_same(late, between, first), means_the_same(between, moved, second)

  claim means_the_same(late, moved, first + second)

  if (late, between, moved) is (:insert(at, _), :insert(next, _), :insert(last, _)) {
    sides_carry_on(at, next, last, first, second)
  }
}
