// Lemmas about late edits.
part of rebase

proof fn sides_carry_on(at: Int, between: Int, moved: Int, first: [Splice], second: [Splice]) {
  require keeps_sides(at, between, first), keeps_sides(between, moved, second)

  claim keeps_sides(at, moved, first + second)

  prove every position: Position {
    if origin(first + second, position.index) is some(earlier) {
      (position.index < moved) == (earlier < at)
    }
  } by {
    patches.origin_joined(first, second, position.index)
    if origin(second, position.index) is some(index) {
      side_of(at, between, first, Position { index })
    }
  }
}

proof fn side_of(at: Int, moved: Int, splices: [Splice], position: Position) {
  require keeps_sides(at, moved, splices)

  claim if origin(splices, position.index) is some(earlier) {
    (position.index < moved) == (earlier < at)
  }
}

proof fn choice_carries_on(
  chosen: [Span],
  between: [Span],
  moved: [Span],
  first: [Splice],
  second: [Splice],
) {
  require keeps_choice(chosen, between, first), keeps_choice(between, moved, second)

  claim keeps_choice(chosen, moved, first + second)

  prove every position: Position {
    any_has(moved, position.index)
      == (origin(first + second, position.index) is some(earlier) and any_has(chosen, earlier))
  } by {
    patches.origin_joined(first, second, position.index)
    choice_of(between, moved, second, position)
    if origin(second, position.index) is some(index) {
      choice_of(chosen, between, first, Position { index })
    }
  }
}

proof fn choice_of(chosen: [Span], moved: [Span], splices: [Splice], position: Position) {
  require keeps_choice(chosen, moved, splices)

  claim any_has(moved, position.index)
    == (origin(splices, position.index) is some(earlier) and any_has(chosen, earlier))
}

proof fn text_carries_on(
  span: Span,
  between: Span,
  moved: Span,
  first: [Splice],
  second: [Splice],
) {
  require keeps_text(span, between, first), keeps_text(between, moved, second)

  claim keeps_text(span, moved, first + second)

  prove every position in moved.from..moved.to {
    origin(first + second, position) == position - moved.from + span.from
  } by {
    patches.origin_joined(first, second, position)
  }
}

proof fn meaning_carries_on(
  late: Edit,
  between: Edit,
  moved: Edit,
  first: [Splice],
  second: [Splice],
) {
  require means_the_same(late, between, first), means_the_same(between, moved, second)

  claim means_the_same(late, moved, first + second)

  match (late, between, moved) {
    (:insert(a, _), :insert(b, _), :insert(c, _)) => sides_carry_on(a, b, c, first, second)
    (:delete(a), :delete(b), :delete(c)) => choice_carries_on(a, b, c, first, second)
    (:hide(a, _), :hide(b, _), :hide(c, _)) => {
      sides_carry_on(a.from, b.from, c.from, first, second)
      sides_carry_on(a.to, b.to, c.to, first, second)
    }
    (:release(a), :release(b), :release(c)) => text_carries_on(a, b, c, first, second)
    else => {}
  }
}
