// Moves a late edit past the changes that its writer hadn't seen. It works only from the changes to
// the writer's own view, so neither its result nor its refusals can tell them anything else.
part proofs/cursors, proofs/rebase

import ./edits { Edit }
import ./feeds { Change, replayed, Screen, splices_in }
import ./patches { as_runs, destination, is_orderly, origin, Splice, spliced }
import ./redaction { Clearance, depth_after, is_hidden_at }
import ./refusal { Refusal }
import ./spans { any_has, Span }
import ./symbols { balanced, lowest_nesting, nesting_of, Symbol }

// `moved` asks of the view after these splices just what `late` asked of the view before them.
pub spec fn means_the_same(late: Edit, moved: Edit, splices: [Splice]) -> Bool {
  match late {
    :insert(at, letters) =>
      moved is :insert(new_at, same) and same == letters and keeps_sides(at, new_at, splices)
    :delete(chosen) => moved is :delete(new_chosen) and keeps_choice(chosen, new_chosen, splices)
    :hide(span, label) =>
      moved is :hide(new_span, same) and same == label and keeps_span(span, new_span, splices)
    :release(span) => moved is :release(new_span) and keeps_text(span, new_span, splices)
  }
}

// Any position at all, where an Int would stop at 64 bits.
spec data Position { index: Int }

// Whatever was before the cursor is still before it, and whatever was after it is still after it.
spec fn keeps_sides(at: Int, moved: Int, splices: [Splice]) -> Bool {
  every position: Position {
    if origin(splices, position.index) is some(earlier) {
      (position.index < moved) == (earlier < at)
    }
  }
}

// Just the symbols that were chosen are still chosen, and none that has been added since.
spec fn keeps_choice(chosen: [Span], moved: [Span], splices: [Splice]) -> Bool {
  every position: Position {
    any_has(moved, position.index)
      == (origin(splices, position.index) is some(earlier) and any_has(chosen, earlier))
  }
}

// Of the symbols that were there before, it has just those that it had.
spec fn keeps_span(span: Span, moved: Span, splices: [Splice]) -> Bool {
  keeps_sides(span.from, moved.from, splices) and keeps_sides(span.to, moved.to, splices)
}

// It has every symbol that it had, and no other.
spec fn keeps_text(span: Span, moved: Span, splices: [Splice]) -> Bool {
  moved.size() == span.size() and every position in moved.from..moved.to {
    origin(splices, position) == position - moved.from + span.from
  }
}

// If it's a hide, every symbol that its writer chose is still there, and is in the range to hide.
pub spec fn hides_all_chosen(late: Edit, moved: Edit, splices: [Splice]) -> Bool {
  :hide(chosen, _) = late else return true
  moved is :hide(span, _) and every position in chosen.from..chosen.to {
    destination(splices, position) is some(later) and span.from <= later < span.to
  }
}

// It's a hide, and these splices have removed some symbol that its writer chose.
pub spec fn has_lost_chosen(late: Edit, splices: [Splice]) -> Bool {
  late is :hide(chosen, _) and not all_stay(chosen, splices)
}

spec fn all_stay(span: Span, splices: [Splice]) -> Bool {
  every position in span.from..span.to { destination(splices, position) is not none }
}

// Where an edit puts words, or brings them out.
pub spec fn landing_place(change: Edit) -> Int? {
  match change {
    :insert(at, _) => at
    :release(span) if span.size() > 0 => span.from
    else => none
  }
}

// Whoever couldn't see into the place that the writer chose can't see into the place that they get.
pub spec fn stays_hidden(screen: [Symbol], late: Edit, later: [Symbol], moved: Edit) -> Bool {
  at = landing_place(late) else return true
  landing_place(moved) is some(new_at) and is_as_hidden(screen, at, later, new_at)
}

spec fn is_as_hidden(screen: [Symbol], at: Int, later: [Symbol], moved: Int) -> Bool {
  every reader: Clearance {
    if is_hidden_at(screen, at, reader) { is_hidden_at(later, moved, reader) }
  }
}

pub fn past_all(take late: Edit, missed: [Change]) -> Edit {
  spec asked = old late

  // **Late edits.** However many changes it missed, an edit still means what it did.
  claim if succeeds { means_the_same(asked, result, splices_in(missed)) }

  // **Late hiding.** Nothing that was chosen is left out.
  claim if succeeds { hides_all_chosen(asked, result, splices_in(missed)) }

  // **Late typing and releasing.** The words stay behind every label that they were behind.
  claim if succeeds {
    every screen: Screen {
      if replayed(screen.symbols, missed) is some(later) {
        stays_hidden(screen.symbols, asked, later, result)
      }
    }
  }

  // One that missed nothing is left as it is.
  claim if missed.is_empty() { succeeds and result == asked }

  // It's only refused as a conflict, and then only if some change was in its way.
  claim if fails {
    fails Refusal.conflict
      and (has_lost_chosen(asked, splices_in(missed))
        or any change in missed { may_conflict(asked, change.value) })
  }

  // What was deleted may have been pasted somewhere else, where the hide wouldn't cover it.
  if late is :hide(chosen, _) and not survives(chosen, missed) { fail Refusal.conflict }

  var neighbors = neighbors_of(late), moved = late
  for index, change in missed {
    invariant means_the_same(asked, moved, splices_in(missed[..index]))

    if moved is :insert(at, _) { neighbors = neighbors_past(neighbors, at, change.value) }
    spec earlier = moved
    moved = past(moved, change.value)
    proof meaning_carries_on(asked, earlier, moved, splices_in(missed[..index]), change.value)
    prove every screen: Screen {
      if replayed(screen.symbols, missed[..index + 1]) is some(later) {
        stays_hidden(screen.symbols, asked, later, moved)
      }
    } by {
      if replayed(screen.symbols, missed[..index]) is some(symbols) {
        hidden_after(Screen { symbols }, earlier, moved, change.value)
      }
    }
  }

  proof what_stays_is_hidden(asked, moved, splices_in(missed))
  moved
}

// Whether these changes have removed none of the symbols that were in the span before them.
fn survives(span: Span, missed: [Change]) -> Bool {
  claim result == all_stay(span, splices_in(missed))

  var chosen: List<Span> = [span]
  for count, change in missed {
    invariant all_stay(span, splices_in(missed[..count]))

    spec earlier = splices_in(missed[..count])
    for index, splice in change.value {
      invariant keeps_choice([span], chosen, earlier + change.value[..index])
      invariant all_stay(span, earlier + change.value[..index])

      proof one_more_splice(span, chosen, earlier + change.value[..index], splice)
      proof loss_is_final(span, earlier + change.value[..index + 1], splices_in(missed))
      if spans.any_overlaps(chosen, splice.at, splice.end()) { return false }
      chosen = deletion_past(chosen, splice)
    }
  }

  true
}

// The characters on each side of a typist's cursor.
fn neighbors_of(late: Edit) -> List<Span> {
  if late is :insert(at, _) { [Span { from: max(at - 1, 0), to: at + 1 }] } else { [] }
}

// Words belong with their neighbors, even once other typing or marks have come between them. A
// cursor never enters a passage that's already there, so one that misses a new passage stays out.
fn neighbors_past(neighbors: [Span], cursor: Size, change: [Splice]) -> List<Span> {
  claim if fails {
    fails Refusal.conflict and any splice in change { not splice.has_only_letters() }
  }

  if newly_hidden(change) is some((from, to))
      and spans.any_overlaps(neighbors, from, to)
      and not (from <= cursor <= to) {
    fail Refusal.conflict
  }

  var moved = copy neighbors
  for splice in change { moved = deletion_past(moved, splice) }
  moved
}

// The range that a change puts in a new passage, in the positions from before it.
fn newly_hidden(change: [Splice]) -> (Int, Int)? {
  match change {
    [only] if only.conceals() => (only.at, only.end())
    [first, second] if first.added is [:open(_)] => (first.at, second.at - 1)
    else => none
  }
}

// Nothing is in the way of a deletion. Typing or deleting is only in the way of a release, or of a
// hide that `has_lost_chosen`.
pub spec fn may_conflict(late: Edit, change: [Splice]) -> Bool {
  match late {
    :delete(_) => false
    :insert(_, _) | :hide(_, _) => any splice in change { not splice.has_only_letters() }
    :release(_) => true
  }
}

pub fn past(take late: Edit, change: [Splice]) -> Edit {
  spec asked = old late
  claim if succeeds { means_the_same(asked, result, change) }
  claim if succeeds { keeps_passages(asked, result, change) }
  claim if fails { fails Refusal.conflict and may_conflict(asked, change) }

  match take late {
    :insert(at, letters) => :insert(cursor_past(at, change), letters)
    :delete(chosen) => {
      var moved = chosen
      for splice in change { moved = deletion_past(moved, splice) }
      :delete(moved)
    }
    :hide(span, label) => {
      var moved = span
      for splice in change { moved = hiding_past(moved, splice) }
      :hide(moved, label)
    }
    :release(span) => {
      _ = cursor_past(span.from, change)  // The writer may have relied on a passage around it.
      var moved = span
      for index, splice in change {
        invariant keeps_text(span, moved, change[..index])

        moved = release_past(moved, splice)
      }

      :release(moved)
    }
  }
}

// The edges of newly hidden text count as inside it, since someone may be in the middle of a word.
fn cursor_past(at: Size, change: [Splice]) -> Size {
  // **Late typing.** Words never land in fewer passages than they were typed in.
  claim if succeeds {
    every screen: List<Symbol> {
      if at <= screen.size and spliced(screen, change) is some(later) {
        result <= later.size and nesting_of(later[..result]) >= nesting_of(screen[..at])
      }
    }
  }

  claim if succeeds { keeps_sides(at, result, change) }
  claim if succeeds {
    result == cursor_after(at, change) and gained_by(at, change) >= 0
  }

  claim if fails {
    fails Refusal.conflict and any splice in change { not splice.has_only_letters() }
  }

  var position = at, passages_gained = 0
  for index, splice in change {
    invariant keeps_sides(at, position, change[..index])
    invariant position == cursor_after(at, change[..index])
      and passages_gained == gained_by(at, change[..index])
    invariant if every earlier in change[..index] { earlier.has_only_letters() } {
      passages_gained == 0
    }

    invariant every screen: List<Symbol> {
      if at <= screen.size and spliced(screen, change[..index]) is some(later) {
        position <= later.size
          and nesting_of(later[..position]) == nesting_of(screen[..at]) + passages_gained
      }
    }

    // The writer couldn't see or mend what they typed there.
    if splice.conceals() and splice.at <= position <= splice.end() { fail Refusal.conflict }
    moved = move_cursor(position, splice)
    proof sides_carry_on(at, position, moved.position, change[..index], [splice])
    position = moved.position
    passages_gained += moved.passages_gained
  }

  if passages_gained < 0 { fail Refusal.conflict }
  position
}

data Cursor { position: Size, passages_gained: Int }

fn move_cursor(position: Size, splice: Splice) -> Cursor {
  claim every screen: List<Symbol> {
    if position <= screen.size and splice.applied_to(screen) is some(later) {
      result.position <= later.size
        and nesting_of(later[..result.position])
          == nesting_of(screen[..position]) + result.passages_gained
    }
  }

  claim keeps_sides(position, result.position, [splice])
  claim result.position == cursor_after_one(position, splice)
    and result.passages_gained == gained_by_one(position, splice)
  claim if splice.has_only_letters() { result.passages_gained == 0 }

  // On a tie with other typing it stays first, so that two people's words don't interleave.
  if position < splice.at or (position == splice.at and splice.added is not [:open(_)]) {
    return Cursor { position, passages_gained: 0 }
  }

  passed = splice.removed.first_items(position - splice.at)
  moved = position - passed.size + splice.added.size
  prove every screen: List<Symbol> {
    if position <= screen.size and splice.applied_to(screen) is some(later) {
      screen[..position] == screen[..splice.at] + passed + screen[splice.at + passed.size..position]
        and later[..moved]
          == screen[..splice.at] + splice.added + screen[splice.at + passed.size..position]
    }
  }

  Cursor {
    position: moved,
    passages_gained: splice.added.sum(each => each.nesting()) - passed.sum(each => each.nesting()),
  }
}

fn deletion_past(chosen: [Span], splice: Splice) -> List<Span> {
  // **Late deleting.** Just the symbols that were chosen are still chosen. Nothing that was typed
  // or released since is among them.
  claim every position: Position {
    any_has(result, position.index) == was_chosen(chosen, splice, position.index)
  }

  var moved = List<Span>()
  for span in chosen {
    left = Span { from: min(span.from, splice.at), to: min(span.to, splice.at) }
    right = Span { from: splice.shift(span.from), to: splice.shift(span.to) }
    if left.to == right.from {
      moved.push(Span { from: left.from, to: right.to })
    } else {
      if left.size() > 0 { moved.push(left) }

      // An empty span is kept too, so that one that's out of range is still refused.
      if right.size() > 0 or span.size() == 0 { moved.push(right) }
    }
  }

  moved
}

// Whether the symbol that's at this position after the splice was there before it, and was chosen.
spec fn was_chosen(chosen: [Span], splice: Splice, position: Int) -> Bool {
  if position < splice.at { return any_has(chosen, position) }
  position >= splice.at + splice.added.size
    and any_has(chosen, position - splice.added.size + splice.removed.size)
}

// What others have typed in the span, or at its edges, is hidden with it.
fn hiding_past(span: Span, splice: Splice) -> Span {
  claim if succeeds { keeps_span(span, result, [splice]) }

  if span.to < splice.at { return span }
  if splice.end() < span.from {
    return Span { from: splice.shift(span.from), to: splice.shift(span.to) }
  }

  if not splice.has_only_letters() { fail Refusal.conflict }
  Span { from: min(span.from, splice.at), to: splice.shift(span.to) }
}

fn release_past(span: Span, splice: Splice) -> Span {
  // **Late releasing.** What's released is just what the writer saw, with nothing typed in it
  // since.
  claim if succeeds {
    every screen: List<Symbol> {
      if span.to <= screen.size and splice.applied_to(screen) is some(later) {
        result.to <= later.size and later[result.from..result.to] == screen[span.from..span.to]
      }
    }
  }

  if span.to <= splice.at { return span }
  if span.from < splice.end() { fail Refusal.conflict }
  Span { from: splice.shift(span.from), to: splice.shift(span.to) }
}
