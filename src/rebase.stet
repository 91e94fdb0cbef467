// Moves a late edit past the changes that its writer hadn't seen. It works only from the changes to
// the writer's own view, so neither its result nor its refusals can tell them anything else.
part proofs/cursors, proofs/rebase

import ./edits { Edit }
import ./feeds { Change, replayed, Screen, splices_in }
import ./patches { as_runs, destination, is_orderly, origin, Splice, spliced }
import ./redaction { Clearance, depth_after, is_hidden_at }
import ./refusal { Refusal }
import ./spans { any_has, Span }
import ./symbols { balanced, lowest_nesting, nesting_of, Symbol }

// `moved` asks of the view after these splices just what `late` asked of the view before them.
pub spec fn means_the_same(late: Edit, moved: Edit, splices: [Splice]) -> Bool {
  match late {
    :insert(at, letters) =>
      moved is :insert(new_at, same) and same == letters and keeps_sides(at, new_at, splices)
    :delete(chosen) => moved is :delete(new_chosen) and keeps_choice(chosen, new_chosen, splices)
    :hide(span, label) =>
      moved is :hide(new_span, same) and same == label and keeps_span(span, new_span, splices)
    :release(span) => moved is :release(new_span) and keeps_text(span, new_span, splices)
  }
}

// Any position at all, where an Int would stop at 64 bits.
spec data Position { index: Int }

// Whatever was before the cursor is still before it, and whatever was after it is still after it.
spec fn keeps_sides(at: Int, moved: Int, splices: [Splice]) -> Bool {
  every position: Position {
    if origin(splices, position.index) is some(earlier) {
      (position.index < moved) == (earlier < at)
    }
  }
}

// Just the symbols that were chosen are still chosen, and none that has been added since.
spec fn keeps_choice(chosen: [Span], moved: [Span], splices: [Splice]) -> Bool {
  every position: Position {
    any_has(moved, position.index)
      == (origin(splices, position.index) is some(earlier) and any_has(chosen, earlier))
  }
}

// Of the symbols that were there before, it has just those that it had.
spec fn keeps_span(span: Span, moved: Span, splices: [Splice]) -> Bool {
  keeps_sides(span.from, moved.from, splices) and keeps_sides(span.to, moved.to, splices)
}

// It has every symbol that it had, and no other.
spec fn keeps_text(span: Span, moved: Span, splices: [Splice]) -> Bool {
  moved.size() == span.size() and every position in moved.from..moved.to {
    origin(splices, position) == position - moved.from + span.from
  }
}

// If it's a hide, every symbol that its writer chose is still there, and is in the range to hide.
pub spec fn hides_all_chosen(late: Edit, moved: Edit, splices: [Splice]) -> Bool {
  :hide(chosen, _) = late else return true
  moved is :hide(span, _) and every position in chosen.from..chosen.to {
    destination(splices, position) is some(later) and span.from <= later < span.to
  }
}

// It's a hide, and these splices have removed some symbol that its writer chose.
pub spec fn has_lost_chosen(late: Edit, splices: [Splice]) -> Bool {
  late is :hide(chosen, _) and not all_stay([chosen], splices)
}

spec fn all_stay(chosen: [Span], splices: [Splice]) -> Bool {
  every position: Position {
    if any_has(chosen, position.index) { destination(splices, position.index) is not none }
  }
}

// Where an edit puts words, or brings them out.
pub spec fn landing_place(change: Edit) -> Int? {
  match change {
    :insert(at, _) => at
    :release(span) if span.size() > 0 => span.from
    else => none
  }
}

// Whoever couldn't see into the place that the writer chose can't see into the place that they get.
pub spec fn stays_hidden(screen: [Symbol], late: Edit, later: [Symbol], moved: Edit) -> Bool {
  at = landing_place(late) else return true
  landing_place(moved) is some(new_at) and is_as_hidden(screen, at, later, new_at)
}

spec fn is_as_hidden(screen: [Symbol], at: Int, later: [Symbol], moved: Int) -> Bool {
  every reader: Clearance {
    if is_hidden_at(screen, at, reader) { is_hidden_at(later, moved, reader) }
  }
}

// Nothing is in the way of a deletion. Typing or deleting is only in the way of a release, or of a
// hide that `has_lost_chosen`.
pub spec fn may_conflict(late: Edit, change: [Splice]) -> Bool {
  match late {
    :delete(_) => false
    :insert(_, _) | :hide(_, _) => changes_marks(change)
    :release(_) => true
  }
}

// A mark or a placeholder comes or goes.
spec fn changes_marks(change: [Splice]) -> Bool {
  any splice in change { not splice.has_only_letters() }
}

// `is_as_hidden` for any screen, and whatever these changes make of it.
spec fn stays_as_hidden(at: Int, moved: Int, missed: [Change]) -> Bool {
  every screen: Screen {
    if replayed(screen.symbols, missed) is some(later) {
      is_as_hidden(screen.symbols, at, later, moved)
    }
  }
}

pub fn past_all(take late: Edit, missed: [Change]) -> Edit {
  spec asked = old late

  // **Rule 4.** However many changes it missed, an edit still means what it did, and a hide leaves
  // out nothing that was chosen.
  claim if succeeds { means_the_same(asked, result, splices_in(missed)) }
  claim if succeeds { hides_all_chosen(asked, result, splices_in(missed)) }

  // **Rule 3.** Words that are typed or released stay behind every label that they were behind.
  claim if succeeds {
    every screen: Screen {
      if replayed(screen.symbols, missed) is some(later) {
        stays_hidden(screen.symbols, asked, later, result)
      }
    }
  }

  // One that missed nothing is left as it is.
  claim if missed.is_empty() { succeeds and result == asked }

  // It's only refused as a conflict, and then only if some change was in its way.
  claim if fails {
    fails Refusal.conflict
      and (has_lost_chosen(asked, splices_in(missed))
        or any change in missed { may_conflict(asked, change.value) })
  }

  moved: Edit = match take late {
    :insert(at, letters) => :insert(typing_past(at, missed), letters)
    :delete(chosen) => :delete(deletion_past(chosen, missed))
    :hide(span, label) => :hide(hiding_past(span, missed), label)
    :release(span) => :release(release_past(span, missed))
  }

  proof what_stays_is_hidden(asked, moved, splices_in(missed))
  moved
}

// ## Late typing

fn typing_past(at: Size, missed: [Change]) -> Size {
  claim if succeeds {
    keeps_sides(at, result, splices_in(missed)) and stays_as_hidden(at, result, missed)
  }

  claim if missed.is_empty() { succeeds and result == at }
  claim if fails {
    fails Refusal.conflict and any change in missed { changes_marks(change.value) }
  }

  var cursor = at, neighbors = Selection { spans: [Span { from: max(at - 1, 0), to: at + 1 }] }
  for index, change in missed {
    // Words belong with their neighbors, even once other typing or marks have come between them. A
    // cursor never enters a passage that's already there, so one that misses a new passage stays
    // out.
    if new_passage_in(change.value) is some(passage)
        and spans.any_overlaps(neighbors.spans, passage.from, passage.to)
        and not passage.takes_in(cursor) {
      fail Refusal.conflict
    }

    spec earlier = cursor
    cursor = cursor_past(cursor, change.value)
    neighbors.follow(change.value)
    proof sides_carry_on(at, earlier, cursor, splices_in(missed[..index]), change.value)
    proof hiddenness_carries_on(at, earlier, cursor, missed[..index + 1])
  }

  cursor
}

// The range that a change hides, in the positions from before it. It's concealed if the writer
// isn't cleared for it.
data NewPassage { from: Int, to: Int, is_concealed: Bool }

fn new_passage_in(change: [Splice]) -> NewPassage? {
  match change {
    [only] if only.added is [:placeholder] and not only.removed.is_empty() => NewPassage {
      from: only.at,
      to: only.end(),
      is_concealed: true,
    }

    // The second splice's position counts the open mark that the first has added.
    [first, second] if adds_just_marks(first, second) => NewPassage {
      from: first.at,
      to: second.at - 1,
      is_concealed: false,
    }
    else => none
  }
}

fn adds_just_marks(first: Splice, second: Splice) -> Bool {
  (first.added is [:open(_)] and first.removed.is_empty())
    and (second.added is [:close] and second.removed.is_empty())
    and first.at + 1 < second.at
}

// The edges of newly hidden text count as inside it, since someone may be in the middle of a word.
fn NewPassage.takes_in(self, cursor: Size) -> Bool { @from <= cursor <= @to }

fn cursor_past(at: Size, change: [Splice]) -> Size {
  // **Rule 3.** Words never land in fewer passages than they were typed in.
  claim if succeeds {
    every screen: List<Symbol> {
      if at <= screen.size and spliced(screen, change) is some(later) {
        result <= later.size and nesting_of(later[..result]) >= nesting_of(screen[..at])
      }
    }
  }

  claim if succeeds { keeps_sides(at, result, change) }
  claim if succeeds { keeps_passages(at, result, change) }
  claim if succeeds {
    result == if marks_from(at, change) { at + 1 } else { cursor_after(at, change) }
  }

  claim if fails { fails Refusal.conflict and changes_marks(change) }

  if new_passage_in(change) is some(passage) and passage.takes_in(at) {
    // The writer couldn't see or mend what they typed there.
    if passage.is_concealed { fail Refusal.conflict }
    proof just_past_open_mark(at, change)
    return at + 1  // Just the open mark has come before the cursor.
  }

  var position = at, passages_gained = 0
  for index, splice in change {
    invariant keeps_sides(at, position, change[..index])
    invariant position == cursor_after(at, change[..index])
      and passages_gained == gained_by(at, change[..index])
    invariant if every earlier in change[..index] { earlier.has_only_letters() } {
      passages_gained == 0
    }

    invariant every screen: List<Symbol> {
      if at <= screen.size and spliced(screen, change[..index]) is some(later) {
        position <= later.size
          and nesting_of(later[..position]) == nesting_of(screen[..at]) + passages_gained
      }
    }

    moved = move_cursor(position, splice)
    proof sides_carry_on(at, position, moved.position, change[..index], [splice])
    position = moved.position
    passages_gained += moved.passages_gained
  }

  // A passage around the cursor has been released.
  if passages_gained < 0 { fail Refusal.conflict }
  position
}

data Cursor { position: Size, passages_gained: Int }

fn move_cursor(position: Size, splice: Splice) -> Cursor {
  claim every screen: List<Symbol> {
    if position <= screen.size and splice.applied_to(screen) is some(later) {
      result.position <= later.size
        and nesting_of(later[..result.position])
          == nesting_of(screen[..position]) + result.passages_gained
    }
  }

  claim keeps_sides(position, result.position, [splice])
  claim result.position == cursor_after_one(position, splice)
    and result.passages_gained == gained_by_one(position, splice)
  claim if splice.has_only_letters() { result.passages_gained == 0 }

  // On a tie with other typing it stays first, so that two people's words don't interleave.
  if position <= splice.at { return Cursor { position, passages_gained: 0 } }

  passed = splice.removed.first_items(position - splice.at)
  moved = position - passed.size + splice.added.size
  prove every screen: List<Symbol> {
    if position <= screen.size and splice.applied_to(screen) is some(later) {
      screen[..position] == screen[..splice.at] + passed + screen[splice.at + passed.size..position]
        and later[..moved]
          == screen[..splice.at] + splice.added + screen[splice.at + passed.size..position]
    }
  }

  Cursor {
    position: moved,
    passages_gained: splice.added.sum(each => each.nesting()) - passed.sum(each => each.nesting()),
  }
}

// ## Late deleting

// Whatever has been typed or released since wasn't chosen, so it's spared.
fn deletion_past(take chosen: List<Span>, missed: [Change]) -> List<Span> {
  spec asked = old chosen
  claim keeps_choice(asked, result, splices_in(missed))
  claim if missed.is_empty() { result == asked }

  var selection = Selection { spans: chosen }
  for index, change in missed {
    spec earlier = selection.spans
    selection.follow(change.value)
    proof choice_carries_on(
      asked,
      earlier,
      selection.spans,
      splices_in(missed[..index]),
      change.value,
    )
  }

  selection.spans
}

// ## Late hiding

fn hiding_past(span: Span, missed: [Change]) -> Span {
  claim if succeeds {
    keeps_span(span, result, splices_in(missed)) and all_stay([span], splices_in(missed))
  }

  claim if missed.is_empty() { succeeds and result == span }
  claim if fails {
    fails Refusal.conflict
      and (not all_stay([span], splices_in(missed))
        or any change in missed { changes_marks(change.value) })
  }

  var range = span, chosen = Selection { spans: [span] }
  for count, change in missed {
    invariant keeps_span(span, range, splices_in(missed[..count]))
    invariant keeps_choice([span], chosen.spans, splices_in(missed[..count]))
    invariant chosen.is_whole and all_stay([span], splices_in(missed[..count]))

    spec done = splices_in(missed[..count])
    spec earlier = chosen.spans
    chosen.follow(change.value)
    proof choice_carries_on([span], earlier, chosen.spans, done, change.value)
    proof loss_is_final([span], splices_in(missed[..count + 1]), splices_in(missed))

    // What was deleted may have been pasted somewhere else, where the hide wouldn't cover it.
    if not chosen.is_whole { fail Refusal.conflict }
    for index, splice in change.value {
      invariant keeps_span(span, range, done + change.value[..index])

      spec last = range
      range = range_to_hide_past(range, splice)
      proof sides_carry_on(span.from, last.from, range.from, done + change.value[..index], [splice])
      proof sides_carry_on(span.to, last.to, range.to, done + change.value[..index], [splice])
    }
  }

  range
}

// What others have typed in the span, or at its edges, is hidden with it.
fn range_to_hide_past(span: Span, splice: Splice) -> Span {
  claim if succeeds { keeps_span(span, result, [splice]) }

  if span.to < splice.at { return span }
  if splice.end() < span.from {
    return Span { from: splice.shift(span.from), to: splice.shift(span.to) }
  }

  if not splice.has_only_letters() { fail Refusal.conflict }
  Span { from: min(span.from, splice.at), to: splice.shift(span.to) }
}

// ## Late releasing

fn release_past(span: Span, missed: [Change]) -> Span {
  claim if succeeds { keeps_text(span, result, splices_in(missed)) }
  claim if succeeds and span.size() > 0 { stays_as_hidden(span.from, result.from, missed) }
  claim if missed.is_empty() { succeeds and result == span }
  claim if fails { fails Refusal.conflict }

  var passage = span
  for count, change in missed {
    // The writer may have relied on a passage around it, so whatever would stop typing there stops
    // a release too.
    _ = cursor_past(passage.from, change.value)
    spec earlier = passage
    for index, splice in change.value {
      invariant keeps_text(earlier, passage, change.value[..index])

      passage = range_to_release_past(passage, splice)
    }

    proof text_carries_on(span, earlier, passage, splices_in(missed[..count]), change.value)
    proof if span.size() > 0 {
      hiddenness_carries_on(span.from, earlier.from, passage.from, missed[..count + 1])
    }
  }

  passage
}

fn range_to_release_past(span: Span, splice: Splice) -> Span {
  // **Rule 4.** What's released is just what the writer saw, with nothing typed in it since.
  claim if succeeds {
    every screen: List<Symbol> {
      if span.to <= screen.size and splice.applied_to(screen) is some(later) {
        result.to <= later.size and later[result.from..result.to] == screen[span.from..span.to]
      }
    }
  }

  if span.to <= splice.at { return span }
  if span.from < splice.end() { fail Refusal.conflict }
  Span { from: splice.shift(span.from), to: splice.shift(span.to) }
}

// ## Following symbols

// Some symbols of a view, wherever changes have moved them. Nothing that's added ever joins them.
data Selection {
  spans: List<Span>,
  is_whole: Bool = true,  // None of them has been removed.
}

fn Selection.follow(edit self, change: [Splice]) {
  spec was = old self
  claim keeps_choice(was.spans, @spans, change)
  claim @is_whole == (was.is_whole and all_stay(was.spans, change))

  for index, splice in change {
    spec earlier = @spans
    @is_whole = @is_whole and not spans.any_overlaps(@spans, splice.at, splice.end())
    @spans = spans_past(@spans, splice)
    proof one_splice(earlier, splice)
    proof choice_carries_on(was.spans, earlier, @spans, change[..index], [splice])
  }
}

fn spans_past(chosen: [Span], splice: Splice) -> List<Span> {
  claim every position: Position {
    any_has(result, position.index) == was_chosen(chosen, splice, position.index)
  }

  var moved = List<Span>()
  moved.reserve(chosen.size + 1)
  for span in chosen {
    left = Span { from: min(span.from, splice.at), to: min(span.to, splice.at) }
    right = Span { from: splice.shift(span.from), to: splice.shift(span.to) }
    if left.to == right.from {
      moved.push(Span { from: left.from, to: right.to })
    } else {
      if left.size() > 0 { moved.push(left) }

      // An empty span is kept too, so that one that's out of range is still refused.
      if right.size() > 0 or span.size() == 0 { moved.push(right) }
    }
  }

  moved
}

// Whether the symbol that's at this position after the splice was there before it, and was chosen.
spec fn was_chosen(chosen: [Span], splice: Splice, position: Int) -> Bool {
  if position < splice.at { return any_has(chosen, position) }
  position >= splice.at + splice.added.size
    and any_has(chosen, position - splice.added.size + splice.removed.size)
}
