// Moves a late edit past the changes that its writer hadn't seen. It works only from the changes to
// the writer's own view, so neither its result nor its refusals can tell them anything else.
import ./edits { Edit }
import ./patches { Splice, spliced }
import ./refusal { Refusal }
import ./spans { any_has, Span }
import ./symbols { nesting_of, Symbol }

pub fn past(take late: Edit, change: [Splice]) -> Edit {
  match take late {
    :insert(at, letters) => :insert(cursor_past(at, change), letters)
    :delete(chosen) => {
      var moved = chosen
      for splice in change { moved = deletion_past(moved, splice) }
      :delete(moved)
    }
    :hide(span, label) => {
      var moved = span
      for splice in change { moved = hiding_past(moved, splice) }
      :hide(moved, label)
    }
    :release(span) => {
      _ = cursor_past(span.from, change)  // The writer may have relied on a passage around it.
      var moved = span
      for splice in change { moved = release_past(moved, splice) }
      :release(moved)
    }
  }
}

// The edges of newly hidden text count as inside it, since someone may be in the middle of a word.
fn cursor_past(at: Size, change: [Splice]) -> Size {
  // **Late typing.** Words never land in fewer passages than they were typed in.
  claim if succeeds {
    every screen: List<Symbol> {
      if at <= screen.size and spliced(screen, change) is some(later) {
        result <= later.size and nesting_of(later[..result]) >= nesting_of(screen[..at])
      }
    }
  }

  var position = at, passages_gained = 0
  for index, splice in change {
    invariant every screen: List<Symbol> {
      if at <= screen.size and spliced(screen, change[..index]) is some(later) {
        position <= later.size
          and nesting_of(later[..position]) == nesting_of(screen[..at]) + passages_gained
      }
    }

    // The writer couldn't see or mend what they typed there.
    if splice.conceals() and splice.at <= position <= splice.end() { fail Refusal.conflict }
    moved = move_cursor(position, splice)
    position = moved.position
    passages_gained += moved.passages_gained
  }

  if passages_gained < 0 { fail Refusal.conflict }
  position
}

data Cursor { position: Size, passages_gained: Int }

fn move_cursor(position: Size, splice: Splice) -> Cursor {
  claim every screen: List<Symbol> {
    if position <= screen.size and splice.applied_to(screen) is some(later) {
      result.position <= later.size
        and nesting_of(later[..result.position])
          == nesting_of(screen[..position]) + result.passages_gained
    }
  }

  // On a tie with other typing it stays first, so that two people's words don't interleave.
  if position < splice.at or (position == splice.at and splice.added is not [:open(_)]) {
    return Cursor { position, passages_gained: 0 }
  }

  passed = splice.removed.first_items(position - splice.at)
  moved = position - passed.size + splice.added.size
  prove every screen: List<Symbol> {
    if position <= screen.size and splice.applied_to(screen) is some(later) {
      screen[..position] == screen[..splice.at] + passed + screen[splice.at + passed.size..position]
        and later[..moved]
          == screen[..splice.at] + splice.added + screen[splice.at + passed.size..position]
    }
  }

  Cursor {
    position: moved,
    passages_gained: splice.added.sum(each => each.nesting()) - passed.sum(each => each.nesting()),
  }
}

fn deletion_past(chosen: [Span], splice: Splice) -> List<Span> {
  // **Late deleting.** Just the symbols that were chosen are still chosen. Nothing that was typed
  // or released since is among them.
  claim every position: Size {
    any_has(result, position) == was_chosen(chosen, splice, position)
  }

  var moved = List<Span>()
  for span in chosen {
    left = Span { from: min(span.from, splice.at), to: min(span.to, splice.at) }
    right = Span { from: splice.shift(span.from), to: splice.shift(span.to) }
    if left.to == right.from {
      moved.push(Span { from: left.from, to: right.to })
    } else {
      if left.size() > 0 { moved.push(left) }
      if right.size() > 0 { moved.push(right) }
    }
  }

  moved
}

// Whether the symbol that's at this position after the splice was there before it, and was chosen.
spec fn was_chosen(chosen: [Span], splice: Splice, position: Int) -> Bool {
  if position < splice.at { return any_has(chosen, position) }
  position >= splice.at + splice.added.size
    and any_has(chosen, position - splice.added.size + splice.removed.size)
}

// What others have typed in the span, or at its edges, is hidden with it.
fn hiding_past(span: Span, splice: Splice) -> Span {
  if span.to < splice.at { return span }
  if splice.end() < span.from {
    return Span { from: splice.shift(span.from), to: splice.shift(span.to) }
  }

  if not splice.has_only_letters() { fail Refusal.conflict }
  Span { from: min(span.from, splice.at), to: splice.shift(span.to) }
}

fn release_past(span: Span, splice: Splice) -> Span {
  // **Late releasing.** What's released is just what the writer saw, with nothing typed in it
  // since.
  claim if succeeds {
    every screen: List<Symbol> {
      if span.to <= screen.size and splice.applied_to(screen) is some(later) {
        result.to <= later.size and later[result.from..result.to] == screen[span.from..span.to]
      }
    }
  }

  if span.to <= splice.at { return span }
  if span.from < splice.end() { fail Refusal.conflict }
  Span { from: splice.shift(span.from), to: splice.shift(span.to) }
}
