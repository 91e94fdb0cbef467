// Lemmas about the passages around a cursor. The code only counts them, and these show that for a
// change of the right shape, that's enough.
part of rebase

spec fn passed_by(position: Int, splice: Splice) -> [Symbol] {
  splice.removed[..max(0, min(position - splice.at, splice.removed.size))]
}

spec fn cursor_after_one(position: Int, splice: Splice) -> Int {
  if position > splice.at {
    position - passed_by(position, splice).size + splice.added.size
  } else {
    position
  }
}

spec fn gained_by_one(position: Int, splice: Splice) -> Int {
  if position > splice.at {
    nesting_of(splice.added) - nesting_of(passed_by(position, splice))
  } else {
    0
  }
}

spec fn cursor_after(at: Int, splices: [Splice]) -> Int {
  last = splices.last() else return at
  cursor_after_one(cursor_after(at, splices[..splices.size - 1]), last)
}

spec fn gained_by(at: Int, splices: [Splice]) -> Int {
  last = splices.last() else return 0
  rest = splices[..splices.size - 1]
  gained_by(at, rest) + gained_by_one(cursor_after(at, rest), last)
}

// The change puts marks around some text that begins at this position.
spec fn marks_from(at: Int, change: [Splice]) -> Bool {
  change is [Splice { at: from, removed: [], added: [:open(_)] }, last]
    and from == at
    and last is Splice { at: end, removed: [], added: [:close] }
    and end > at + 1
}

// The place has lost no passage, and has moved either as a cursor or with the symbol after it.
spec fn keeps_passages(at: Int, moved: Int, change: [Splice]) -> Bool {
  gained_by(at, change) >= 0 and (moved == cursor_after(at, change) or origin(change, moved) == at)
}

proof fn just_past_open_mark(at: Int, change: [Splice]) {
  require change is [first, second]
    and adds_just_marks(first, second)
    and first.at <= at < second.at

  claim keeps_passages(at, at + 1, change) and keeps_sides(at, at + 1, change)
  claim marks_from(at, change) or cursor_after(at, change) == at + 1
  claim every screen: List<Symbol> {
    if at <= screen.size and spliced(screen, change) is some(later) {
      at + 1 <= later.size and nesting_of(later[..at + 1]) >= nesting_of(screen[..at])
    }
  }
}

// The place is at `between` before the last of these changes, and at `moved` after it.
proof fn hiddenness_carries_on(at: Int, between: Int, moved: Int, missed: [Change]) {
  require missed.size > 0, stays_as_hidden(at, between, missed[..missed.size - 1])
  require keeps_passages(between, moved, missed[missed.size - 1].value)

  claim stays_as_hidden(at, moved, missed)

  prove every screen: Screen {
    if replayed(screen.symbols, missed) is some(later) {
      is_as_hidden(screen.symbols, at, later, moved)
    }
  } by {
    if replayed(screen.symbols, missed[..missed.size - 1]) is some(symbols) {
      hidden_after(symbols, between, moved, missed[missed.size - 1].value)
    }
  }
}

proof fn hidden_after(text: [Symbol], at: Int, moved: Int, change: [Splice]) {
  require keeps_passages(at, moved, change)

  claim if is_orderly(text, as_runs(change)) and spliced(text, change) is some(later) {
    is_as_hidden(text, at, later, moved)
  }

  if is_orderly(text, as_runs(change)) and spliced(text, change) is some(later) {
    prove every reader: Clearance {
      if is_hidden_at(text, at, reader) { is_hidden_at(later, moved, reader) }
    } by {
      if patches.have_whole_passages(as_runs(change)) {
        cursor_keeps_depth(text, at, change, reader)
        symbol_keeps_depth(text, moved, change, reader)
      } else if patches.add_marks(text, as_runs(change)) {
        hidden_after_marking(text, at, moved, change, reader)
      } else {
        hidden_after_unmarking(text, at, moved, change, reader)
      }
    }
  }
}

// Trading whole passages for others makes no difference to the depth of what follows.
proof fn trade_keeps_depth(
  left: [Symbol],
  removed: [Symbol],
  added: [Symbol],
  right: [Symbol],
  reader: Clearance,
) {
  require balanced(removed), balanced(added)

  claim depth_after(left + removed + right, reader, 0)
    == depth_after(left + added + right, reader, 0)

  depth = depth_after(left, reader, 0)
  redaction.balanced_keeps_depth(removed, reader, depth)
  redaction.balanced_keeps_depth(added, reader, depth)
  redaction.joined(left, removed, reader, 0)
  redaction.joined(left, added, reader, 0)
  redaction.joined(left + removed, right, reader, 0)
  redaction.joined(left + added, right, reader, 0)
}

proof fn splice_keeps_depth(screen: [Symbol], at: Int, splice: Splice, reader: Clearance) {
  require balanced(splice.removed), balanced(splice.added), 0 <= at <= screen.size

  spec moved = cursor_after_one(at, splice)
  claim gained_by_one(at, splice) <= 0
  claim if splice.applied_to(screen) is some(later) {
    0 <= moved <= later.size
      and if gained_by_one(at, splice) == 0 {
        depth_after(later[..moved], reader, 0) == depth_after(screen[..at], reader, 0)
      }
  }

  passed = passed_by(at, splice)
  symbols.nesting_joined(passed, splice.removed[passed.size..])
  if splice.applied_to(screen) is some(later) {
    if at > splice.at and gained_by_one(at, splice) == 0 {
      rest = screen[splice.at + passed.size..at]
      trade_keeps_depth(screen[..splice.at], passed, splice.added, rest, reader)
    }
  }
}

proof fn cursor_keeps_depth(screen: [Symbol], at: Int, change: [Splice], reader: Clearance) {
  require every splice in change { balanced(splice.removed) and balanced(splice.added) }
  require 0 <= at <= screen.size

  spec moved = cursor_after(at, change)
  claim if spliced(screen, change) is some(later) {
    0 <= moved <= later.size
      and gained_by(at, change) <= 0
      and if gained_by(at, change) == 0 {
        depth_after(later[..moved], reader, 0) == depth_after(screen[..at], reader, 0)
      }
  }

  if change.last() is some(last) {
    rest = change[..change.size - 1]
    cursor_keeps_depth(screen, at, rest, reader)
    if spliced(screen, rest) is some(between) {
      splice_keeps_depth(between, cursor_after(at, rest), last, reader)
    }
  }
}

proof fn symbol_keeps_depth(screen: [Symbol], position: Int, change: [Splice], reader: Clearance) {
  require every splice in change { balanced(splice.removed) and balanced(splice.added) }

  claim if spliced(screen, change) is some(later)
      and origin(change, position) is some(at)
      and 0 <= at <= screen.size {
    0 <= position <= later.size
      and depth_after(later[..position], reader, 0) == depth_after(screen[..at], reader, 0)
  }

  if change.last() is some(last) and last.origin_of(position) is some(earlier) {
    rest = change[..change.size - 1]
    symbol_keeps_depth(screen, earlier, rest, reader)
    if spliced(screen, rest) is some(between)
        and 0 <= earlier <= between.size
        and last.applied_to(between) is some(later) {
      if position >= last.at {
        after = between[last.at + last.removed.size..earlier]
        trade_keeps_depth(between[..last.at], last.removed, last.added, after, reader)
      }
    }
  }
}

// One more passage around a place can only hide it further.
proof fn mark_hides_more(
  left: [Symbol],
  mark: Symbol,
  inside: [Symbol],
  count: Int,
  reader: Clearance,
) {
  require mark is :open(_), balanced(inside), 0 <= count <= inside.size

  spec start = inside[..count]
  claim nesting_of(start) >= 0
  claim if depth_after(left + start, reader, 0) > 0 {
    depth_after(left + [mark] + start, reader, 0) > 0
  }

  redaction.joined(left + [mark], start, reader, 0)
  redaction.never_surfaces(start, reader, depth_after(left + [mark], reader, 0))
}

proof fn marks_keep_depth(
  left: [Symbol],
  mark: Symbol,
  inside: [Symbol],
  right: [Symbol],
  reader: Clearance,
) {
  require mark is :open(_), balanced(inside)

  claim depth_after(left + [mark] + inside + [Symbol.close] + right, reader, 0)
    == depth_after(left + inside + right, reader, 0)

  if mark is :open(label) {
    redaction.whole_passage(label, inside, reader, 0)
    trade_keeps_depth(left, inside, redaction.passage(label, inside), right, reader)
  }
}

proof fn two_splices(screen: [Symbol], at: Int, position: Int, change: [Splice]) {
  require change.size == 2

  spec first = change[0]
  spec second = change[1]
  spec between = cursor_after_one(at, first)
  claim cursor_after(at, change) == cursor_after_one(between, second)
  claim gained_by(at, change) == gained_by_one(at, first) + gained_by_one(between, second)
  claim origin(change, position)
    == if second.origin_of(position) is some(earlier) { first.origin_of(earlier) } else { none }
  claim spliced(screen, change)
    == if first.applied_to(screen) is some(text) { second.applied_to(text) } else { none }
}

proof fn hidden_after_marking(
  screen: [Symbol],
  at: Int,
  moved: Int,
  change: [Splice],
  reader: Clearance,
) {
  require patches.add_marks(screen, as_runs(change)), is_hidden_at(screen, at, reader)
  require moved == cursor_after(at, change) or origin(change, moved) == at

  claim if spliced(screen, change) is some(later) { is_hidden_at(later, moved, reader) }

  two_splices(screen, at, moved, change)
  from = change[0].at
  to = change[1].at - 1
  mark = change[0].added[0]
  left = screen[..from]
  inside = screen[from..to]
  if spliced(screen, change) is some(later) {
    prove later == left + [mark] + inside + [Symbol.close] + screen[to..]

    // The cursor is now past neither of the new marks, past the first, or past both.
    if moved == at + 1 {
      mark_hides_more(left, mark, inside, at - from, reader)
    } else if moved != at {
      marks_keep_depth(left, mark, inside, screen[to..at], reader)
    }
  }
}

proof fn hidden_after_unmarking(
  screen: [Symbol],
  at: Int,
  moved: Int,
  change: [Splice],
  reader: Clearance,
) {
  require patches.remove_marks(screen, as_runs(change)), is_hidden_at(screen, at, reader)
  require moved == cursor_after(at, change) or origin(change, moved) == at
  require gained_by(at, change) >= 0

  claim if spliced(screen, change) is some(later) { is_hidden_at(later, moved, reader) }

  two_splices(screen, at, moved, change)
  from = change[0].at
  to = change[1].at + 2
  mark = change[0].removed[0]
  left = screen[..from]
  inside = screen[from + 1..to - 1]

  // A cursor between the marks has lost a passage, and so was refused.
  prove at <= from or at >= to
  if spliced(screen, change) is some(later) {
    prove later == left + inside + screen[to..]
    if at > from { marks_keep_depth(left, mark, inside, screen[to..at], reader) }
  }
}
