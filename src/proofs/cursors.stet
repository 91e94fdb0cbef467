// Lemmas about the passages around a cursor. The code only counts them, and these show that for a
// change of the right shape, that's enough.
part of rebase

spec fn is_passed(position: Int, splice: Splice) -> Bool {
  position > splice.at or (position == splice.at and splice.added is [:open(_)])
}

spec fn passed_by(position: Int, splice: Splice) -> [Symbol] {
  splice.removed[..max(0, min(position - splice.at, splice.removed.size))]
}

spec fn cursor_after_one(position: Int, splice: Splice) -> Int {
  if is_passed(position, splice) {
    position - passed_by(position, splice).size + splice.added.size
  } else {
    position
  }
}

spec fn gained_by_one(position: Int, splice: Splice) -> Int {
  if is_passed(position, splice) {
    nesting_of(splice.added) - nesting_of(passed_by(position, splice))
  } else {
    0
  }
}

spec fn cursor_after(at: Int, splices: [Splice]) -> Int {
  last = splices.last() else return at
  cursor_after_one(cursor_after(at, splices[..splices.size - 1]), last)
}

spec fn gained_by(at: Int, splices: [Splice]) -> Int {
  last = splices.last() else return 0
  rest = splices[..splices.size - 1]
  gained_by(at, rest) + gained_by_one(cursor_after(at, rest), last)
}

spec fn keeps_passages(late: Edit, moved: Edit, change: [Splice]) -> Bool {
  at = landing_place(late) else return true
  new_at = landing_place(moved) else return false
  gained_by(at, change) >= 0
    and (new_at == cursor_after(at, change) or origin(change, new_at) == at)
}

proof fn hidden_after(screen: Screen, late: Edit, moved: Edit, change: [Splice]) {
  require keeps_passages(late, moved, change)

  claim if is_orderly(screen.symbols, as_runs(change))
      and spliced(screen.symbols, change) is some(later) {
    stays_hidden(screen.symbols, late, later, moved)
  }

  text = screen.symbols
  if is_orderly(text, as_runs(change))
      and spliced(text, change) is some(later)
      and landing_place(late) is some(at)
      and landing_place(moved) is some(new_at) {
    prove every reader: Clearance {
      if is_hidden_at(text, at, reader) { is_hidden_at(later, new_at, reader) }
    } by {
      if patches.have_whole_passages(as_runs(change)) {
        cursor_keeps_depth(text, at, change, reader)
        symbol_keeps_depth(text, new_at, change, reader)
      } else if patches.add_marks(text, as_runs(change)) {
        hidden_after_marking(text, at, new_at, change, reader)
      } else {
        hidden_after_unmarking(text, at, new_at, change, reader)
      }
    }
  }
}

// Trading whole passages for others makes no difference to the depth of what follows.
proof fn trade_keeps_depth(
  left: [Symbol],
  removed: [Symbol],
  added: [Symbol],
  right: [Symbol],
  reader: Clearance,
) {
  require balanced(removed), balanced(added)

  claim depth_after(left + removed + right, reader, 0)
    == depth_after(left + added + right, reader, 0)

  depth = depth_after(left, reader, 0)
  redaction.balanced_keeps_depth(removed, reader, depth)
  redaction.balanced_keeps_depth(added, reader, depth)
  redaction.joined(left, removed, reader, 0)
  redaction.joined(left, added, reader, 0)
  redaction.joined(left + removed, right, reader, 0)
  redaction.joined(left + added, right, reader, 0)
}

proof fn splice_keeps_depth(screen: [Symbol], at: Int, splice: Splice, reader: Clearance) {
  require balanced(splice.removed), balanced(splice.added), 0 <= at <= screen.size

  spec moved = cursor_after_one(at, splice)
  claim gained_by_one(at, splice) <= 0
  claim if splice.applied_to(screen) is some(later) {
    0 <= moved <= later.size
      and if gained_by_one(at, splice) == 0 {
        depth_after(later[..moved], reader, 0) == depth_after(screen[..at], reader, 0)
      }
  }

  passed = passed_by(at, splice)
  symbols.nesting_joined(passed, splice.removed[passed.size..])
  if splice.applied_to(screen) is some(later) {
    if is_passed(at, splice) and gained_by_one(at, splice) == 0 {
      rest = screen[splice.at + passed.size..at]
      trade_keeps_depth(screen[..splice.at], passed, splice.added, rest, reader)
    }
  }
}

proof fn cursor_keeps_depth(screen: [Symbol], at: Int, change: [Splice], reader: Clearance) {
  require every splice in change { balanced(splice.removed) and balanced(splice.added) }
  require 0 <= at <= screen.size

  spec moved = cursor_after(at, change)
  claim if spliced(screen, change) is some(later) {
    0 <= moved <= later.size
      and gained_by(at, change) <= 0
      and if gained_by(at, change) == 0 {
        depth_after(later[..moved], reader, 0) == depth_after(screen[..at], reader, 0)
      }
  }

  if change.last() is some(last) {
    rest = change[..change.size - 1]
    cursor_keeps_depth(screen, at, rest, reader)
    if spliced(screen, rest) is some(between) {
      splice_keeps_depth(between, cursor_after(at, rest), last, reader)
    }
  }
}

proof fn symbol_keeps_depth(screen: [Symbol], position: Int, change: [Splice], reader: Clearance) {
  require every splice in change { balanced(splice.removed) and balanced(splice.added) }

  claim if spliced(screen, change) is some(later)
      and origin(change, position) is some(at)
      and 0 <= at <= screen.size {
    0 <= position <= later.size
      and depth_after(later[..position], reader, 0) == depth_after(screen[..at], reader, 0)
  }

  if change.last() is some(last) and last.origin_of(position) is some(earlier) {
    rest = change[..change.size - 1]
    symbol_keeps_depth(screen, earlier, rest, reader)
    if spliced(screen, rest) is some(between)
        and 0 <= earlier <= between.size
        and last.applied_to(between) is some(later) {
      if position >= last.at {
        after = between[last.at + last.removed.size..earlier]
        trade_keeps_depth(between[..last.at], last.removed, last.added, after, reader)
      }
    }
  }
}

// One more passage around a place can only hide it further.
proof fn mark_hides_more(
  left: [Symbol],
  mark: Symbol,
  inside: [Symbol],
  count: Int,
  reader: Clearance,
) {
  require mark is :open(_), balanced(inside), 0 <= count <= inside.size

  spec start = inside[..count]
  claim nesting_of(start) >= 0
  claim if depth_after(left + start, reader, 0) > 0 {
    depth_after(left + [mark] + start, reader, 0) > 0
  }

  redaction.joined(left + [mark], start, reader, 0)
  redaction.never_surfaces(start, reader, depth_after(left + [mark], reader, 0))
}

proof fn marks_keep_depth(
  left: [Symbol],
  mark: Symbol,
  inside: [Symbol],
  right: [Symbol],
  reader: Clearance,
) {
  require mark is :open(_), balanced(inside)

  claim depth_after(left + [mark] + inside + [Symbol.close] + right, reader, 0)
    == depth_after(left + inside + right, reader, 0)

  if mark is :open(label) {
    redaction.whole_passage(label, inside, reader, 0)
    trade_keeps_depth(left, inside, redaction.passage(label, inside), right, reader)
  }
}

proof fn two_splices(screen: [Symbol], at: Int, position: Int, change: [Splice]) {
  require change.size == 2

  spec first = change[0]
  spec second = change[1]
  spec between = cursor_after_one(at, first)
  claim cursor_after(at, change) == cursor_after_one(between, second)
  claim gained_by(at, change) == gained_by_one(at, first) + gained_by_one(between, second)
  claim origin(change, position)
    == if second.origin_of(position) is some(earlier) { first.origin_of(earlier) } else { none }
  claim spliced(screen, change)
    == if first.applied_to(screen) is some(text) { second.applied_to(text) } else { none }
}

proof fn hidden_after_marking(
  screen: [Symbol],
  at: Int,
  moved: Int,
  change: [Splice],
  reader: Clearance,
) {
  require patches.add_marks(screen, as_runs(change)), is_hidden_at(screen, at, reader)
  require moved == cursor_after(at, change) or origin(change, moved) == at

  claim if spliced(screen, change) is some(later) { is_hidden_at(later, moved, reader) }

  two_splices(screen, at, moved, change)
  from = change[0].at
  to = change[1].at - 1
  mark = change[0].added[0]
  left = screen[..from]
  inside = screen[from..to]
  if spliced(screen, change) is some(later) {
    prove later == left + [mark] + inside + [Symbol.close] + screen[to..]

    // The cursor is now past neither of the new marks, past the first, or past both.
    if moved == at + 1 {
      mark_hides_more(left, mark, inside, at - from, reader)
    } else if moved != at {
      marks_keep_depth(left, mark, inside, screen[to..at], reader)
    }
  }
}

proof fn hidden_after_unmarking(
  screen: [Symbol],
  at: Int,
  moved: Int,
  change: [Splice],
  reader: Clearance,
) {
  require patches.remove_marks(screen, as_runs(change)), is_hidden_at(screen, at, reader)
  require moved == cursor_after(at, change) or origin(change, moved) == at
  require gained_by(at, change) >= 0

  claim if spliced(screen, change) is some(later) { is_hidden_at(later, moved, reader) }

  two_splices(screen, at, moved, change)
  from = change[0].at
  to = change[1].at + 2
  mark = change[0].removed[0]
  left = screen[..from]
  inside = screen[from + 1..to - 1]

  // A cursor between the marks has lost a passage, and so was refused.
  prove at <= from or at >= to
  if spliced(screen, change) is some(later) {
    prove later == left + inside + screen[to..]
    if at > from { marks_keep_depth(left, mark, inside, screen[to..at], reader) }
  }
}
