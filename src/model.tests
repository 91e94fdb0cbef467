// Checks random late edits against the rules in NOTES.md. Every letter that's typed is different,
// so the checks can follow it around. They use none of the code's ways of reading a report.
import sim
import ./edits { Edit }
import ./notation { ample_room, insider, names, outsider, price }
import ./redaction { Clearance }
import ./spans { Span }
import ./state { State }
import ./symbols { Label, Symbol }

// One person's copy, which may be behind. `hidden_since` has the letters that it shows which have
// been hidden from them at some time since.
data Screen {
  clearance: Clearance,
  symbols: List<Symbol> = [],
  revision: Size = 0,
  hidden_since: Set<Char> = Set(),
}

const clearances: Map<Text, Clearance> =
  Map.of_pairs([("ann", insider), ("bob", [price]), ("cy", [names]), ("di", outsider)])

fn enrolled() -> State {
  var saved = State.new()
  saved.enroll(
    Map.of_pairs([("ann", ["price", "names"]), ("bob", ["price"]), ("cy", ["names"]), ("di", [])]),
    Moment.epoch(),
  )
  saved
}

// The labels of the passages around a position.
fn labels_at(text: [Symbol], position: Int) -> List<Label> {
  var labels = List<Label>()
  for symbol in text[..position] {
    if symbol is :open(label) { labels.push(label) }
    if symbol is :close { expect labels.pop() is not none }
  }

  labels
}

fn expected_view(report: [Symbol], clearance: Clearance) -> List<Symbol> {
  var seen = List<Symbol>()
  for index, symbol in report {
    if not labels_at(report, index).all(label => clearance.has(label)) { continue }
    seen.push(
      if symbol is :open(label) and not clearance.has(label) { :placeholder } else { symbol }
    )
  }

  seen
}

fn letters_in(text: [Symbol]) -> List<Char> {
  text.filter_map(symbol => if symbol is :letter(letter) { letter } else { none })
}

fn marks_in(text: [Symbol]) -> List<Symbol> { text.filter(symbol => symbol is not :letter(_)) }

fn labels_of(report: [Symbol], letter: Char) -> List<Label> {
  labels_at(report, report.find(:letter(letter)) else panic("the letter has gone"))
}

fn Screen.catch_up(edit self, saved: State) {
  for change in saved.feeds.since(@clearance, @revision) else panic("the feed is too short") {
    for splice in change.value {
      @symbols = @symbols[..splice.at] + splice.added + @symbols[splice.at + splice.removed.size..]
    }

    @revision += 1
  }

  @hidden_since = Set()
  expect @symbols == expected_view(saved.view(insider), @clearance)
  expect @symbols == saved.view(@clearance)
}

fn Screen.random_edit(self, new_letter: Char) -> Edit {
  from = Sim.below(@symbols.size + 1)
  span = Span { from, to: min(from + Sim.below(6), @symbols.size) }
  match Sim.below(8) {
    0 => :delete([span])
    1 | 2 if not @clearance.is_empty() => :hide(span, sim.one_of(@clearance))
    3 | 4 if @passage_after(from) is some(passage) => :release(passage)
    else => :insert(from, [new_letter])
  }
}

fn Screen.passage_after(self, position: Size) -> Span? {
  from = position + (try @symbols[position..].find_where(symbol => symbol is :open(_)))
  var to = from + 1
  while labels_at(@symbols, to).size > labels_at(@symbols, from).size { to += 1 }
  Span { from, to }
}

fn check_edit(screen: Screen, change: Edit, before: [Symbol], after: [Symbol]) {
  (old_letters, new_letters) = (letters_in(before), letters_in(after))
  match change {
    :insert(at, typed) => {
      index = new_letters.find(typed[0]) else panic("the letter wasn't added")
      expect after.filter(symbol => symbol != :letter(typed[0])) == before
      expect not letters_in(screen.symbols[..at]).any(letter => new_letters[index..].has(letter))
      expect not letters_in(screen.symbols[at..]).any(letter => new_letters[..index].has(letter))

      labels = labels_of(after, typed[0])
      expect labels_at(screen.symbols, at).all(label => labels.has(label))
      expect labels.all(label => screen.clearance.has(label))
    }
    :delete(spans) => {
      chosen = letters_in(screen.symbols[spans[0].from..spans[0].to])
      expect after == before.filter(symbol => {
        not (symbol is :letter(letter)
          and chosen.has(letter)
          and not screen.hidden_since.has(letter))
      })
    }
    :hide(span, label) => {
      expect new_letters == old_letters and marks_in(after).size == marks_in(before).size + 2
      for index, symbol in screen.symbols {
        :letter(letter) = symbol else continue
        is_chosen = span.from <= index < span.to
        if not is_chosen and not old_letters.has(letter) { continue }
        gained = labels_of(after, letter).count(each => each == label)
          - labels_of(before, letter).count(each => each == label)
        expect gained == if is_chosen { 1 } else { 0 }
      }
    }
    :release(span) => {
      expect new_letters == old_letters and marks_in(after).size == marks_in(before).size - 2
      seen_inside = letters_in(screen.symbols[span.from..span.to])
      for letter in letters_in(expected_view(before, screen.clearance)) {
        lost = labels_of(before, letter).size - labels_of(after, letter).size
        expect lost == if seen_inside.has(letter) { 1 } else { 0 }
      }
    }
  }
}

// A preview is the person's copy, with anything that's hidden from the steward hidden again.
fn check_preview(saved: State) {
  (steward, person) = (sim.one_of(clearances.keys()), sim.one_of(clearances.keys()))
  theirs = expected_view(saved.view(insider), clearances[person])
  preview = saved.preview_for(steward, true, person)
  expect preview.view == expected_view(theirs, clearances[steward])
}

test "late edits from four clearances keep every rule" {
  simulate(() => {
    var saved = enrolled()
    var screens = clearances.values().map(clearance => Screen { clearance })
    for turn in 0..60 {
      edit screen = screens[Sim.below(screens.size)]
      if Sim.below(2) == 0 { screen.catch_up(saved) }
      change = screen.random_edit(Char.of(u32(0x100 + turn)) else panic("it's a letter"))
      is_late = screen.revision != saved.feeds.revision(screen.clearance)
      before = saved.view(insider)
      _ = saved.apply(screen.clearance, screen.revision, change, ample_room) catch refusal {
        expect saved.view(insider) == before
        match refusal {
          :conflict => expect is_late and change is not :delete(_)
          :crosses_passage => expect change is :hide(_, _)
          else => panic("refused as {refusal.name}")
        }

        continue
      }

      after = saved.view(insider)
      check_edit(screen, change, before, after)
      check_preview(saved)
      screen.catch_up(saved)
      for edit other in screens {
        visible = letters_in(expected_view(after, other.clearance))
        other.hidden_since.extend(letters_in(after).filter(letter => not visible.has(letter)))
      }
    }
  })
}

// ## Late typing
// A writer's cursor is kept in the whole report while someone else edits, to say exactly what has
// to become of their typing.

// `is_neighbor` is for the characters on each side of the cursor on the writer's screen. A
// placeholder is its passage's open mark.
data Cell { symbol: Symbol, is_neighbor: Bool = false }
data Typist { clearance: Clearance, cells: List<Cell>, cursor: Int, is_refused: Bool = false }

fn Typist.new(report: [Symbol], clearance: Clearance, at: Int) -> Typist {
  shown = List
    .filled_by(report.size, index => index)
    .filter(index => labels_at(report, index).all(label => clearance.has(label)))
  neighbors = [shown.get(at - 1), shown.get(at)]
  cells = List.filled_by(report.size, index => Cell {
    symbol: report[index],
    is_neighbor: neighbors.has(index),
  })

  Typist { clearance, cells, cursor: shown.get(at) else report.size }
}

fn Typist.remove(edit self, index: Int) {
  _ = @cells.remove(index)
  if index < @cursor { @cursor -= 1 }
}

// Follows an edit by someone with every label. If the typist couldn't see it, one placeholder may
// have taken another's place, and by rule 1 that has to make no difference.
fn Typist.follow(edit self, change: Edit, is_seen: Bool) {
  match change {
    :insert(at, typed) => {
      @cells.insert(at, Cell { symbol: :letter(typed[0]) })
      if at < @cursor { @cursor += 1 }
    }
    :delete(spans) => for index in reverse spans[0].from..spans[0].to {
      if @cells[index].symbol is :letter(_) { @remove(index) }
    }
    :hide(span, label) => {
      is_inside = is_seen and span.size() > 0 and span.from <= @cursor <= span.to
      hides_neighbor = is_seen and @cells[span.from..span.to].any(cell => cell.is_neighbor)
      if is_inside and not @clearance.has(label) { @is_refused = true }
      if hides_neighbor and not is_inside { @is_refused = true }

      @cells.insert(span.to, Cell { symbol: :close })
      @cells.insert(span.from, Cell { symbol: :open(label) })
      @cursor += if is_inside { 1 } else if span.from < @cursor { 2 } else { 0 }
      if not is_seen { @swap_neighbors(span.from) }
    }
    :release(span) => {
      if span.from < @cursor < span.to { @is_refused = true }
      if not is_seen { @swap_neighbors(span.from) }
      @remove(span.to - 1)
      @remove(span.from)
    }
  }
}

fn Typist.swap_neighbors(edit self, index: Int) {
  (first, second) = (@cells[index].is_neighbor, @cells[index + 1].is_neighbor)
  @cells[index].is_neighbor = second
  @cells[index + 1].is_neighbor = first
}

// Makes a random edit with every label, and returns it unless it's refused.
fn State.edit_at_random(edit self) -> Edit? {
  change = Screen { clearance: insider, symbols: @view(insider) }.random_edit('a')
  _ = @apply(insider, @feeds.revision(insider), change, ample_room) catch _ { return none }
  change
}

test "late typing lands at its cursor, in every passage that has hidden a neighbor, or is refused" {
  simulate(() => {
    var saved = enrolled()
    for _ in 0..20 {
      report = saved.view(insider)
      clearance = sim.one_of(clearances.values())
      base = saved.feeds.revision(clearance)
      size = expected_view(report, clearance).size
      var typists = List.filled_by(size + 1, at => Typist(report, clearance, at))
      for _ in 0..4 {
        screen = expected_view(saved.view(insider), clearance)
        change = saved.edit_at_random() else continue
        is_seen = expected_view(saved.view(insider), clearance) != screen
        for edit typist in typists { typist.follow(change, is_seen) }
      }

      for at, typist in typists {
        var trial = copy saved
        if typist.is_refused {
          expect trial.apply(clearance, base, :insert(at, ['x']), ample_room) fails :conflict
          continue
        }

        _ = trial.apply(clearance, base, :insert(at, ['x']), ample_room)
        var expected = typist.cells.map(cell => cell.symbol)
        expected.insert(typist.cursor, :letter('x'))
        expect trial.view(insider) == expected
      }
    }
  })
}
