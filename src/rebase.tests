import ./notation { insider, outsider, parse, patched, price, show }
import ./redaction { Clearance }

fn typing(at: Size, text: Str) -> Edit { :insert(at, text.char_list()) }
fn deleting(from: Size, to: Size) -> Edit { :delete([Span { from, to }]) }
fn hiding(from: Size, to: Size) -> Edit { :hide(Span { from, to }, price) }
fn releasing(from: Size, to: Size) -> Edit { :release(Span { from, to }) }

// The insider makes some edits, and then `late` arrives from a writer who has seen none of them.
// Returns the whole report.
fn race(start: Str, earlier: [Edit], writer: Clearance, late: Edit) -> Text {
  var report = parse(start), missed = List<Change>()
  for change in earlier {
    patch = edits.translate(report, insider, change)
    missed.push(Frozen.of(patch.change_for(report, writer)))
    report = patched(report, patch)
  }

  show(patched(report, edits.translate(report, writer, past_all(late, missed))))
}

test "late typing lands between the same neighbors" {
  expect race("a(b)c", [typing(0, "12"), typing(4, "34")], outsider, typing(2, "x")) == "12a(34b)xc"
  expect race("abcd", [deleting(1, 3)], outsider, typing(2, "x")) == "axd"
  expect race("a(bc)d", [releasing(1, 5)], outsider, typing(2, "x")) == "abcxd"
  expect race("ab", [typing(1, "12")], outsider, typing(1, "x")) == "ax12b"
}

test "typing in or at the edge of text that has just been hidden is hidden too" {
  expect race("abcd", [hiding(1, 3)], insider, typing(1, "x")) == "a(xbc)d"
  expect race("abcd", [hiding(1, 3)], insider, typing(2, "x")) == "a(bxc)d"
  expect race("abcd", [hiding(1, 3)], insider, typing(3, "x")) == "a(bcx)d"
  expect race("abcd", [hiding(1, 3)], outsider, typing(each(1, 2, 3), "x")) fails :conflict
  expect race("abcd", [hiding(1, 3)], outsider, typing(4, "x")) == "a(bc)dx"
}

test "typing is refused if a neighbor has been hidden without it, and not if that had gone" {
  writer = each(insider, outsider)
  pushed = [typing(1, "12"), hiding(3, 4)]
  expect race("ab", pushed, writer, typing(1, "x")) fails :conflict
  expect race("ab", pushed + [releasing(3, 6)], writer, typing(1, "x")) fails :conflict
  expect race("ab", pushed + [deleting(1, 5)], writer, typing(1, "x")) fails :conflict
  expect race("abc", [typing(1, "1"), deleting(2, 3), hiding(2, 3)], writer, typing(1, "x"))
    == "ax1(c)"
}

test "a mark or a placeholder is a neighbor too, unless its new passage can't be seen" {
  expect race("<b)", [typing(0, "1"), hiding(1, 4)], insider, typing(0, "x")) fails :conflict
  expect race("<b)c", [typing(0, "1"), hiding(1, 5)], outsider, typing(0, "x")) fails :conflict
  expect race("<b)", [typing(0, "1"), hiding(1, 4)], outsider, typing(0, "x")) == "x1(<b))"
}

test "typing stays in a passage that has just been emptied" {
  expect race("a(bc)d", [deleting(0, 6)], insider, typing(3, "x")) == "(x)"
}

test "typing in a passage that has just been released is refused" {
  expect race("a(b)c", [releasing(1, 4)], insider, typing(each(2, 3), "x")) fails :conflict
  expect race("()", [releasing(0, 2)], insider, typing(1, "x")) fails :conflict
  expect race("<(b))", [releasing(0, 5)], insider, typing(2, "x")) fails :conflict
  expect race("<b)", [hiding(0, 3), releasing(1, 4)], insider, typing(1, "x")) fails :conflict
  expect race("a(b)c", [releasing(1, 4)], insider, typing(4, "x")) == "abxc"
}

test "a late deletion spares what has been typed, hidden or released since" {
  expect race("abcd", [typing(2, "12")], outsider, deleting(0, 4)) == "12"
  expect race("abcd", [hiding(1, 3)], outsider, deleting(0, 4)) == "(bc)"
  expect race("a(bc)d", [releasing(1, 5)], outsider, deleting(0, 3)) == "bc"
  expect race("abcd", [deleting(0, 3)], outsider, deleting(1, 3)) == "d"
}

test "late hiding takes in what has been typed there, and gives way to other marks" {
  expect race("abc", [typing(2, "2"), typing(1, "1"), typing(0, "0")], insider, hiding(1, 2))
    == "0a(1b2)c"
  expect race("abcd", [deleting(0, 1)], insider, hiding(1, 3)) == "(bc)d"
  expect race("abcd", [deleting(0, 2)], insider, hiding(1, 3)) fails :conflict
  expect race("abcd", [hiding(0, 2)], insider, hiding(1, 3)) fails :conflict
  expect race("abc", [hiding(0, 3)], insider, hiding(1, 2)) == "(a(b)c)"
}

test "a late release is refused if the passage has changed, or the one around it has gone" {
  expect race("(a)", [typing(3, "2"), typing(0, "1")], insider, releasing(0, 3)) == "1a2"
  expect race("(a)", [typing(each(1, 2), "x")], insider, releasing(0, 3)) fails :conflict
  expect race("(a)(b)", [releasing(0, 3)], insider, releasing(0, 3)) fails :conflict
  expect race("<(a))", [releasing(0, 5)], insider, releasing(1, 4)) fails :conflict
}

test "a position past the end stays out of range, though the view has grown" {
  late = each(typing(3, "x"), deleting(0, 3), deleting(3, 3), hiding(0, 3))
  expect race("ab", [typing(2, "cdef")], insider, late) fails :out_of_range
}
