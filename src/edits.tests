import ./notation { names, parse, patched, price, show }

// Returns the whole report after the edit.
fn edited(report: Str, writer: Clearance, change: Edit) -> Text {
  text = parse(report)
  show(patched(text, translate(text, writer, change)))
}

test "typing beside a placeholder lands outside its passage" {
  expect edited("a(4bn)b", [], :insert(1, ['x'])) == "ax(4bn)b"
  expect edited("a(4bn)b", [], :insert(2, ['x'])) == "a(4bn)xb"
  expect edited("(1)<2)", [], :insert(1, ['x'])) == "(1)x<2)"
  expect edited("(1)<2)", [], :insert(2, ['x'])) == "(1)<2)x"
}

test "typing at either end of a passage, or in an empty one, lands inside it" {
  expect edited("<Acme)(4bn)", [price], :insert(2, ['x'])) == "<Acme)(x4bn)"
  expect edited("<Acme)(4bn)", [price], :insert(5, ['x'])) == "<Acme)(4bnx)"
  expect edited("<)", [names], :insert(1, ['x'])) == "<x)"
}

test "a position past the writer's view is refused, however long the report is" {
  expect edited("(a long passage)", [], :insert(2, ['x'])) fails :out_of_range
}

fn span(from: Size, to: Size) -> Span { Span { from, to } }

test "hiding puts marks around what the writer chose, even if that's nothing" {
  expect edited("<Acme) 4bn.", [price], :hide(span(2, 5), price)) == "<Acme) (4bn)."
  expect edited("ab", [price], :hide(span(1, 1), price)) == "a()b"
}

test "a passage can hold placeholders and whole passages, or lie inside one" {
  expect edited("a<b)c", [price], :hide(span(1, 2), price)) == "a(<b))c"
  expect edited("a(b)c", [price], :hide(span(0, 5), price)) == "(a(b)c)"
  expect edited("<abc)", [price, names], :hide(span(2, 3), price)) == "<a(b)c)"
}

test "a passage can't take in just one mark of another" {
  chosen = each(span(0, 2), span(2, 4), span(2, 6))
  expect edited("a(b)(c)", [price], :hide(chosen, price)) fails :crosses_passage
}

test "nobody hides text from themselves, or past the end of their view" {
  expect edited("abc", [price], :hide(span(0, 1), names)) fails :not_cleared
  expect edited("<abc)", [price], :hide(span(0, 2), price)) fails :out_of_range
}

test "releasing takes off one pair of marks, and passages inside or around it stay" {
  expect edited("a(b)c", [price], :release(span(1, 4))) == "abc"
  expect edited("()", [price], :release(span(0, 2))) == ""
  expect edited("(a<bc)d)", [price], :release(span(0, 5))) == "a<bc)d"
  expect edited("((a))", [price], :release(span(1, 4))) == "(a)"
}

test "only a whole passage that the writer can see is released" {
  chosen = each(span(0, 0), span(0, 2), span(1, 2), span(0, 6), span(6, 7), span(3, 7))
  expect edited("(a)(b)<c)", [price], :release(chosen)) fails :not_a_passage
}

test "deleting across a placeholder leaves the text behind it" {
  expect edited("ab(4bn)cd", [], :delete([span(1, 4)])) == "a(4bn)d"
  expect edited("ab(4bn)cd", [], :delete([span(2, 3)])) == "ab(4bn)cd"
  expect edited("a(b<c)d)e", [price], :delete([span(0, 7)])) == "(<c))"
}

test "deleting leaves the marks, so a passage never opens up or vanishes" {
  expect edited("ab(cd)ef", [price], :delete([span(1, 4)])) == "a(d)ef"
  expect edited("ab(cd)ef", [price], :delete([span(2, 6)])) == "ab()ef"
}

test "a deletion may be several spans, or none, but all within the writer's view" {
  expect edited("abcde", [], :delete([span(3, 4), span(0, 2)])) == "ce"
  expect edited("abcde", [], :delete([])) == "abcde"
  expect edited("a(bcd)", [], :delete([span(0, 3)])) fails :out_of_range
}
