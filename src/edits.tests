import ./notation { names, parse, price, show }

// Returns the whole report after the edit.
fn edited(report: Str, writer: Clearance, change: Edit) -> Text {
  text = parse(report)
  patch = translate(text, writer, change)
  show(text[..patch.at] + patch.after + text[patch.at + patch.before.size..])
}

test "typing beside a placeholder lands outside its passage" {
  expect edited("a(4bn)b", [], :insert(1, ['x'])) == "ax(4bn)b"
  expect edited("a(4bn)b", [], :insert(2, ['x'])) == "a(4bn)xb"
  expect edited("(1)<2)", [], :insert(1, ['x'])) == "(1)x<2)"
  expect edited("(1)<2)", [], :insert(2, ['x'])) == "(1)<2)x"
}

test "typing at either end of a passage, or in an empty one, lands inside it" {
  expect edited("<Acme)(4bn)", [price], :insert(2, ['x'])) == "<Acme)(x4bn)"
  expect edited("<Acme)(4bn)", [price], :insert(5, ['x'])) == "<Acme)(4bnx)"
  expect edited("<)", [names], :insert(1, ['x'])) == "<x)"
}

test "a position past the writer's view is refused, however long the report is" {
  expect edited("(a long passage)", [], :insert(2, ['x'])) fails :out_of_range
}
