import ./notation { names, parse, price, show }

// Builds a patch from text in which `+` comes before each added symbol, and `-` before each removed
// one. Returns the reader's splices as (position, removed, added).
fn change(edited: Str, clearance: Clearance) -> List<(Int, Text, Text)> {
  text = parse(edited)
  var patch = Patch(0), index = 0
  while index < text.size {
    match text[index] {
      :letter('+') => patch.push(add(text[index + 1]))
      :letter('-') => patch.push(remove(text[index + 1]))
      else => patch.push(keep(text[index]))
    }

    index += if text[index] is :letter('+' | '-') { 2 } else { 1 }
  }

  patch.change_for(patch.before, clearance)
    .map(each => (Int(each.at), show(each.removed), show(each.added)))
}

test "an edit is sent in each reader's own positions" {
  expect change("(4bn) +o+k", [price]) == [(6, "", "ok")]
  expect change("(4bn) +o+k", []) == [(2, "", "ok")]
}

test "an edit to hidden text isn't sent at all" {
  expect change("a(-4+5+0)b", [price]) == [(2, "4", "50")]
  expect change("a(-4+5+0)b", [names]).is_empty()
  expect change("a(+<x+))b", [names]).is_empty()
}

test "a deletion is sent as one splice on each side of what it spares" {
  expect change("a-b-c(x)-d-ef", []) == [(1, "bc", ""), (2, "de", "")]
}

test "hiding and releasing are splices like any other" {
  expect change("a+(bc+)d", [price]) == [(1, "", "("), (4, "", ")")]
  expect change("a+(bc+)d", []) == [(1, "bc", "#")]
  expect change("a-(b<c)-)d", [price, names]) == [(1, "(", ""), (5, ")", "")]
  expect change("a-(b<c)-)d", []) == [(1, "#", "b#")]
}

test "a reader isn't told that a placeholder has gained or lost a label" {
  expect change(each("+(<x)+)", "-(<x)-)"), []).is_empty()
}
