fn starting_at(next: Int) -> Numbering { Numbering { next } }

test "numbers count views and changes, whatever the feed has reached" {
  revision = each(0, 7, 5_000)
  var numbering = starting_at(100)
  expect numbering.for_view(revision) == Number(100)
  expect numbering.for_change() == Number(101)
  expect numbering.for_change() == Number(102)
  expect numbering.for_done(revision + 1) == Number(101)
  expect numbering.revision_for(Number(101)) == revision + 1
  expect numbering.revision_for(Number(102)) == revision + 2
  expect numbering.revision_for(Number(each(-1, 0, 100, 103, Int.max_value()))) is none

  expect numbering.for_refusal() == Number(102)
  expect numbering.revision_for(Number(101)) is none
}

test "an edit that was saved before a second view is confirmed with that view's number" {
  var numbering = starting_at(100)
  _ = numbering.for_view(0)
  expect numbering.for_view(20_000) == Number(101)
  expect numbering.for_done(1) == Number(101)
  expect numbering.revision_for(Number(100)) is none
  expect numbering.revision_for(Number(101)) == 20_000
}
