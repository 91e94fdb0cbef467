data Always { number: Int }

Always is FreshNumber {
  fn draw(self) -> Int { @number }
}

with FreshNumber = Always { number: 700 }

fn starting_at(next: Int) -> Numbering { Numbering { next } }

test "numbers count views and changes, whatever the feed has reached" {
  revision = each(0, 7, 5_000)
  var numbering = starting_at(100)
  expect numbering.for_view(revision) == Number(100)
  expect numbering.for_change() == Number(101)
  expect numbering.for_change() == Number(102)
  for later in 0..3 {
    expect numbering.revision_for(Number(100 + later)) == revision + later
  }

  wrong = each(Int.min_value(), -1, 0, 99, 103, Int.max_value())
  expect numbering.revision_for(Number(wrong)) fails :stale
}

test "an answer's number stands for all that was sent before it, and the count goes on from there" {
  var numbering = starting_at(100)
  _ = numbering.for_view(7)
  for _ in 0..2 { _ = numbering.for_change() }
  answer = if each(true, false) { numbering.for_done(8) } else { numbering.for_answer() }
  expect answer == Number(700)
  expect numbering.for_change() == Number(701)
  expect numbering.revision_for(Number(700)) == 9
  expect numbering.revision_for(Number(701)) == 10
  expect numbering.revision_for(Number(each(100, 101, 102, 103, 699, 702))) fails :stale

  expect numbering.for_view(20_000) == Number(702)
  expect numbering.revision_for(Number(each(700, 701))) fails :stale
}

test "an edit that was saved before a second view is confirmed with a number for that view" {
  var numbering = starting_at(100)
  _ = numbering.for_view(0)
  expect numbering.for_view(20_000) == Number(101)
  expect numbering.for_done(1) == Number(700)
  expect numbering.revision_for(Number(each(100, 101, 699))) fails :stale
  expect numbering.revision_for(Number(700)) == 20_000
}
