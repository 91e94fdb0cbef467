import ./notation { parse, price }

const insider: Clearance = [price]
const outsider: Clearance = []

fn two_feeds() -> Feeds {
  var feeds = Feeds()
  feeds.open_for([insider, outsider, outsider])
  feeds
}

// Publishes the typing of `count` letters at an index of the report "()".
fn Feeds.type_at(edit self, index: Size, count: Int) {
  var patch = Patch(index)
  for _ in 0..count { patch.push(patches.add(:letter('x'))) }
  @publish(patch, parse("()"))
}

test "hidden typing neither moves a reader's revision nor pushes out their changes" {
  var feeds = two_feeds()
  feeds.type_at(0, 1)
  for _ in 0..10_000 { feeds.type_at(1, 1) }

  expect feeds.revision(outsider) == 1
  expect feeds.since(outsider, 0)?.size == 1

  expect feeds.revision(insider) == 10_001
  kept = max_backlog_weight / (splice_weight + 1)
  expect feeds.since(insider, 10_001 - kept)?.size == kept
  expect feeds.since(insider, 10_000 - kept) is none
  expect feeds.changes.size() == kept + 1
}

test "the latest change is kept however large it is" {
  var feeds = two_feeds()
  feeds.type_at(1, 1)
  feeds.type_at(1, max_backlog_weight)
  expect feeds.since(insider, 0) is none
  expect feeds.since(insider, 1)?.size == 1
}

test "a feed keeps its revision while someone has its clearance" {
  var feeds = two_feeds()
  feeds.type_at(0, 1)
  feeds.open_for([insider])
  expect feeds.revision(insider) == 1
  expect feeds.feeds.size() == 1
}

test "there are no changes since a revision that hasn't been reached" {
  expect two_feeds().since(outsider, 0)?.size == 0
  expect two_feeds().since(outsider, 1) is none
}

test "a feed that nobody needs leaves nothing behind, and can start again" {
  var feeds = two_feeds()
  feeds.type_at(0, 1)
  feeds.open_for([insider])
  expect (feeds.backlogs.size(), feeds.changes.size()) == (1, 1)

  feeds.open_for([insider, outsider])
  feeds.type_at(0, 1)
  expect feeds.since(outsider, 0)?.size == 1
  expect feeds.since(insider, 0)?.size == 2
}

test "clearances with thousands of labels each have their own feed" {
  most = List.filled_by(5_000, index => symbols.Label(u32(index + 1)))
  all = most + [price]
  var feeds = Feeds()
  feeds.open_for([most, all])
  feeds.type_at(1, 1)
  expect (feeds.revision(most), feeds.revision(all)) == (0, 1)
}
