import ./notation { ample_room, insider, outsider, parse, price }

fn two_feeds() -> Feeds {
  var feeds = Feeds()
  feeds.open_for([insider, outsider, outsider])
  feeds
}

// Publishes the typing of `count` letters at an index of the report "()".
fn Feeds.type_at(edit self, index: Size, count: Int, room: Size = ample_room) {
  var patch = Patch(index)
  for _ in 0..count { patch.push(patches.add(:letter('x'))) }
  @publish(patch, parse("()"), room)
}

test "hidden typing neither moves a reader's revision nor pushes out their changes" {
  var feeds = two_feeds()
  feeds.type_at(0, 1)
  for _ in 0..10_000 { feeds.type_at(1, 1) }

  expect feeds.revision(outsider) == 1
  expect feeds.since(outsider, 0)?.size == 1

  expect feeds.revision(insider) == 10_001
  kept = 9_950
  expect feeds.since(insider, 10_001 - kept)?.size == kept
  expect feeds.since(insider, 10_000 - kept) is none
  expect feeds.changes.size() == kept + 1
}

test "the latest change is kept however large it is" {
  var feeds = two_feeds()
  feeds.type_at(1, 1)
  feeds.type_at(1, 2_000_000)
  expect feeds.since(insider, 0) is none
  expect feeds.since(insider, 1)?.size == 1
}

test "a feed keeps its revision while someone has its clearance" {
  var feeds = two_feeds()
  feeds.type_at(0, 1)
  feeds.open_for([insider])
  expect feeds.revision(insider) == 1
  expect feeds.feeds.size() == 1
}

test "there are no changes since a revision that hasn't been reached" {
  expect two_feeds().since(outsider, 0)?.size == 0
  expect two_feeds().since(outsider, 1) is none
}

test "a feed that nobody needs leaves nothing behind, and can start again" {
  var feeds = two_feeds()
  feeds.type_at(0, 1)
  feeds.open_for([insider])
  expect (feeds.backlogs.size(), feeds.changes.size()) == (1, 1)

  feeds.open_for([insider, outsider])
  feeds.type_at(0, 1)
  expect feeds.since(outsider, 0)?.size == 1
  expect feeds.since(insider, 0)?.size == 2
}

test "clearances with thousands of labels each have their own feed" {
  most = List.filled_by(5_000, index => symbols.Label(u32(index + 1)))
  all = most + [price]
  var feeds = Feeds()
  feeds.open_for([most, all])
  feeds.type_at(1, 1)
  expect (feeds.revision(most), feeds.revision(all)) == (0, 1)
}

test "a feed may keep what the others leave of the room, and otherwise its even share" {
  room = 100 * (change_bytes + symbol_bytes)
  var feeds = two_feeds()
  for _ in 0..200 { feeds.type_at(1, 1, room) }
  expect feeds.changes.count_under(key_of(insider)) == 100

  for _ in 0..200 { feeds.type_at(0, 1, room) }
  for reader in [insider, outsider] { expect feeds.changes.count_under(key_of(reader)) == 50 }
}

test "a change that has no room moves the revision on, and later changes are kept again" {
  var feeds = two_feeds()
  feeds.type_at(0, 1_000, room: 4_000)
  expect feeds.revision(outsider) == 1 and feeds.since(outsider, 0) is none
  expect feeds.changes.size() == 0

  feeds.type_at(0, 1, room: 4_000)
  expect feeds.since(outsider, 1)?.size == 1
}

// Publishes a change in the open that has this many splices, each of `count` letters.
fn Feeds.splice(edit self, splices: Int, count: Int, room: Size) {
  var patch = Patch(0)
  for _ in 0..splices {
    for _ in 0..count { patch.push(patches.add(:letter('x'))) }
    patch.push(patches.keep(:letter('a')))
  }

  @publish(patch, patch.before, room)
}

test "how many changes are kept depends on their splices and letters, and on the room" {
  (splices, count, room, kept) = each(
    (100, 1, ample_room, 99),
    (1, 19_800, ample_room, 100),
    (1, 19_801, ample_room, 99),
    (3, 10, 36_400, 10),
    (3, 10, 36_399, 9),
  )

  var feeds = Feeds()
  feeds.open_for([outsider])
  for _ in 0..110 { feeds.splice(splices, count, room) }
  expect feeds.changes.size() == kept and feeds.since(outsider, 110 - kept)?.size == kept
}

type Typing { is_hidden: Bool, count: u8, room: u16 }

test "however the room varies, the feeds keep at most twice that, and lose nothing within a share" (
  edits: [Typing; 40],
) {
  var feeds = two_feeds()
  for typing in edits {
    size_before = feeds.bytes_kept_for(outsider)
    feeds.type_at(if typing.is_hidden { 1 } else { 0 }, typing.count, typing.room)
    expect feeds.bytes_kept_for(insider) + feeds.bytes_kept_for(outsider) <= 2 * Int(typing.room)
    if typing.is_hidden and size_before <= typing.room / 2 {
      expect feeds.bytes_kept_for(outsider) == size_before
    }
  }
}

fn Feeds.bytes_kept_for(self, reader: Clearance) -> Int {
  kept = @changes.all().under(key_of(reader)).values()
  kept.sum(change => change_bytes + symbol_bytes * change.value[0].added.size)
}
