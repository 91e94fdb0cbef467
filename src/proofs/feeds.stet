// What adding a change does to one feed's rows, and lemmas about that.
part of feeds

// A `Backlog` whose numbers have no bounds.
spec data Tally { count: Int, bytes: Int }

spec fn Backlog.tally(self) -> Tally { Tally { count: @count, bytes: @bytes } }

spec fn bytes_in(change: [Run]) -> Int {
  if change.size == 0 { return 0 }
  change_bytes
    + further_splice_bytes * (change.size - 1)
    + symbol_bytes * change.sum(run => run.removed.size + run.added.size)
}

// What this feed would keep if it gained this change, and dropped nothing.
spec fn Feeds.bytes_with(self, key: FeedKey, change: [Run]) -> Int {
  (@backlogs.row(key) else Backlog {}).bytes + bytes_in(change)
}

spec fn change_at(changes: Changes, key: FeedKey, revision: Int) -> Change? {
  if Int.min_value() <= revision <= Int.max_value() { changes.row((key, revision)) } else { none }
}

// What's left of a backlog that ends at this revision, once it's under the ceiling.
spec fn trimmed(changes: Changes, key: FeedKey, revision: Int, tally: Tally) -> Tally {
  decreases max(tally.count, 0)

  is_under = tally.bytes + ceiling_drop_per_change * tally.count <= ceiling_bytes
  if is_under or tally.count <= 1 { return tally }
  oldest = change_at(changes, key, revision + 1 - tally.count) else return tally
  trimmed(changes, key, revision, Tally {
    count: tally.count - 1,
    bytes: tally.bytes - bytes_in(as_runs(oldest.value)),
  })
}

spec fn Feeds.tally_with(self, key: FeedKey, change: [Run]) -> Tally {
  Tally { count: (@backlogs.row(key) else Backlog {}).count + 1, bytes: @bytes_with(key, change) }
}

// This feed's changes are those of `was`, cut from the last `full` to the last `count`.
spec fn Feeds.has_cut(self, was: Feeds, key: FeedKey, latest: Int, full: Int, count: Int) -> Bool {
  every number: Int {
    if latest - full < number <= latest - count {
      @changes.row((key, number)) is none
    } else {
      identical(@changes.row((key, number)), was.changes.row((key, number)))
    }
  }
}

// `has_added` for the feed with this key. The change has the next revision, unless it's empty, and
// whatever is still kept is that change or is as it was.
spec fn Feeds.has_added_at(self, was: Feeds, key: FeedKey, change: [Run], share: Int) -> Bool {
  earlier = was.feeds.row(key) else return false
  feed = @feeds.row(key) else return false
  feed.clearance == earlier.clearance
    and feed.revision == earlier.revision + (if change.size == 0 { 0 } else { 1 })
    and (every number: Int {
      if @changes.row((key, number)) is some(kept) {
        if change.size > 0 and number == feed.revision {
          as_runs(kept.value) == change
        } else {
          identical(some(kept), was.changes.row((key, number)))
        }
      }
    })
    and if was.bytes_with(key, change) <= share { @keeps_all_it_may(was, key, change) }
}

// This feed has the change, and has dropped only what was over the ceiling. That doesn't depend on
// the room or on any other feed.
spec fn Feeds.keeps_all_it_may(self, was: Feeds, key: FeedKey, change: [Run]) -> Bool {
  if change.size == 0 { return @agree_at(was, key) }
  feed = @feeds.row(key) else return false
  full = was.tally_with(key, change)
  kept = trimmed(was.changes, key, feed.revision, full)
  @backlogs.row(key) is some(backlog) and backlog.tally() == kept and every number: Int {
    row = @changes.row((key, number))
    if number == feed.revision {
      row is not none
    } else if feed.revision - full.count < number <= feed.revision - kept.count {
      row is none
    } else {
      identical(row, was.changes.row((key, number)))
    }
  }
}

// The patch has a change for this reader just if their view differs after it. That change is this
// feed's latest, and turns the one view into the other, if it's still kept.
spec fn Feeds.keeps_in_step(
  self,
  key: FeedKey,
  reader: Clearance,
  patch: Patch,
  report: [Symbol],
) -> Bool {
  before = view_of(report, reader)
  after = view_of(patch.applied_to(report), reader)
  (patch.seen_by(report, reader).size == 0) == (before == after)
    and if before != after
        and @feeds.row(key) is some(feed)
        and @changes.row((key, feed.revision)) is some(added) {
          is_orderly(before, as_runs(added.value)) and spliced(before, added.value) == after
        }
}

proof fn same_trimming(
  changes: Changes,
  others: Changes,
  key: FeedKey,
  revision: Int,
  tally: Tally,
) {
  require every number: Int {
    number == revision or identical(changes.row((key, number)), others.row((key, number)))
  }

  decreases max(tally.count, 0)

  claim trimmed(changes, key, revision, tally) == trimmed(others, key, revision, tally)

  if tally.count > 1 and change_at(changes, key, revision + 1 - tally.count) is some(oldest) {
    same_trimming(changes, others, key, revision, Tally {
      count: tally.count - 1,
      bytes: tally.bytes - bytes_in(as_runs(oldest.value)),
    })
  }
}

proof fn same_backlog(feeds: Feeds, other: Feeds, key: FeedKey, revision: Int) {
  require feeds.agree_at(other, key)

  claim every tally: Tally {
    trimmed(feeds.changes, key, revision, tally) == trimmed(other.changes, key, revision, tally)
  } by {
    same_trimming(feeds.changes, other.changes, key, revision, tally)
  }
}

// A change that's kept is never altered.
proof fn kept_changes_stay(now: Changes, was: Changes, key: FeedKey, from: Size, to: Size) {
  require every number in from + 1..=to {
    now.row((key, number)) is none or identical(now.row((key, number)), was.row((key, number)))
  }

  decreases to

  spec missed = changes_between(now, key, from, to)
  claim missed is none or identical(missed, changes_between(was, key, from, to))

  if from < to { kept_changes_stay(now, was, key, from, to - 1) }
}

proof fn still_leads(
  now: Feeds,
  was: Feeds,
  reader: Clearance,
  revision: Size,
  screen: [Symbol],
  patch: Patch,
  report: [Symbol],
  room: Size,
) {
  claim if was.leads(reader, revision, screen, view_of(report, reader))
      and now.has_added(was, reader, patch.seen_by(report, reader), room)
      and key_for(reader) is some(key)
      and now.keeps_in_step(key, reader, patch, report) {
    now.leads(reader, revision, screen, view_of(patch.applied_to(report), reader))
  }

  if was.serves(reader)
      and key_for(reader) is some(key)
      and now.has_added(was, reader, patch.seen_by(report, reader), room) {
    kept_changes_stay(now.changes, was.changes, key, revision, was.latest(reader))
  }
}

pub proof fn agreeing_feeds_miss_the_same(
  one: Feeds,
  other: Feeds,
  reader: Clearance,
  revision: Size,
) {
  claim if one.agree_for(other, reader) {
    one.latest(reader) == other.latest(reader)
      and identical(one.missed(reader, revision), other.missed(reader, revision))
  }
}

// Feeds that agree for a reader still do once each has gained the same change, with room for it.
pub proof fn same_change_keeps_agreement(
  one: Feeds,
  next_one: Feeds,
  other: Feeds,
  next_other: Feeds,
  reader: Clearance,
  change: [Run],
  room: Size,
  other_room: Size,
) {
  claim if one.agree_for(other, reader)
      and one.has_room_for(reader, change, room)
      and other.has_room_for(reader, change, other_room)
      and next_one.has_added(one, reader, change, room)
      and next_other.has_added(other, reader, change, other_room) {
    next_one.agree_for(next_other, reader)
  }

  if key_for(reader) is some(key)
      and change.size > 0
      and one.agree_at(other, key)
      and next_one.feeds.row(key) is some(feed)
      and next_one.changes.row((key, feed.revision)) is some(first)
      and next_other.changes.row((key, feed.revision)) is some(second) {
    same_trimming(one.changes, other.changes, key, feed.revision, one.tally_with(key, change))
  }
}
