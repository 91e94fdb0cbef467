// What adding a change does to one feed's rows, and lemmas about that.
part of feeds

spec data Tally { count: Int, weight: Int }

spec fn weight(change: Change) -> Int {
  change.value.sum(splice => splice_weight + splice.removed.size + splice.added.size)
}

spec fn change_at(changes: Changes, key: FeedKey, revision: Int) -> Change? {
  if Int.min_value() <= revision <= Int.max_value() { changes.row((key, revision)) } else { none }
}

// What's left of a backlog that ends at this revision, once it's within the limit.
spec fn trimmed(changes: Changes, key: FeedKey, revision: Int, tally: Tally) -> Tally {
  decreases max(tally.count, 0)

  if tally.weight <= max_backlog_weight or tally.count <= 1 { return tally }
  oldest = change_at(changes, key, revision + 1 - tally.count) else return tally
  trimmed(changes, key, revision, Tally {
    count: tally.count - 1,
    weight: tally.weight - weight(oldest),
  })
}

spec fn Feeds.tally_with(self, key: FeedKey, change: Change) -> Tally {
  backlog = @backlogs.row(key) else Backlog {}
  Tally { count: backlog.count + 1, weight: backlog.weight + weight(change) }
}

// This feed's changes are those of `was` and a new one, cut from the last `full` to the last
// `count`.
spec fn Feeds.keeps_just(
  self,
  was: Feeds,
  key: FeedKey,
  revision: Int,
  change: Change,
  full: Int,
  count: Int,
) -> Bool {
  every number: Int {
    row = @changes.row((key, number))
    if number == revision {
      identical(row, some(change))
    } else if revision - full < number <= revision - count {
      row is none
    } else {
      identical(row, was.changes.row((key, number)))
    }
  }
}

spec fn Feeds.has_remembered(
  self,
  was: Feeds,
  key: FeedKey,
  revision: Int,
  change: Change,
) -> Bool {
  full = was.tally_with(key, change)
  kept = trimmed(was.changes, key, revision, full)
  @backlogs.row(key) is some(backlog)
    and backlog.count == kept.count
    and backlog.weight == kept.weight
    and @keeps_just(was, key, revision, change, full.count, kept.count)
}

spec fn Feeds.has_added_at(self, was: Feeds, key: FeedKey, change: [Run]) -> Bool {
  if change.size == 0 { return @agree_at(was, key) }
  earlier = was.feeds.row(key) else return false
  feed = @feeds.row(key) else return false
  added = @changes.row((key, feed.revision)) else return false
  feed.clearance == earlier.clearance
    and feed.revision == earlier.revision + 1
    and as_runs(added.value) == change
    and @has_remembered(was, key, feed.revision, added)
}

spec fn weight_of_runs(change: [Run]) -> Int {
  change.sum(run => splice_weight + run.removed.size + run.added.size)
}

spec fn Feeds.fits_at(self, key: FeedKey, change: [Run], share: Int) -> Bool {
  backlog = @backlogs.row(key) else Backlog {}
  symbol_bytes * (backlog.weight + weight_of_runs(change)) <= share
}

// The change has the next revision, unless it's empty. Whatever is still kept is that change, or is
// as it was.
spec fn Feeds.has_moved_on_at(self, was: Feeds, key: FeedKey, change: [Run]) -> Bool {
  earlier = was.feeds.row(key) else return false
  feed = @feeds.row(key) else return false
  feed.clearance == earlier.clearance
    and feed.revision == earlier.revision + (if change.size == 0 { 0 } else { 1 })
    and every number: Int {
      if @changes.row((key, number)) is some(kept) {
        if change.size > 0 and number == feed.revision {
          as_runs(kept.value) == change
        } else {
          identical(some(kept), was.changes.row((key, number)))
        }
      }
    }
}

spec fn Feeds.has_published_at(
  self,
  was: Feeds,
  key: FeedKey,
  reader: Clearance,
  patch: Patch,
  report: [Symbol],
  share: Int,
) -> Bool {
  before = view_of(report, reader)
  after = view_of(patch.applied_to(report), reader)
  change = patch.seen_by(report, reader)
  @has_moved_on_at(was, key, change)
    and (if was.fits_at(key, change, share) { @has_added_at(was, key, change) })
    and (change.size == 0) == (before == after)
    and if change.size > 0
        and @feeds.row(key) is some(feed)
        and @changes.row((key, feed.revision)) is some(added) {
          is_orderly(before, as_runs(added.value)) and spliced(before, added.value) == after
        }
}

proof fn same_trimming(
  changes: Changes,
  others: Changes,
  key: FeedKey,
  revision: Int,
  tally: Tally,
) {
  require every number: Int {
    identical(changes.row((key, number)), others.row((key, number)))
  }

  decreases max(tally.count, 0)

  claim trimmed(changes, key, revision, tally) == trimmed(others, key, revision, tally)

  if tally.count > 1 and change_at(changes, key, revision + 1 - tally.count) is some(oldest) {
    same_trimming(changes, others, key, revision, Tally {
      count: tally.count - 1,
      weight: tally.weight - weight(oldest),
    })
  }
}

proof fn same_backlog(feeds: Feeds, other: Feeds, key: FeedKey, revision: Int) {
  require feeds.agree_at(other, key)

  claim every tally: Tally {
    trimmed(feeds.changes, key, revision, tally) == trimmed(other.changes, key, revision, tally)
  } by {
    same_trimming(feeds.changes, other.changes, key, revision, tally)
  }
}

// A change that's kept is never altered.
proof fn kept_changes_stay(now: Changes, was: Changes, key: FeedKey, from: Size, to: Size) {
  require every number in from + 1..=to {
    now.row((key, number)) is none or identical(now.row((key, number)), was.row((key, number)))
  }

  decreases to

  spec missed = changes_between(now, key, from, to)
  claim missed is none or identical(missed, changes_between(was, key, from, to))

  if from < to { kept_changes_stay(now, was, key, from, to - 1) }
}

proof fn still_leads(
  now: Feeds,
  was: Feeds,
  reader: Clearance,
  revision: Size,
  screen: [Symbol],
  patch: Patch,
  report: [Symbol],
  share: Int,
) {
  claim if was.leads(reader, revision, screen, view_of(report, reader))
      and key_for(reader) is some(key)
      and now.has_published_at(was, key, reader, patch, report, share) {
    now.leads(reader, revision, screen, view_of(patch.applied_to(report), reader))
  }

  if was.serves(reader)
      and key_for(reader) is some(key)
      and now.has_published_at(was, key, reader, patch, report, share) {
    kept_changes_stay(now.changes, was.changes, key, revision, was.latest(reader))
  }
}

pub proof fn agreeing_feeds_miss_the_same(
  one: Feeds,
  other: Feeds,
  reader: Clearance,
  revision: Size,
) {
  claim if one.agree_for(other, reader) {
    one.latest(reader) == other.latest(reader)
      and identical(one.missed(reader, revision), other.missed(reader, revision))
  }
}

// Feeds that agree for a reader still do once each has gained the same change, with room for it.
pub proof fn same_change_keeps_agreement(
  one: Feeds,
  next_one: Feeds,
  other: Feeds,
  next_other: Feeds,
  reader: Clearance,
  change: [Run],
  room: Size,
  other_room: Size,
) {
  claim if one.agree_for(other, reader)
      and one.has_room_for(reader, change, room)
      and other.has_room_for(reader, change, other_room)
      and next_one.has_added(one, reader, change, room)
      and next_other.has_added(other, reader, change, other_room) {
    next_one.agree_for(next_other, reader)
  }

  if key_for(reader) is some(key)
      and change.size > 0
      and one.agree_at(other, key)
      and next_one.has_added_at(one, key, change)
      and next_other.has_added_at(other, key, change)
      and next_one.feeds.row(key) is some(feed)
      and next_one.changes.row((key, feed.revision)) is some(first)
      and next_other.changes.row((key, feed.revision)) is some(second) {
    same_trimming(one.changes, other.changes, key, feed.revision, one.tally_with(key, first))
  }
}
