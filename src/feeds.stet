// The recent changes to each redaction of the report. People with the same clearance share a feed.
//
// A feed has its own revision numbers and its own limit, and is never told of an edit that its
// readers can't see. A count or a limit that feeds shared would measure the typing in hidden text.
// So the one that they have in common, on memory, never touches a feed that's within an even share.
//
// What's kept is reckoned in bytes. The *room* is the memory for all the feeds, and a *share* is
// one feed's part of it.
part proofs/feeds

import codec
import sha256
import server/store
import ./memory { symbol_bytes }
import ./patches { as_runs, is_orderly, Patch, Run, Splice, spliced }
import ./redaction { Clearance, view_of }
import ./symbols { Symbol }

// About the memory that a change takes, apart from its symbols. That includes its first splice, and
// each further one is reckoned at more than it really takes.
const change_bytes = 200
const further_splice_bytes = 1_600

// However large its share, a backlog has this ceiling, which each change in it lowers. So it stops
// at about 2,000,000 characters, or at about 10,000 keystrokes, though those take far less memory.
const ceiling_bytes = 16_000_000
const ceiling_drop_per_change = 1_400

const max_key_size = 8_000  // The store refuses keys that are much longer.

// The number of changes that a view has had. Clients aren't told it (see numbering.stet).
pub type Revision = Size
pub type Change = Frozen<List<Splice>>

pub spec fn splices_in(changes: [Change]) -> [Splice] {
  last = changes.last() else return []
  splices_in(changes[..changes.size - 1]) + last.value
}

// Any text at all, where a List would stop at what memory can hold.
pub spec data Screen { symbols: List<Symbol> }

// What a screen shows after these changes, or none if one doesn't fit it or has the wrong shape.
pub spec fn replayed(screen: [Symbol], changes: [Change]) -> [Symbol]? {
  last = changes.last() else return screen
  earlier = try replayed(screen, changes[..changes.size - 1])
  if is_orderly(earlier, as_runs(last.value)) { spliced(earlier, last.value) } else { none }
}

type FeedKey = Text
data Feed { clearance: Clearance, revision: Revision = 0 }
data Backlog { count: Size = 0, bytes: Int = 0 }  // A feed's kept changes, which are its latest.
type Changes = store.Table<(FeedKey, Int), Change, store.Unsaved>

// Only the revision numbers are saved, since every client starts from a whole view.
pub type Feeds {
  feeds: store.Table<FeedKey, Feed> = store.Table(),
  backlogs: store.Table<FeedKey, Backlog, store.Unsaved> = store.Table(),
  changes: store.Table<(FeedKey, Int), Change, store.Unsaved> = store.Table(),
}

pub Feeds is store.Tables { may edit }

pub fn Feeds.new() -> Feeds { Feeds {} }

fn key_of(clearance: Clearance) -> FeedKey {
  key = clearance.map(label => "{u32(label)}").join(",")
  if key.size <= max_key_size { key } else { codec.hex(sha256.sha256(key)) }
}

// Leaves one feed for each of these clearances, and no others, since every feed slows every edit.
pub fn Feeds.open_for(edit self, clearances: [Clearance]) {
  // Those that stay open are untouched, so their readers can't tell who else has come or gone.
  claim every reader in clearances {
    if (old self).serves(reader) { @agree_for(old self, reader) }
  }

  spec was = old self
  var wanted = Set<FeedKey>()
  for done, clearance in clearances {
    invariant every key: FeedKey { was.feeds.row(key) is none or @agree_at(was, key) }
    invariant every reader in clearances[..done] {
      key_for(reader) is some(key) and wanted.has(key)
    }

    key = key_of(clearance)
    if not @feeds.has(key) { @feeds.insert(key, Feed { clearance }) }
    wanted.add(key)
  }

  for key in @feeds.keys_in(:all) {
    invariant every kept in wanted { was.feeds.row(kept) is none or @agree_at(was, kept) }

    if not wanted.has(key) { @close(key) }
  }
}

fn Feeds.close(edit self, key: FeedKey) {
  claim every other: FeedKey { other == key or @agree_at(old self, other) }

  @feeds.remove(key)
  @backlogs.remove(key)
  _ = @changes.remove_range(:under(key))
}

// `key_of` for claims, which can't assume that building a text succeeds.
fn known_key(clearance: Clearance) -> FeedKey? { key_of(clearance) }

spec fn key_for(reader: Clearance) -> FeedKey? {
  if reader.size <= Size.max_items() { known_key(reader) } else { none }
}

// There's a feed for exactly this clearance.
pub spec fn Feeds.serves(self, reader: Clearance) -> Bool {
  key_for(reader) is some(key) and @feeds.row(key) is some(feed) and feed.clearance == reader
}

pub spec fn Feeds.latest(self, reader: Clearance) -> Size {
  if key_for(reader) is some(key) and @feeds.row(key) is some(feed) { feed.revision } else { 0 }
}

// The changes after a revision, or none if it hasn't been reached or they aren't all kept.
pub spec fn Feeds.missed(self, reader: Clearance, revision: Size) -> [Change]? {
  changes_between(@changes, try key_for(reader), revision, @latest(reader))
}

spec fn changes_between(changes: Changes, key: FeedKey, from: Size, to: Size) -> [Change]? {
  decreases to

  if to < from { return none }
  if to == from { return [] }
  (try changes_between(changes, key, from, to - 1)) + [try changes.row((key, to))]
}

// All that's kept for this reader is the same in both.
pub spec fn Feeds.agree_for(self, other: Feeds, reader: Clearance) -> Bool {
  key_for(reader) is some(key) and @agree_at(other, key)
}

spec fn Feeds.agree_at(self, other: Feeds, key: FeedKey) -> Bool {
  identical(@feeds.row(key), other.feeds.row(key))
    and identical(@backlogs.row(key), other.backlogs.row(key))
    and every revision: Int {
      identical(@changes.row((key, revision)), other.changes.row((key, revision)))
    }
}

pub fn Feeds.revision(self, reader: Clearance) -> Revision {
  claim @serves(reader) and result == @latest(reader)

  feed = @feeds.get(key_of(reader)) else panic("every clearance has a feed")
  if feed.clearance != reader { panic("no two clearances have the same key") }
  feed.revision
}

// Returns the changes after a revision in order, or none if it hasn't been reached or they aren't
// all kept.
pub fn Feeds.since(self, reader: Clearance, revision: Revision) -> List<Change>? {
  claim @serves(reader)
  claim if result is some(changes) {
    @missed(reader, revision) is some(missed) and identical(missed, changes[..])
  } else {
    @missed(reader, revision) is none
  }

  key = key_of(reader)
  latest = @revision(reader)
  if revision > latest { return none }

  var changes = List<Change>()
  for earlier in revision..latest {
    invariant changes_between(@changes, key, revision, earlier) is some(missed)
      and identical(missed, changes[..])

    changes.push(try @changes.get((key, earlier + 1)))
  }

  changes
}

// This reader's recent changes, and this one too, fit in an even share of the room.
pub spec fn Feeds.has_room_for(self, reader: Clearance, change: [Run], room: Size) -> Bool {
  key_for(reader) is some(key) and @bytes_with(key, change) <= @even_share(room)
}

// This reader's feed is `was` with this change added, or just `was` if the change is empty. Unless
// it had room for that, it may also have lost some changes.
pub spec fn Feeds.has_added(
  self,
  was: Feeds,
  reader: Clearance,
  change: [Run],
  room: Size,
) -> Bool {
  key_for(reader) is some(key) and @has_added_at(was, key, change, was.even_share(room))
}

// A client that shows `screen` at this revision will show `view` once it has been sent the changes
// that it has missed. If those aren't all kept, it's sent a whole view instead.
pub spec fn Feeds.leads(
  self,
  reader: Clearance,
  revision: Size,
  screen: [Symbol],
  view: [Symbol],
) -> Bool {
  @serves(reader)
    and revision <= @latest(reader)
    and if @missed(reader, revision) is some(missed) { replayed(screen, missed) == view }
}

// Adds a patch to the feed of each view that it changes. `report` is the text before the patch.
//
// Each feed's share is whatever the others leave of the room, or an even share if that's more. So
// together they never keep more than twice the room.
pub fn Feeds.publish(edit self, patch: Patch, report: [Symbol], room: Size) {
  proved require patch.fits(report) and patch.is_contained() and patch.is_simple()

  // **Rule 1, Rule 5.** Each feed gains just the change that its readers can see, if there is one.
  spec was = old self
  claim every reader: Clearance {
    if was.serves(reader) {
      @serves(reader) and @has_added(was, reader, patch.seen_by(report, reader), room)
    }
  }

  claim every reader: Clearance {
    if was.serves(reader) and view_of(patch.applied_to(report), reader) == view_of(report, reader) {
      @has_added(was, reader, [], room)
    }
  }

  claim every reader: Clearance, revision: Size, screen: Screen {
    if was.leads(reader, revision, screen.symbols, view_of(report, reader)) {
      @leads(reader, revision, screen.symbols, view_of(patch.applied_to(report), reader))
    }
  } by {
    still_leads(self, was, reader, revision, screen.symbols, patch, report, room)
  }

  all = @feeds.all().to_map()
  even_share = @even_share(room)
  var taken = all.keys().sum(key => @backlog(key).bytes)
  for key, feed in all {
    invariant every other: FeedKey {
      if all.get(other) is some(done) and not _rest.has(other) {
        @has_added_at(was, other, patch.seen_by(report, done.clearance), even_share)
          and @keeps_in_step(other, done.clearance, patch, report)
      } else {
        @agree_at(was, other)
      }
    }

    spec earlier = self
    taken -= @backlog(key).bytes
    @add(key, feed, patch.change_for(report, feed.clearance), max(even_share, room - taken))
    taken += @backlog(key).bytes

    proof same_backlog(earlier, was, key, feed.revision + 1)
    prove @has_added_at(was, key, patch.seen_by(report, feed.clearance), even_share)
    prove @keeps_in_step(key, feed.clearance, patch, report)
    prove every other: FeedKey { other == key or @agree_at(earlier, other) }
    prove every other: FeedKey {
      if other != key
          and all.get(other) is some(done)
          and earlier.has_added_at(was, other, patch.seen_by(report, done.clearance), even_share) {
        @has_added_at(was, other, patch.seen_by(report, done.clearance), even_share)
      }
    }
  }
}

fn Feeds.even_share(self, room: Size) -> Size { room / max(@feeds.size(), 1) }

fn Feeds.backlog(self, key: FeedKey) -> Backlog { @backlogs.get(key) else Backlog {} }

// Adds a change to one feed unless it's empty, and trims that feed. That can't wait until every
// feed has the change, since so many copies of it may not fit in memory.
fn Feeds.add(edit self, key: FeedKey, feed: Feed, splices: [Splice], share: Int) {
  spec was = old self
  proved require identical(@feeds.row(key), some(feed))
  claim every other: FeedKey { other == key or @agree_at(was, other) }
  claim @has_added_at(was, key, as_runs(splices), share)
  claim if splices.size > 0 and @changes.row((key, feed.revision + 1)) is some(added) {
    identical(added.value[..], splices)
  }

  backlog = @backlog(key)
  if splices.is_empty() {
    if backlog.bytes > share { @trim(key, feed.revision, backlog, share) }
    return
  }

  revision = feed.revision + 1
  change = Frozen.of(copy splices)  // A copy has no spare capacity.
  @feeds.put(key, Feed { ..feed, revision })
  @changes.insert((key, revision), change)
  full = Backlog { count: backlog.count + 1, bytes: backlog.bytes + bytes_of(change) }
  proof same_trimming(@changes, was.changes, key, revision, full.tally())
  @trim(key, revision, full, share)
}

// Drops a feed's oldest changes until the rest are within their limits, and stores what's left.
fn Feeds.trim(edit self, key: FeedKey, latest: Revision, full: Backlog, share: Int) {
  spec was = old self
  claim identical(@feeds, was.feeds)
  claim every other: FeedKey { other == key or @agree_at(was, other) }
  claim every number: Int {
    @changes.row((key, number)) is none
      or identical(@changes.row((key, number)), was.changes.row((key, number)))
  }

  claim if full.bytes <= share {
    @backlogs.row(key) is some(kept)
      and kept.tally() == trimmed(was.changes, key, latest, full.tally())
      and kept.count >= min(full.count, 1)
      and @has_cut(was, key, latest, full.count, kept.count)
  }

  var backlog = full
  while backlog.is_over(share) {
    invariant backlog.bytes <= full.bytes and backlog.count <= full.count
    invariant @has_cut(was, key, latest, full.count, backlog.count)
    invariant if full.bytes <= share {
      trimmed(was.changes, key, latest, backlog.tally())
          == trimmed(was.changes, key, latest, full.tally())
        and backlog.count >= min(full.count, 1)
    }

    oldest = (key, latest + 1 - backlog.count)
    backlog.bytes -= bytes_of(@changes.get(oldest) else panic("a backlog has no gaps"))
    backlog.count -= 1
    @changes.remove(oldest)
  }

  @backlogs.put(key, backlog)
}

// The ceiling spares the latest change however large it is, but a share doesn't.
fn Backlog.is_over(self, share: Int) -> Bool {
  @bytes > share or (@count > 1 and @bytes > ceiling_bytes - ceiling_drop_per_change * @count)
}

fn bytes_of(change: Change) -> Size {
  claim result == bytes_in(as_runs(change.value))

  symbols = change.value.sum(splice => splice.removed.size + splice.added.size)
  change_bytes + further_splice_bytes * (change.value.size - 1) + symbol_bytes * symbols
}
