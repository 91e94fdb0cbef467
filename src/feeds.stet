// The recent changes to each redaction of the report. People with the same clearance share a feed.
//
// A feed has its own revision numbers and its own limit, and is never told of an edit that its
// readers can't see. A count or a limit that feeds shared would measure the typing in hidden text.
import server/store
import ./patches { as_runs, is_orderly, Patch, Splice, spliced }
import ./redaction { Clearance }
import ./symbols { Symbol }

// A feed keeps its latest change, and earlier ones up to this weight, which is about 10,000
// keystrokes.
const max_backlog_weight = 2_000_000
const splice_weight = 200  // Each symbol in a splice weighs 1 more.

// The number of changes that a view has had.
pub type Revision = Size
pub type Change = Frozen<List<Splice>>

pub spec fn splices_in(changes: [Change]) -> [Splice] {
  last = changes.last() else return []
  splices_in(changes[..changes.size - 1]) + last.value
}

// Any text at all, where a List would stop at what memory can hold.
pub spec data Screen { symbols: List<Symbol> }

// What a screen shows after these changes, or none if one doesn't fit it or has the wrong shape.
pub spec fn replayed(screen: [Symbol], changes: [Change]) -> [Symbol]? {
  last = changes.last() else return screen
  earlier = try replayed(screen, changes[..changes.size - 1])
  if is_orderly(earlier, as_runs(last.value)) { spliced(earlier, last.value) } else { none }
}

type FeedKey = Text
data Feed { clearance: Clearance, revision: Revision = 0 }
data Backlog { count: Int = 0, weight: Int = 0 }

// Only the revision numbers are saved, since every client starts from a whole view.
pub type Feeds {
  feeds: store.Table<FeedKey, Feed> = store.Table(),
  backlogs: store.Table<FeedKey, Backlog, store.Unsaved> = store.Table(),
  changes: store.Table<(FeedKey, Int), Change, store.Unsaved> = store.Table(),
}

pub Feeds is store.Tables { may edit }

pub fn Feeds.new() -> Feeds { Feeds {} }

fn key_of(clearance: Clearance) -> FeedKey { clearance.map(label => "{u32(label)}").join(",") }

// Leaves one feed for each of these clearances, and no others. Call it only at startup.
pub fn Feeds.open_for(edit self, clearances: [Clearance]) {
  for key, feed in @feeds.all().to_map() {
    if not clearances.has(feed.clearance) { @feeds.remove(key) }
  }

  for clearance in clearances {
    key = key_of(clearance)
    if not @feeds.has(key) { @feeds.insert(key, Feed { clearance }) }
  }
}

pub fn Feeds.revision(self, reader: Clearance) -> Revision {
  @feeds.read(key_of(reader), feed => feed.revision) else panic("every clearance has a feed")
}

// Returns the changes after a revision in order, or none if they aren't all kept.
pub fn Feeds.since(self, reader: Clearance, revision: Revision) -> List<Change>? {
  key = key_of(reader)
  var changes = List<Change>()
  for next in revision + 1..=@revision(reader) { changes.push(try @changes.get((key, next))) }
  changes
}

// Adds a patch to the feed of each view that it changes. `report` is the text before the patch.
pub fn Feeds.publish(edit self, patch: Patch, report: [Symbol]) {
  proved require patch.fits(report) and patch.is_contained()

  for key, feed in @feeds.all().to_map() {
    splices = patch.change_for(report, feed.clearance)
    if splices.is_empty() { continue }
    revision = feed.revision + 1
    @feeds.put(key, Feed { ..feed, revision })
    @remember(key, revision, Frozen.of(splices))
  }
}

fn Feeds.remember(edit self, key: FeedKey, revision: Revision, change: Change) {
  var backlog = @backlogs.get(key) else Backlog {}
  @changes.insert((key, revision), change)
  backlog.count += 1
  backlog.weight += weight_of(change)
  while backlog.weight > max_backlog_weight and backlog.count > 1 {
    oldest = (key, revision + 1 - backlog.count)
    backlog.weight -= weight_of(@changes.get(oldest) else panic("a backlog has no gaps"))
    backlog.count -= 1
    @changes.remove(oldest)
  }

  @backlogs.put(key, backlog)
}

fn weight_of(change: Change) -> Int {
  change.value.sum(splice => splice_weight + splice.removed.size + splice.added.size)
}
