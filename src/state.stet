// The stored data, and the one way in which the report changes.
import error
import server/saved_state
import server/store
import ./blocks { Blocks }
import ./edits { Edit }
import ./feeds { Feeds, Revision }
import ./patches { Patch }
import ./rebase
import ./redaction { Clearance }
import ./refusal { Refusal }
import ./roster { Grants, LabelNames, Roster }
import ./symbols { balanced, Symbol }

// This limits what a writer can see, and not the whole report, or being refused would tell them how
// much is hidden.
const max_view_size = 1_000_000

// `blocks` is private, so other modules can read the report only through a view or a feed.
pub type State {
  blocks: Blocks = Blocks(),
  labels: LabelNames = LabelNames(),
  pub readonly feeds: Feeds = Feeds(),
}

pub State is store.Tables { may edit }

pub State is saved_state.Stored {
  // **The saved report.** Every change keeps it valid, including any that's added later.
  fn rules(before: State, after: State, edit _tx: saved_state.Tx) {
    proved require if before.is_valid() { after.is_valid() }
  }
}

// The whole report.
pub spec fn State.report(self) -> [Symbol] { @blocks.text() }

// Every passage has both of its marks, so no hidden text runs on into the rest.
pub spec fn State.is_valid(self) -> Bool { @blocks.is_valid() and balanced(@report()) }

pub const database = saved_state.Database<State>.new()

pub fn State.new() -> State { State {} }

// Call this at startup, before anyone signs in. No proof covers what's found on the disk, so it's
// tested here.
pub fn State.enroll(edit self, grants: Grants) -> Roster {
  claim succeeds == (old self).is_valid()
  claim if succeeds { @is_valid() and @report() == (old self).report() }

  if not (@blocks.is_intact() and symbols.is_balanced(@blocks.joined())) {
    fail error.failed("the saved report is damaged", :damaged, :app)
  }

  roster = Roster(grants, @labels)
  @labels = roster.labels
  @feeds.open_for(roster.clearances.values())
  roster
}

pub fn State.view(self, reader: Clearance) -> List<Symbol> {
  claim result == redaction.view_of(@report(), reader)

  redaction.view(@blocks.joined(), reader)
}

// Makes an edit whose positions are those of the writer's view at revision `base`. Returns that
// view's revision after it.
pub fn State.apply(edit self, writer: Clearance, base: Revision, change: Edit) -> Revision {
  spec was = old self
  claim if fails { identical(self, was) }
  claim if was.is_valid() { @is_valid() }

  unseen = @feeds.since(writer, base) else fail Refusal.stale
  current = rebase.past_all(change, unseen)

  report = @blocks.joined()
  patch = edits.translate(report, writer, current)
  if outgrows_view(patch, report, writer) { fail Refusal.too_large }
  @feeds.publish(patch, report)
  @blocks.replace(patch.at, patch.at + patch.before.size, patch.after)
  @feeds.revision(writer)
}

// A writer can see all that they add or remove, so the patch grows their view as it does the
// report.
fn outgrows_view(patch: Patch, report: [Symbol], writer: Clearance) -> Bool {
  spec added = patch.after.size - patch.before.size
  claim result == (added > 0 and redaction.view_of(report, writer).size + added > max_view_size)

  growth = patch.after.size - patch.before.size
  growth > 0
    and report.size + growth > max_view_size
    and redaction.place_after(report, writer).position + growth > max_view_size
}
