// The stored data.
import server/saved_state
import server/store
import ./blocks { Blocks }
import ./edits { Edit }
import ./redaction { Clearance }
import ./roster { Grants, LabelNames, Roster }
import ./symbols { Symbol }

pub type State { blocks: Blocks = Blocks(), labels: LabelNames = LabelNames() }

pub State is store.Tables

pub State is saved_state.Stored {
  fn rules(_before: State, _after: State, edit _tx: saved_state.Tx) {}
}

pub const database = saved_state.Database<State>.new()

// Call this at startup, before anyone signs in.
pub fn State.enroll(edit self, grants: Grants) -> Roster {
  roster = Roster(grants, @labels)
  @labels = roster.labels
  roster
}

pub fn State.view(self, reader: Clearance) -> List<Symbol> {
  redaction.view(@blocks.joined(), reader)
}

pub fn State.apply(edit self, writer: Clearance, change: Edit) {
  patch = edits.translate(@blocks.joined(), writer, change)
  @blocks.replace(patch.at, patch.at + patch.before.size, patch.after)
}
