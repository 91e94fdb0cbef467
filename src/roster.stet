// Who is cleared for which labels, and what the labels are called.
import server/store
import ./redaction { Clearance }
import ./symbols { Label }

// The operator's file, which gives the names of each person's labels.
pub type Grants = Map<Text, List<Text>>

// A label is the position of its name in this list. The saved report refers to labels that way, so
// a name is never moved or removed, even when nobody is cleared for it any more.
pub type LabelNames { names: List<Text> = [] }

pub LabelNames is store.Row

pub fn LabelNames.new() -> LabelNames { LabelNames {} }

pub fn LabelNames.find(self, name: Str) -> Label? {
  Label(u32(try @names.find_where(each => each == name)))
}

pub fn LabelNames.name_of(self, label: Label) -> Str { @names[u32(label)] }

// Returns the clearance for these labels, and adds those that are new. The same labels give the
// same clearance in any order.
fn LabelNames.clearance_for(edit self, names: [Text]) -> Clearance {
  for name in names { @names.push_unique(name) }
  var clearance = Clearance()
  for index, name in @names {
    if names.has(name) { clearance.push(Label(u32(index))) }
  }

  clearance
}

pub data Roster { clearances: Map<Text, Clearance>, labels: LabelNames }

pub fn Roster.new(grants: Grants, take labels: LabelNames) -> Roster {
  var roster = Roster { clearances: Map(), labels }
  for person, names in grants {
    roster.clearances[person] = roster.labels.clearance_for(names)
  }

  roster
}
