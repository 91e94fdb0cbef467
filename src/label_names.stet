// What the labels are called, in requests and in the clearances file. insiders.stet has who is
// cleared for them.
import server/store
import ./redaction { Clearance }
import ./symbols { Label }

// The names of the labels that the operator gives each person. Stewards may have changed those.
pub type ClearancesFile = Map<Text, List<Text>>

// A label is the position of its name in this list. The saved report refers to labels that way, so
// a name is never moved or removed, even when nobody is cleared for it any more.
pub type LabelNames { names: List<Text> = [] }

pub LabelNames is store.Row

pub fn LabelNames.new() -> LabelNames { LabelNames {} }

// Every earlier label still has its name.
pub spec fn LabelNames.extends(self, earlier: LabelNames) -> Bool {
  earlier.names.is_prefix_of(@names)
}

pub spec fn LabelNames.is_called(self, label: Label, name: Str) -> Bool {
  @names.get(u32(label)) is some(known) and known == name
}

// It looks only among someone's own labels. A label's name may be a secret too, so nothing that
// they're told should depend on which others there are.
pub fn LabelNames.find(self, name: Str, among: Clearance) -> Label? {
  claim if result is some(label) { among.has(label) and @is_called(label, name) }
  claim (result is none) == every label in among { not @is_called(label, name) }

  among.first_where(label => @name_of(label) == name)
}

pub fn LabelNames.name_of(self, label: Label) -> Str { @names[u32(label)] }

// The clearance has a label for each of these names, and no other label.
spec fn LabelNames.are_called(self, clearance: Clearance, names: [Text]) -> Bool {
  (every label in clearance { @names.get(u32(label)) is some(name) and names.has(name) })
    and every name in names {
      any label in clearance { @names.get(u32(label)) == name }
    }
}

// Returns the clearance for these labels, and adds those that are new. The same labels give the
// same clearance in any order.
fn LabelNames.clearance_for(edit self, names: [Text]) -> Clearance {
  claim @extends(old self)
  claim @are_called(result, names)

  for done, name in names {
    invariant every earlier in names[..done] { @names.has(earlier) }

    @names.push_unique(name)
  }

  var clearance = Clearance()
  for index, name in @names {
    invariant every earlier in 0..index {
      if names.has(@names[earlier]) {
        any label in clearance { u32(label) == earlier }
      }
    }

    if names.has(name) { clearance.push(Label(u32(index))) }
  }

  clearance
}

// These are the file's people, each with just the labels that it names for them.
pub spec fn LabelNames.translates(self, file: ClearancesFile, filed: Map<Text, Clearance>) -> Bool {
  (every person, _ in file { filed.has(person) }) and every person, clearance in filed {
    file.get(person) is some(names) and @are_called(clearance, names)
  }
}

// Returns the labels that the file gives each person, and adds those that are new.
pub fn LabelNames.translate(edit self, file: ClearancesFile) -> Map<Text, Clearance> {
  claim @translates(file, result) and @extends(old self)

  var filed = Map<Text, Clearance>()
  for person, names in file { filed[person] = @clearance_for(names) }
  filed
}
