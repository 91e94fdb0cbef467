// Who has each label now, and each label's list of everyone who has ever had it.
import server/store
import ./redaction { Clearance }
import ./symbols { Label }

// When a label was granted or revoked, and by which steward. `by` is none if the file did it.
pub data Act { at: Moment, by: Text? }

// One row of a list, which is an unbroken period for which someone had the label.
pub data Period { name: Text, granted: Act, revoked: Act? = none }

// Someone's labels at one time. `version` counts the changes to them, so it differs even after a
// label has been taken and given back.
pub data Access { name: Text, clearance: Clearance, version: Int }

data Person {
  filed: Clearance = [],          // What the clearances file gave them at the last start.
  rows: Map<Label, Int> = Map(),  // Each label that they have, with their row in its list.
  version: Int = 0,
}

pub type Insiders {
  people: store.Table<Text, Person> = store.Table(),
  periods: store.Table<(u32, Int), Period> = store.Table(),  // By label, and then row from 0.
}

pub Insiders is store.Tables { may edit }

pub fn Insiders.new() -> Insiders { Insiders {} }

// Whether the clearances file lists this name.
pub fn Insiders.knows(self, name: Str) -> Bool { @people.has(name) }

pub fn Insiders.access_of(self, name: Str) -> Access {
  person = @person(name)
  Access { name, clearance: person.clearance(), version: person.version }
}

// Whether its owner's labels haven't changed since.
pub fn Insiders.is_current(self, access: Access) -> Bool { @access_of(access.name) == access }

pub fn Insiders.clearances(self) -> List<Clearance> {
  @people.all().values().map(person => person.clearance())
}

// The same labels give the same clearance, in whatever order they were granted.
fn Person.clearance(self) -> Clearance { @rows.keys().sorted_by(label => u32(label)) }

// Returns the rows in the order in which they began.
pub fn Insiders.list(self, label: Label) -> List<Period> {
  @periods.all().under(u32(label)).values()
}

pub fn Insiders.grant(edit self, name: Str, label: Label, act: Act) {
  var person = @person(name)
  if person.rows.has(label) { return }

  row = @periods.count_under(u32(label))
  @periods.insert((u32(label), row), Period { name, granted: act })
  person.rows[label] = row
  person.version += 1
  @people.put(name, person)
}

pub fn Insiders.revoke(edit self, name: Str, label: Label, act: Act) {
  var person = @person(name)
  row = person.rows.swap_remove(label) else return

  period = @periods.get((u32(label), row)) else panic("no list loses a row")
  @periods.put((u32(label), row), Period { ..period, revoked: act })
  person.version += 1
  @people.put(name, person)
}

// Makes the changes that the clearances file has had since the last start.
pub fn Insiders.follow(edit self, file: Map<Text, Clearance>, now: Moment) {
  act = Act { at: now, by: none }
  for name in @people.keys_in(:all) {
    if not file.has(name) { @dismiss(name, act) }
  }

  for name in file.keys().sorted() { @refile(name, file[name], act) }
}

fn Insiders.dismiss(edit self, name: Str, act: Act) {
  for label in @person(name).rows.keys() { @revoke(name, label, act) }
  @people.remove(name)
}

fn Insiders.refile(edit self, name: Str, filed: Clearance, act: Act) {
  if not @people.has(name) { @people.insert(name, Person {}) }
  person = @person(name)
  if person.filed == filed { return }

  @people.put(name, Person { ..person, filed })
  for label in person.filed {
    if not filed.has(label) { @revoke(name, label, act) }
  }

  for label in filed {
    if not person.filed.has(label) { @grant(name, label, act) }
  }
}

fn Insiders.person(self, name: Str) -> Person {
  @people.get(name) else panic("the name has been checked against the clearances file")
}
