// Who has each label now, and each label's list of everyone who has ever had it.
import server/store
import ./redaction { Clearance }
import ./symbols { Label }

// When a label was granted or revoked, and by which steward. `by` is none if the file did it.
pub data Act { at: Moment, by: Text? }

// One row of a list, which is an unbroken period for which someone had the label.
pub data Period { name: Text, granted: Act, revoked: Act? = none }

// Someone's labels at one time. `version` counts the changes to them, so it differs even after a
// label has been taken and given back.
pub data Access { name: Text, clearance: Clearance, version: Int }

data Person {
  filed: Clearance = [],          // What the clearances file gave them at the last start.
  rows: Map<Label, Int> = Map(),  // Each label that they have, with their row in its list.
  version: Int = 0,
}

pub type Insiders {
  people: store.Table<Text, Person> = store.Table(),
  periods: store.Table<(u32, Int), Period> = store.Table(),  // By label, and then row from 0.
}

pub Insiders is store.Tables { may edit }

pub fn Insiders.new() -> Insiders { Insiders {} }

spec fn Insiders.row_of(self, name: Str, label: Label) -> Int? {
  (try @people.row(name)).rows.get(label)
}

pub spec fn Insiders.has(self, name: Str, label: Label) -> Bool { @row_of(name, label) is not none }

pub spec fn Insiders.version_of(self, name: Str) -> Int? { @people.row(name)?.version }

// The clearance has just the labels that this person has now.
pub spec fn Insiders.clears(self, name: Str, clearance: Clearance) -> Bool {
  every label: Label { clearance.has(label) == @has(name, label) }
}

pub spec fn Insiders.gives(self, access: Access) -> Bool {
  @clears(access.name, access.clearance) and @version_of(access.name) == access.version
}

// This row of the label's list is theirs, and hasn't ended.
spec fn Insiders.is_lasting(self, name: Str, label: Label, row: Int) -> Bool {
  Int.min_value() <= row <= Int.max_value()
    and @periods.row((u32(label), row)) is some(period)
    and period.name == name
    and period.revoked is none
}

// Whoever has a label has one lasting row in its list, and nobody else has any.
pub spec fn Insiders.is_valid(self) -> Bool {
  every name: Text, label: Label, row: Int {
    (@row_of(name, label) == row) == @is_lasting(name, label, row)
  }
}

pub proof fn empty_lists_are_valid() { claim Insiders {}.is_valid() }

// Every earlier row is still in its place, and is as it was unless it has just ended.
spec fn Insiders.extends(self, earlier: Insiders) -> Bool {
  every key: (u32, Int) {
    if earlier.periods.row(key) is some(was) {
      @periods.row(key) is some(now)
        and now.name == was.name
        and now.granted == was.granted
        and (was.revoked is none or now.revoked == was.revoked)
    }
  }
}

pub spec fn Insiders.keeps_lists(self, earlier: Insiders) -> Bool {
  if earlier.is_valid() { @is_valid() and @extends(earlier) }
}

// The file gave them this label at the last start.
spec fn Insiders.has_filed(self, name: Str, label: Label) -> Bool {
  @people.row(name) is some(person) and person.filed.has(label)
}

// Nothing about anyone else has changed.
spec fn Insiders.changes_only(self, was: Insiders, name: Str) -> Bool {
  every other: Text {
    other == name or identical(@people.row(other), was.people.row(other))
  }
}

// Just this one label of theirs has been set. Their version has moved on if that changed it.
pub spec fn Insiders.has_set(self, was: Insiders, name: Str, label: Label, has: Bool) -> Bool {
  if was.has(name, label) == has { return identical(self, was) }
  @changes_only(was, name)
    and (every other: Label {
      @has(name, other) == if other == label { has } else { was.has(name, other) }
    })
    and was.people.row(name) is some(earlier)
    and @people.row(name) is some(person)
    and person.filed == earlier.filed
    and person.version == earlier.version + 1
}

// They have what the file says where it has changed, and otherwise what they had.
spec fn Insiders.has_refiled(self, was: Insiders, name: Str, filed: Clearance) -> Bool {
  @people.row(name)?.filed == filed and every label: Label {
    @has(name, label)
      == if filed.has(label) == was.has_filed(name, label) {
        was.has(name, label)
      } else {
        filed.has(label)
      }
  }
}

pub spec fn Insiders.has_followed(self, was: Insiders, file: Map<Text, Clearance>) -> Bool {
  every name: Text {
    if file.get(name) is some(filed) {
      @has_refiled(was, name, filed)
    } else {
      @people.row(name) is none
    }
  }
}

// Whether the clearances file lists this name.
pub fn Insiders.knows(self, name: Str) -> Bool { @people.has(name) }

pub fn Insiders.access_of(self, name: Str) -> Access {
  claim result.name == name and @gives(result)

  person = @person(name)
  Access { name, clearance: person.clearance(), version: person.version }
}

// Whether its owner's labels haven't changed since.
pub fn Insiders.is_current(self, access: Access) -> Bool {
  claim if result { @gives(access) }

  @access_of(access.name) == access
}

pub fn Insiders.clearances(self) -> List<Clearance> {
  @people.all().values().map(person => person.clearance())
}

// The same labels give the same clearance, in whatever order they were granted.
fn Person.clearance(self) -> Clearance {
  claim every label: Label { result.has(label) == @rows.has(label) }

  @rows.keys().sorted_by(label => u32(label))
}

// Returns the rows in the order in which they began.
pub fn Insiders.list(self, label: Label) -> List<Period> {
  @periods.all().under(u32(label)).values()
}

pub fn Insiders.grant(edit self, name: Str, label: Label, act: Act) {
  claim @has_set(old self, name, label, true)
  claim @keeps_lists(old self)

  var person = @person(name)
  if person.rows.has(label) { return }

  row = @periods.count_under(u32(label))
  @periods.insert((u32(label), row), Period { name, granted: act })
  person.rows[label] = row
  person.version += 1
  @people.put(name, person)
}

pub fn Insiders.revoke(edit self, name: Str, label: Label, act: Act) {
  claim @has_set(old self, name, label, false)
  claim @keeps_lists(old self)

  var person = @person(name)
  row = person.rows.swap_remove(label) else return

  period = @periods.get((u32(label), row)) else panic("no list loses a row")
  @periods.put((u32(label), row), Period { ..period, revoked: act })
  person.version += 1
  @people.put(name, person)
}

// Makes the changes that the clearances file has had since the last start.
pub fn Insiders.follow(edit self, file: Map<Text, Clearance>, now: Moment) {
  claim @has_followed(old self, file)
  claim @keeps_lists(old self)

  spec was = old self
  act = Act { at: now, by: none }
  known = @people.keys_in(:all)
  for done, name in known {
    invariant @keeps_lists(was)
    invariant every other: Text {
      if known[..done].has(other) and not file.has(other) {
        @people.row(other) is none
      } else {
        identical(@people.row(other), was.people.row(other))
      }
    }

    if not file.has(name) { @remove_person(name, act) }
  }

  listed = file.keys().sorted()
  for done, name in listed {
    invariant @keeps_lists(was)
    invariant every other: Text {
      match file.get(other) {
        none => @people.row(other) is none
        some(filed) if listed[..done].has(other) => @has_refiled(was, other, filed)
        some(_) => identical(@people.row(other), was.people.row(other))
      }
    }

    @refile(name, file[name], act)
  }
}

// Someone who has left the clearances file loses every label, and their rows stay in the lists.
fn Insiders.remove_person(edit self, name: Str, act: Act) {
  claim @people.row(name) is none and @changes_only(old self, name)
  claim @keeps_lists(old self)

  labels = @person(name).clearance()
  for done, label in labels {
    invariant @keeps_lists(old self) and @changes_only(old self, name)
    invariant every other: Label {
      if @has(name, other) { labels[done..].has(other) }
    }

    @revoke(name, label, act)
  }

  @people.remove(name)
}

fn Insiders.refile(edit self, name: Str, filed: Clearance, act: Act) {
  spec was = old self
  claim @has_refiled(was, name, filed) and @changes_only(was, name)
  claim @keeps_lists(was)

  if not @people.has(name) { @people.insert(name, Person {}) }
  person = @person(name)
  if person.filed == filed { return }

  @people.put(name, Person { ..person, filed })
  labels = person.filed + filed
  for done, label in labels {
    invariant every other: Label {
      is_set = labels[..done].has(other) and filed.has(other) != was.has_filed(name, other)
      @has(name, other) == if is_set { filed.has(other) } else { was.has(name, other) }
    }

    if not filed.has(label) {
      @revoke(name, label, act)
    } else if not person.filed.has(label) {
      @grant(name, label, act)
    }
  }
}

fn Insiders.person(self, name: Str) -> Person {
  @people.get(name) else panic("the name has been checked against the clearances file")
}
