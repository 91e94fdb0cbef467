import ./notation { names, price }

type Who = ann | bob | cy
type Small = Int where 0 <= it <= 2

type Event = grant(Who, Small) | revoke(Who, Small) | start(List<(Who, List<Small>)>)

fn label_of(number: Small) -> Label { Label(u32(number)) }

// What README.md says of grants, revokes and starts, on one plain list of every label's rows.
type Model { rows: List<(Label, Period)> = [], file: Map<Text, Clearance> = Map() }

fn Model.lasting(self, name: Str, label: Label) -> Size? {
  @rows.find_where(row => row.0 == label and row.1.name == name and row.1.revoked is none)
}

fn Model.set(edit self, name: Str, label: Label, has: Bool, act: Act) {
  match @lasting(name, label) {
    none => if has { @rows.push((label, Period { name, granted: act })) }
    some(index) => if not has { @rows[index].1.revoked = act }
  }
}

fn Model.start(edit self, file: Map<Text, Clearance>, now: Moment) {
  for who in Who.all {
    for number in 0..=2 {
      label = label_of(number)
      gave = @file.get(who.name)?.has(label) else false
      gives = file.get(who.name)?.has(label) else false
      if gave != gives or not file.has(who.name) {
        @set(who.name, label, gives, Act { at: now, by: none })
      }
    }
  }

  @file = file
}

test "labels and lists match a plain model, even if the clock goes back" (
  events: [(Event, u8); 30],
) {
  var insiders = Insiders(), model = Model {}
  for (event, seconds) in events {
    act = Act { at: Moment.from_seconds(seconds), by: "steward {seconds}" }
    match event {
      :grant(who, number) => if insiders.knows(who.name) {
        insiders.grant(who.name, label_of(number), act)
        model.set(who.name, label_of(number), true, act)
      }
      :revoke(who, number) => if insiders.knows(who.name) {
        insiders.revoke(who.name, label_of(number), act)
        model.set(who.name, label_of(number), false, act)
      }
      :start(entries) => {
        var file = Map<Text, Clearance>()
        for (who, numbers) in entries { file[who.name] = numbers.map(number => label_of(number)) }
        insiders.follow(file, act.at)
        model.start(file, act.at)
      }
    }

    labels = [0, 1, 2].map(number => label_of(number))
    for label in labels {
      expect insiders.list(label) == model.rows.filter(row => row.0 == label).map(row => row.1)
    }

    for who in Who.all {
      expect insiders.knows(who.name) == model.file.has(who.name)
      if not insiders.knows(who.name) { continue }
      expect insiders.access_of(who.name).clearance
        == labels.filter(label => model.lasting(who.name, label) is not none)
    }
  }
}

test "access differs once a label has been taken and given back, but not if nothing changed" {
  act = Act { at: Moment.epoch(), by: "ann" }
  var insiders = Insiders()
  insiders.follow(Map.of_pairs([("bob", [price])]), act.at)
  first = insiders.access_of("bob")

  insiders.grant("bob", price, act)
  insiders.revoke("bob", names, act)
  expect insiders.access_of("bob") == first

  insiders.revoke("bob", price, act)
  insiders.grant("bob", price, act)
  expect insiders.access_of("bob") != first
}
