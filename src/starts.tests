// Starts that fail (rule 14), and starts with other settings.
import server/scenarios
import ./helpers {
  ann_hides, ann_writes, Client, failed_start, led_by_ann, people, restart, Row, screen_of, Setup,
  sign_in, with_server,
}

with scenarios

const without_bob_and_di: Setup = Setup {}.without(["bob", "di"])

fn move_price_from_bob_to_di(edit ann: Client) {
  expect ann.hide(6, 9, "price") == "done"
  expect ann.revoke("bob", "price") == "done"
  expect ann.grant("di", "price") == "done"
  expect ann.insiders("price") == "done"
}

// Stops the server, and has one with another report take its port.
fn occupy_port() { restart(Setup { folder: "other" }) }

test "a start with the wrong file that can't listen gives no label back" {
  with_server(led_by_ann, () => {
    var ann = ann_writes("Offer 4bn.")
    move_price_from_bob_to_di(edit ann)
    occupy_port()
    expect failed_start(without_bob_and_di).exit_code == 1

    restart(led_by_ann)
    expect (screen_of("bob"), screen_of("di")) == ("Offer █.", "Offer ⟦4bn⟧.")
    var later = sign_in("ann", "later")
    expect later.insiders("price") == "done"
    expect later.periods() == "ann file.., bob file..ann, ed file.., di ann.."
    expect later.rows == ann.rows
  })
}

test "a start with the wrong file that does listen undoes the grants and revokes of those left out" {
  with_server(led_by_ann, () => {
    var ann = ann_writes("Offer 4bn.")
    move_price_from_bob_to_di(edit ann)
    restart(without_bob_and_di)

    restart(led_by_ann)
    expect (screen_of("bob"), screen_of("di")) == ("Offer ⟦4bn⟧.", "Offer █.")
    var later = sign_in("ann", "later")
    expect later.insiders("price") == "done"
    expect later.periods() == "ann file.., bob file..ann, ed file.., di ann..file, bob file.."
  })
}

test "a second server on the same data exits with 3, and changes nothing" {
  with_server(led_by_ann, () => {
    var ann = ann_hides("Offer 4bn.", 6, 9, "price")
    expect ann.revoke("bob", "price") == "done"
    expect ann.insiders("price") == "done"

    file: Map<Text, List<Text>> = Map.of_pairs([("ann", []), ("di", ["price"])])
    result = failed_start(Setup { file, tokens: ["ann"], port: 8091 })
    expect result.exit_code == 3 and result.stdout.is_empty()
    expect ann.insert(0, "Our ") == "done"

    restart(led_by_ann)
    expect (screen_of("bob"), screen_of("di")) == ("Our Offer █.", "Our Offer █.")
    var later = sign_in("ann", "later")
    expect later.insiders("price") == "done"
    expect later.rows == ann.rows
  })
}

test "a grant lasts after its steward has lost the label, and is no longer a steward" {
  with_server(Setup { stewards: "ann,ed" }, () => {
    var ann = ann_hides("Offer 4bn.", 6, 9, "price"), ed = sign_in("ed")
    expect ed.grant("di", "price") == "done"
    expect ann.revoke("ed", "price") == "done"

    restart(led_by_ann)
    expect (screen_of("di"), screen_of("ed")) == ("Offer ⟦4bn⟧.", "Offer █.")
    var later = sign_in("ann", "later")
    expect later.insiders("price") == "done"
    expect later.periods() == "ann file.., bob file.., ed file..ann, di ed.."
  })
}

test "a passage whose label nobody has stays hidden until the file gives that label out again" {
  with_server(led_by_ann, () => {
    _ = ann_hides("Buy Acme.", 4, 8, "names")
    nameless = led_by_ann.giving("ann", ["price"]).giving("cy", []).giving("ed", ["price"])
    restart(nameless)
    for name in people { expect screen_of(name) == "Buy █." }
    var ann = sign_in("ann", "later")
    expect ann.grant("di", "names") == "not_cleared"
    expect ann.delete(0, 6) == "done" and ann.look() == "█"

    restart(nameless.giving("di", ["names"]))
    var di = sign_in("di")
    expect di.look() == "⟦Acme⟧" and di.labels == ["names"]
    expect screen_of("ann") == "█"
  })
}

type Who = ann | bob | cy | di | ed
type LabelName = price | names | bank
type Obstacle = port_in_use | unknown_steward | name_too_long
type Attempt { file: List<(Who, List<LabelName>)>, obstacle: Obstacle }

fn Attempt.fail_to_start(self) {
  var file: Map<Text, List<Text>> = Map.of_pairs([("ann", [])])
  for (who, labels) in @file { file[who.name] = labels.map(label => "{label.name}") }
  if @obstacle is :name_too_long { file["z".repeat(9_000)] = [] }

  result = failed_start(Setup {
    file,
    tokens: ["ann"],
    stewards: if @obstacle is :unknown_steward { "zed" } else { none },
    port: if @obstacle is :port_in_use { 8090 } else { 8091 },
  })

  expect result.exit_code == if @obstacle is :unknown_steward { 2 } else { 1 }
  expect result.stdout.is_empty()
}

// Everyone's labels, and both lists.
fn standing(stage: Str) -> (List<List<Text>>, List<List<Row>>) {
  var ann = sign_in("ann", stage)
  lists = ["price", "names"].map(label => {
    expect ann.insiders(label) == "done"
    copy ann.rows
  })

  (people.map(name => copy sign_in(name, "{name} {stage}").clearance), lists)
}

test "starts that never listen change no label or list, whatever their files and whatever stops them" (
  attempts: [Attempt; 3],
) {
  with_server(led_by_ann, () => {
    var ann = ann_writes("Offer 4bn.")
    move_price_from_bob_to_di(edit ann)
    before = standing("before")
    occupy_port()
    for attempt in attempts { attempt.fail_to_start() }

    restart(led_by_ann)
    expect standing("after") == before
  })
}
