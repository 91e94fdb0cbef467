// Starts that fail.
import json
import server/scenarios { run_command, start, write_file }
import ./helpers { arguments, Client, Row, sign_in, team, tokens_for, with_team }

with scenarios

const without_bob_and_di = `{"ann":["price","names"],"ed":["price","names"],"cy":["names"]}`

fn move_price_from_bob_to_di(edit ann: Client) {
  expect ann.hide(6, 9, "price") == "done"
  expect ann.revoke("bob", "price") == "done"
  expect ann.grant("di", "price") == "done"
  expect ann.insiders("price") == "done"
}

// Stops the server, and has one with another report take its port.
fn occupy_port() { start(arguments("other")) }

fn start_as_at_first() {
  start(arguments("data") + ["--stewards", "ann", tokens_for(team)])
}

fn screen_of(name: Str) -> Text { Text.from_chars(sign_in(name).screen) }

test "a start with the wrong file that can't listen gives no label back" {
  with_team("Offer 4bn.", (edit ann) => {
    move_price_from_bob_to_di(edit ann)
    occupy_port()
    write_file("wrong.json", without_bob_and_di)
    options = "--listen 127.0.0.1:8090 --clearances wrong.json --data data"
    expect run_command("{tokens_for(["ann", "cy", "ed"])} {options}").exit_code == 1

    start_as_at_first()
    expect (screen_of("bob"), screen_of("di")) == ("Offer █.", "Offer ⟦4bn⟧.")
    var later = sign_in("ann", "later")
    expect later.insiders("price") == "done"
    expect later.periods() == "ann file.., bob file..ann, ed file.., di ann.."
    expect later.rows == ann.rows
  })
}

test "a start with the wrong file that does listen undoes the grants and revokes of those left out" {
  with_team("Offer 4bn.", (edit ann) => {
    move_price_from_bob_to_di(edit ann)
    write_file("wrong.json", without_bob_and_di)
    options: List<Text> = ["--listen", "127.0.0.1:8090", "--clearances", "wrong.json"]
    start(options + [tokens_for(["ann", "cy", "ed"])])

    start_as_at_first()
    expect (screen_of("bob"), screen_of("di")) == ("Offer ⟦4bn⟧.", "Offer █.")
    var later = sign_in("ann", "later")
    expect later.insiders("price") == "done"
    expect later.periods() == "ann file.., bob file..ann, ed file.., di ann..file, bob file.."
  })
}

type Who = ann | bob | cy | di | ed
type LabelName = price | names | bank
type Obstacle = port_in_use | unknown_steward | name_too_long
type Attempt { file: List<(Who, List<LabelName>)>, obstacle: Obstacle }

fn Attempt.fail_to_start(self) {
  var file: Map<Text, List<Text>> = Map.of_pairs([("ann", [])])
  for (who, labels) in @file { file[who.name] = labels.map(label => "{label.name}") }
  if @obstacle is :name_too_long { file["z".repeat(9_000)] = [] }
  write_file("wrong.json", json.encode(file))

  options = match @obstacle {
    :port_in_use => "--listen 127.0.0.1:8090"
    :unknown_steward => "--listen 127.0.0.1:8091 --stewards zed"
    :name_too_long => "--listen 127.0.0.1:8091"
  }

  result = run_command("{tokens_for(["ann"])} {options} --clearances wrong.json --data data")
  expect result.exit_code == if @obstacle is :unknown_steward { 2 } else { 1 }
  expect result.stdout.is_empty()
}

// Everyone's labels, and both lists.
fn standing(stage: Str) -> (List<List<Text>>, List<List<Row>>) {
  var ann = sign_in("ann", stage)
  lists = ["price", "names"].map(label => {
    expect ann.insiders(label) == "done"
    copy ann.rows
  })

  (team.map(name => copy sign_in(name, "{name} {stage}").clearance), lists)
}

test "starts that never listen change no label or list, whatever their files and whatever stops them" (
  attempts: [Attempt; 3],
) {
  with_team("Offer 4bn.", (edit ann) => {
    move_price_from_bob_to_di(edit ann)
    before = standing("before")
    occupy_port()
    for attempt in attempts { attempt.fail_to_start() }

    start_as_at_first()
    expect standing("after") == before
  })
}
