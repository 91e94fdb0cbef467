// These tests run the real main on a simulated network, disk and clock.
import json
import server/scenarios {
  checkpoint, power_loss, run_command, send_sigterm, start, write_bytes, write_file,
}

with scenarios

const clearances = `{"ann":["price","names"],"bob":["price"],"cy":[],"di":[]}`

fn token_of(name: Str) -> Text { "token-of-{name}-0123456789" }

fn with_server(scenario: fn()) {
  tokens = ["ann", "bob", "cy", "di"].map(name => "{name}:{token_of(name)}").join(",")
  scenarios.run(
    main,
    settings: ["--listen", "127.0.0.1:8090", "--clearances", "people.json", "TOKENS={tokens}"],
    files: [("people.json", clearances)],
    scenario,
  )
}

// Sends a line on the named connection, which stays open, and returns the lines that come back.
fn send(connection: Str, line: Str) -> List<Text> {
  write_bytes(connection, "{line}\n", 1s).bytes().utf8_lossy().lines().map(each => "{each}")
}

fn hello(name: Str) -> Text {
  json.object().put("type", "hello").put("token", token_of(name)).finish()
}

test "what one person types is saved, and the next one sees it" {
  with_server(() => {
    expect send("ann", hello("ann")) == [
      `{"type":"welcome","name":"ann","clearance":["price","names"]}`,
      `{"type":"view","text":""}`,
    ]
    expect send("ann", `{"type":"insert","at":0,"text":"€ offer"}`) == [`{"type":"done"}`]
    expect send("ann", `{"type":"insert","at":1,"text":"4bn"}`) == [`{"type":"done"}`]
    expect send("ann", `{"type":"insert","at":11,"text":"!"}`)
      == [`{"type":"refused","reason":"out_of_range"}`]

    power_loss()
    start([])
    expect send("bob", hello("bob"))[1] == `{"type":"view","text":"€4bn offer"}`
  })
}

test "a client that doesn't sign in is told why, and nothing else" {
  with_server(() => {
    for (line, reason) in [
      (hello("eve"), "bad_token"),
      (`{"type":"insert","at":0,"text":"x"}`, "bad_request"),
      ("x".repeat(2_000), "too_long"),
    ] {
      reply = write_bytes(reason, "{line}\n{hello("ann")}\n", 1s)
      expect reply.bytes() == `{"type":"goodbye","reason":"` + reason + "\"}\n"
      expect reply.is_closed()
    }
  })
}

test "the server doesn't start if someone with a token has no clearance" {
  with_server(() => {
    write_file("few.json", `{"ann":[],"bob":[],"cy":[]}`)
    result = run_command("--listen 127.0.0.1:8091 --clearances few.json --data other")
    expect result.exit_code == 2
    expect result.stderr.contains("doesn't list di, who has a token")
  })
}

test "a shutdown doesn't wait for an idle client" {
  with_server(() => {
    _ = send("ann", hello("ann"))
    since = checkpoint()
    send_sigterm()
    expect since.exit_codes() == [0]
    expect checkpoint().at - since.at < 1000
  })
}
