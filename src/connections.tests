// The limits on each person's connections, and on silent ones.
import tasks
import server/scenarios { close, wait, write_bytes, write_bytes_until }
import ./helpers { ann_writes, Client, hello, led_by_ann, preview_request, sign_in, with_server }

with scenarios

fn expect_too_many(name: Str, connection: Str, behind: Str = "") {
  reply = write_bytes(connection, "{hello(name)}\n{behind}", 1s)
  expect reply.bytes() == `{"type":"goodbye","reason":"too_many_connections"}` + "\n"
  expect reply.is_closed()
}

test "a ninth connection is turned away, and the first eight carry on" {
  with_server(led_by_ann, () => {
    var ann = ann_writes("Offer 4bn.")
    expect ann.hide(6, 9, "price") == "done"
    var screens = List.filled_by(8, index => sign_in("bob", "bob {index}"))
    for index in 8..128 { expect_too_many("bob", "bob {index}") }

    var laptop = sign_in("ann", "laptop")
    expect laptop.revoke("bob", "price") == "done"
    for edit bob in screens {
      expect bob.news() == ["welcome", "view", "welcome", "view"] and bob.look() == "Offer █."
    }

    close("bob 0")
    wait(1s)
    expect sign_in("bob", "once more").kinds == ["welcome", "view"]
    expect_too_many("bob", "twice more")
    expect_too_many("bob", "without waiting", behind: "{preview_request("di")}\n".repeat(1_000))
  })
}

test "a connection has 30 seconds to sign in, and may then stay silent" {
  with_server(() => {
    var ann = ann_writes("Offer")
    early = write_bytes("stranger", "", 29s)
    expect early.bytes().is_empty() and not early.is_closed()
    late = write_bytes("stranger", "", 2s)
    expect late.bytes().is_empty() and late.is_closed()

    wait(3m)
    expect ann.insert(5, ".") == "done" and ann.look() == "Offer."
  })
}

type Who = bob | di
type Ending = closing | bad_request | long_line | half_a_line | not_reading
type Event = sign_in(Who) | end(Who, Ending)

fn Ending.bring_about(self, client: Client) {
  match self {
    :closing => close(client.connection)
    :bad_request => _ = write_bytes(client.connection, "nonsense\n", 1s)
    :long_line => _ = write_bytes(client.connection, "x".repeat(1_100_000), 1s)
    :half_a_line => _ = write_bytes(client.connection, `{"type":`, 1m)
    :not_reading => {
      // Each refusal is small, so it takes many to fill the connection.
      _ = write_bytes_until(
        client.connection,
        "{preview_request("di")}\n".repeat(2_000),
        0s,
        _ => true,
      )
      wait(2m)
    }
  }

  wait(1s)
}

test "someone gets in just if they have under eight connections, however their others ended" (
  events: [Event; 12],
) {
  with_server(led_by_ann, () => {
    _ = ann_writes("Offer")
    var open =
      Who.all.map(who => List.filled_by(7, index => sign_in(who.name, "{who.name} {index}")))
    for turn, event in events {
      match event {
        :sign_in(who) if open[Int(who)].size == 8 => expect_too_many(who.name, "turn {turn}")
        :sign_in(who) => {
          client = sign_in(who.name, "turn {turn}")
          expect client.kinds == ["welcome", "view"]
          open[Int(who)].push(client)
        }
        :end(who, ending) => if open[Int(who)].pop() is some(client) { ending.bring_about(client) }
      }
    }

    // Whatever has happened, the places that are left go to just that many who come at once.
    arrivals = tasks.map_index(9, index => sign_in("bob", "last {index}"))
    expect arrivals.count(client => client.kinds.has("view")) == 8 - open[Int(Who.bob)].size
    expect sign_in("ann", "laptop").kinds == ["welcome", "view"]
  })
}
