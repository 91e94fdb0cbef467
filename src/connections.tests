// The limit on each person's connections.
import server/scenarios { close, wait, write_bytes }
import ./helpers { hello, sign_in, with_team }

with scenarios

fn expect_too_many(name: Str, connection: Str) {
  reply = write_bytes(connection, "{hello(name)}\n", 1s)
  expect reply.bytes() == `{"type":"goodbye","reason":"too_many_connections"}` + "\n"
  expect reply.is_closed()
}

test "a ninth connection is turned away, and the first eight carry on" {
  with_team("Offer 4bn.", (edit ann) => {
    expect ann.hide(6, 9, "price") == "done"
    var screens = List.filled_by(8, index => sign_in("bob", "bob {index}"))
    for index in 8..128 { expect_too_many("bob", "bob {index}") }

    var laptop = sign_in("ann", "laptop")
    expect laptop.revoke("bob", "price") == "done"
    for edit bob in screens {
      expect bob.news() == ["welcome", "view", "welcome", "view"] and bob.look() == "Offer █."
    }

    close("bob 0")
    wait(1s)
    expect sign_in("bob", "once more").kinds == ["welcome", "view"]
    expect_too_many("bob", "twice more")
  })
}
