// The insider lists on the wire, and through restarts.
import server/scenarios { kill, move_clock, start }
import ./helpers { Client, deal_setup, restart, screen_of, sign_in, with_deal }

with scenarios

// Moves the clock on to a fraction of a second past the hour. A scene starts at 9:00.
fn skip_to_next_hour() { move_clock(Clock.now().round_up(1h) - Clock.now() + 700ms) }

test "a list has a row for each period, in the order in which they began" {
  with_deal((edit deal) => {
    skip_to_next_hour()
    expect deal.ann.grant("di", "price") == "done"
    skip_to_next_hour()
    expect deal.ann.revoke("bob", "price") == "done"
    skip_to_next_hour()
    expect deal.ann.grant("bob", "price") == "done"

    expect deal.ann.send(`{"type":"insiders","label":"price"}`) == "done"
    var expected = [
      `{"type":"insiders","label":"price","rows":[`,
      `{"name":"ann","from":#0,"granted_by":null,"until":null,"revoked_by":null},`,
      `{"name":"bob","from":#0,"granted_by":null,"until":#2,"revoked_by":"ann"},`,
      `{"name":"ed","from":#0,"granted_by":null,"until":null,"revoked_by":null},`,
      `{"name":"di","from":#1,"granted_by":"ann","until":null,"revoked_by":null},`,
      `{"name":"bob","from":#3,"granted_by":"ann","until":null,"revoked_by":null}]}`,
    ].join("")
    for index in 0..4 {
      expected = expected.replace("#{index}", "\"2027-03-01T{(9 + index).zero_pad(2)}:00:00Z\"")
    }

    expect deal.ann.received.lines().last_items(2)[0] == expected
  })
}

fn ann_with_prices(connection: Str) -> Client {
  var ann = sign_in("ann", connection)
  expect ann.insiders("price") == "done"
  ann
}

test "a start keeps what stewards did, and makes just the changes that the file has had" {
  with_deal((edit deal) => {
    expect deal.ann.revoke("bob", "price") == "done"
    expect deal.ann.grant("di", "price") == "done"
    first = ann_with_prices("first")

    kill()
    move_clock(1h)
    start([])
    expect screen_of("bob") == "Offer █ for █."
    expect screen_of("di") == "Offer ⟦4bn⟧ for █."
    expect ann_with_prices("second").rows == first.rows

    changed = deal_setup.giving("cy", ["price"])
    move_clock(1h)
    restart(changed.without(["di"]))
    expect screen_of("cy") == "Offer ⟦4bn⟧ for █."
    var third = ann_with_prices("third")
    expect third.periods() == "ann file.., bob file..ann, ed file.., di ann..file, cy file.."
    expect third.rows[3].until == third.rows[4].from and third.rows[4].from > first.rows[3].from
    expect third.grant("di", "price") == "no_such_person"

    restart(changed)
    expect screen_of("di") == "Offer █ for █."
    expect ann_with_prices("fourth").rows == third.rows
  })
}
