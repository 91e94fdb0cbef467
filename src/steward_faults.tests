// Grants and revokes that meet other requests, slow clients and failures.
import tasks
import server/scenarios { set_disk_fault, wait, write_bytes }
import ./helpers { request, revocation, sign_in, with_deal }

with scenarios

test "a request that arrives while its sender's label is being revoked changes nothing" {
  with_deal((edit deal) => {
    revision = deal.cy.revision
    (line, answer) = each(
      (request(revision, :insert(13, "x")), "stale"),
      (request(revision, :delete(13, 17)), "stale"),
      (request(revision, :release(12, 18)), "stale"),
      (request(revision, :hide(0, 5, "names")), "not_cleared"),
      (request(revision, :grant("cy", "names")), "not_cleared"),
      (revocation("ann", "names"), "not_cleared"),
    )

    set_disk_fault(:slow(1s))
    _ = write_bytes("ann", revocation("cy", "names") + "\n", 100ms)
    expect deal.cy.send(line) == answer
    expect deal.cy.news() == ["welcome", "view", "refused"]
    expect deal.ann.news() == ["done"]
    expect deal.ann.insiders("names") == "done"
    expect deal.ann.periods() == "ann file.., cy file..ann, ed file.."
  })
}

test "an edit that was saved before its writer's labels changed is done, even after the new view" {
  with_deal((edit deal) => {
    // Ann isn't reading, so her session stalls on the change that comes before her answer.
    filler = "x".repeat(300_000)
    set_disk_fault(:slow(1s))
    _ = write_bytes("ann", request(deal.ann.revision, :insert(0, filler)) + "\n", 500ms)
    wait(5s)
    set_disk_fault(:ok)
    expect deal.cy.revoke("ann", "names") == "done"

    expect deal.ann.news() == ["change", "welcome", "view", "done"]
    expect deal.ann.delete(0, filler.size) == "done"
    expect deal.ann.look() == "Offer ⟦4bn⟧ for █."
  })
}

test "nobody hears of a grant, even by repeating it, until it's on disk" {
  with_deal((edit deal) => {
    set_disk_fault(:slow(3s))
    for client in [deal.ann, deal.cy] {
      line = request(client.revision, :grant("di", "names")) + "\n"
      expect write_bytes(client.connection, line, 500ms).bytes().is_empty()
    }

    expect write_bytes("di", "", 500ms).bytes().is_empty()
    expect deal.di.look() == "Offer █ for ⟦Acme⟧."
    expect deal.cy.news() == ["done"]
  })
}

test "a slow client whose label is taken and given back gets one new screen, and no backlog" {
  with_deal((edit deal) => {
    expect deal.ann.insert(0, "x".repeat(300_000)) == "done"  // This stalls bob's session.
    expect deal.ann.delete(0, 300_000) == "done"
    expect deal.ann.revoke("bob", "price") == "done"
    expect deal.ann.grant("di", "price") == "done"  // Bob's old feed now has another reader.
    expect deal.ann.insert(10, " cash") == "done"
    expect deal.ann.delete(10, 15) == "done"
    expect deal.ann.grant("bob", "price") == "done"

    expect deal.bob.insert(0, "late") == "stale"
    expect deal.bob.news() == ["change", "welcome", "view", "refused"]
    expect deal.bob.look() == "Offer ⟦4bn⟧ for █."
    expect not deal.bob.received.contains("cash")
  })
}

test "whatever the order, someone who is signing in or typing isn't sent what follows their revoke" {
  with_deal((edit deal) => {
    expect deal.ann.grant("di", each("price", "bank")) == "done"  // Bob's feed stays or goes.
    var clients = [deal.ann, deal.bob, deal.bob]
    simulate(only: [], () => tasks.each(edit clients, (index, client) => match index {
      0 => {
        expect client.revoke("bob", "price") == "done"
        expect client.insert(7, "cash") == "done"
      }
      1 => _ = client.insert(10, "!")
      else => client = sign_in("bob", "phone")
    }))

    for edit bob in clients[1..] {
      expect bob.look() == "Offer █ for █." and not bob.received.contains("cash")
    }

    expect clients[1].answer() == if clients[0].look().contains("!") { "done" } else { "stale" }
  })
}

test "whatever fails, a label and its list change together, and stay changed if anyone was told" {
  with_deal((edit deal) => {
    is_granting = each(true, false)
    simulate(() => {
      _ = if is_granting { deal.ann.grant("di", "price") } else { deal.ann.revoke("bob", "price") }
    })

    was_told = deal.ann.answer() == "done" or (deal.bob.news() + deal.di.news()).has("welcome")
    var ann = sign_in("ann", "later")
    expect ann.insiders("price") == "done"
    other = sign_in(if is_granting { "di" } else { "bob" }, "other")
    if other.clearance.has("price") == is_granting {
      expect deal.ann.answer() != "unavailable"
      expect ann.periods()
        == "ann file.., bob file.."
          + if is_granting { ", ed file.., di ann.." } else { "ann, ed file.." }
    } else {
      expect not was_told and ann.periods() == "ann file.., bob file.., ed file.."
    }
  })
}

test "a grant that can't be saved shows nothing, and other refusals come first" {
  with_deal((edit deal) => {
    expect deal.ann.insert(0, "Our ") == "done"
    set_disk_fault(:full)
    expect deal.ann.grant("di", "price") == "unavailable"
    expect deal.ann.grant("zed", "price") == "no_such_person"
    expect deal.bob.revoke("ann", "price") == "not_allowed"
    expect deal.ann.insiders("price") == "done"
    expect deal.ann.periods() == "ann file.., bob file.., ed file.."

    // The grant would have closed di's feed, which still has the change that she missed.
    set_disk_fault(:ok)
    expect deal.di.insert(0, "!") == "done"
    expect deal.di.news() == ["change", "change", "done"]
  })
}

test "a revoke on a disk that takes no more at all is refused, and leaves the label as it was" {
  with_deal((edit deal) => {
    set_disk_fault(:full)
    expect deal.ann.revoke("bob", "price") == "unavailable"
    expect deal.bob.news().is_empty()

    set_disk_fault(:ok)
    expect deal.bob.insert(7, "$") == "done"
  })
}
