// Granting and revoking labels while people work.
import tasks
import server/scenarios
import ./helpers {
  deal_setup, failed_start, request, restart, revocation, Setup, sign_in, with_deal,
}

with scenarios

test "a grant reaches each of that person's open screens, and nobody else's" {
  with_deal((edit deal) => {
    var screens = [sign_in("di", "phone"), sign_in("di", "laptop")]
    expect deal.ann.grant("di", "price") == "done"
    for edit di in screens {
      last = di.revision
      expect di.news() == ["welcome", "view", "welcome", "view"]
      expect di.clearance == ["price"] and di.revision == last + 1
      expect di.look() == "Offer ⟦4bn⟧ for █."
    }

    expect deal.ann.news() == ["done"]
    expect deal.bob.news().is_empty()
    expect deal.ann.grant("di", "price") == "done"
    expect screens[0].news().is_empty()

    expect screens[0].insert(7, "$") == "done"
    expect deal.ann.look() == "Offer ⟦$4bn⟧ for ⟦Acme⟧."
    expect deal.cy.news().is_empty()
  })
}

test "someone whose label is revoked can't read or release what's behind it, or see its history" {
  with_deal((edit deal) => {
    expect deal.ann.revoke("bob", "price") == "done"
    expect deal.ann.insert(10, " cash") == "done"
    expect deal.bob.release(6, 11) == "stale"
    expect deal.bob.news() == ["welcome", "view", "refused"]
    expect deal.bob.clearance.is_empty()
    expect deal.bob.look() == "Offer █ for █."
    expect deal.bob.hide(0, 5, "price") == "not_cleared"
    expect deal.di.look() == "Offer █ for █."

    expect deal.ann.delete(10, 15) == "done"
    expect deal.ann.grant("bob", "price") == "done"
    expect deal.bob.look() == "Offer ⟦4bn⟧ for █."
    expect not deal.bob.received.contains("cash")
  })
}

test "a mix of labels that nobody had works like any other" {
  with_deal((edit deal) => {
    expect deal.ann.grant("ed", "bank") == "done"  // Now nobody has just `price` and `names`.
    expect deal.ann.hide(0, 23, "names") == "done"
    _ = deal.di.news()
    expect deal.ann.grant("di", "price") == "done"
    expect deal.di.news() == ["welcome", "view"]
    expect deal.di.look() == "█"

    expect deal.cy.grant("di", "names") == "done"
    expect deal.di.look() == "⟦Offer ⟦4bn⟧ for ⟦Acme⟧.⟧"
    expect deal.di.labels == ["names", "price", "names"]

    _ = [deal.bob.news(), deal.cy.news(), deal.di.news()]
    expect deal.ann.insert(8, "$") == "done"
    expect deal.di.news() == ["change"]
    expect deal.di.look() == "⟦Offer ⟦$4bn⟧ for ⟦Acme⟧.⟧"
    expect deal.bob.news().is_empty() and deal.cy.news().is_empty()
  })
}

test "a steward's request gets the first refusal that applies" {
  with_deal((edit deal) => {
    for name in ["bob", "cy", "di", "zed"] {
      for label in ["price", "nonesuch"] {
        expect deal.cy.grant(name, label) == "not_cleared"
        deal.cy.revision += 1
        expect deal.cy.grant(name, label) == "not_cleared"
        expect deal.cy.revoke(name, label) == "not_cleared"
        expect deal.cy.insiders(label) == "not_cleared"
      }

      deal.bob.revision += 1
      expect deal.bob.grant(name, "price") == "stale"
      expect deal.bob.grant(name, "price") == "not_allowed"
      expect deal.bob.revoke(name, "price") == "not_allowed"
    }

    expect deal.bob.insiders("price") == "not_allowed"
    expect (deal.bob.news() + deal.cy.news()).all(kind => kind == "refused")

    for name in ["zed", "", "Di", "di\0", "d".repeat(100_000)] {
      expect deal.ann.grant(name, "price") == "no_such_person"
      expect deal.ann.revoke(name, "price") == "no_such_person"
    }

    expect deal.ann.revoke("ann", "price") == "not_allowed"
    expect deal.ann.grant("ann", "price") == "done"
    expect deal.ann.revoke("di", "price") == "done"
    expect deal.di.news().is_empty()
    expect deal.ann.insiders("price") == "done"
    expect deal.ann.periods() == "ann file.., bob file.., ed file.."
  })
}

test "when two stewards revoke each other at once, just one loses the label" {
  with_deal((edit deal) => {
    var pair = [deal.ann, deal.cy]
    simulate(only: [], () => tasks.each(edit pair, (index, client) => {
      _ = client.revoke(if index == 0 { "cy" } else { "ann" }, "names")
    }))

    expect pair.map(client => client.answer()).sorted() == ["done", "not_cleared"]
    for client in pair {
      expect client.clearance.has("names") == (client.answer() == "done")
    }
  })
}

test "a grant has to wait for the last answer, and a revoke doesn't" {
  with_deal((edit deal) => {
    behind_deleting = deal.ann.send_together([
      request(deal.ann.revision, :delete(7, 10)),
      request(deal.ann.revision + 1, :grant("di", "price")),
    ])
    expect behind_deleting == ["done", "stale"]
    expect deal.di.news().is_empty()

    around_typing = deal.ann.send_together([
      revocation("bob", "price"),
      request(deal.ann.revision, :insert(7, "5bn")),
      revocation("cy", "names"),
    ])
    expect around_typing == ["done", "stale", "done"]
    expect deal.bob.look() == "Offer █ for █."
    expect deal.cy.look() == "Offer █ for █."
  })
}

test "a steward manages a label from when they're granted it" {
  with_deal((edit deal) => {
    expect deal.ann.grant("cy", "price") == "done"
    expect deal.cy.grant("di", each("price", "names")) == "stale"
    expect deal.cy.grant("di", "price") == "done"
    expect deal.cy.revoke("ann", "price") == "done"
    expect deal.ann.revoke("di", "price") == "not_cleared"
    expect deal.di.look() == "Offer ⟦4bn⟧ for █."
  })
}

test "there are no stewards unless they're named, and each has to be in the file" {
  with_deal((edit _deal) => {
    restart(Setup { ..deal_setup, stewards: none })
    var ann = sign_in("ann", "again")
    expect ann.grant("di", "price") == "not_allowed"

    result = failed_start(Setup { stewards: each("ann,zed", "ann,"), folder: "other" })
    expect result.exit_code == 2
    expect result.stderr.contains("who isn't in the clearances file")
  })
}
