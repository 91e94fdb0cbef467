// A steward's preview of someone's copy.
import tasks
import server/scenarios { set_disk_fault, write_bytes }
import ./helpers { Ask, Preview, preview_request, request, with_deal }

with scenarios

const redacted: Preview = Preview { clearance: [], text: "Offer █ for █.", labels: [] }

test "a steward is sent someone's copy and then done, and nobody else is told" {
  with_deal((edit deal) => {
    expect deal.ann.send(`{"type":"preview","name":"bob"}`) == "done"
    expect deal.ann.news() == ["preview", "done"]
    expect deal.ann.received.lines().last_items(2)[0]
      == `{"type":"preview","name":"bob","clearance":["price"],`
        + `"text":"Offer ⟦4bn⟧ for █.","labels":["price"]}`

    expect deal.ann.copy_of("cy").text == "Offer █ for ⟦Acme⟧."
    expect deal.ann.copy_of("di") == redacted
    expect (deal.bob.news() + deal.cy.news() + deal.di.news()).is_empty()
  })
}

test "a steward may name themselves, or someone with no token" {
  with_deal((edit deal) => {
    text = "Offer ⟦4bn⟧ for ⟦Acme⟧."
    labels: List<Text> = ["price", "names"]
    expect deal.ann.copy_of("ann")
      == Preview { clearance: ["price", "names", "bank"], text, labels }
    expect deal.ann.copy_of("ed") == Preview { clearance: ["price", "names"], text, labels }
    expect deal.cy.copy_of("di") == redacted
  })
}

test "a passage inside another takes both labels in a preview too" {
  with_deal((edit deal) => {
    expect deal.ann.hide(0, 23, "names") == "done"
    expect deal.ann.copy_of("bob") == Preview { clearance: ["price"], text: "█", labels: [] }
    expect deal.ann.copy_of("cy")
      == Preview { clearance: ["names"], text: "⟦Offer █ for ⟦Acme⟧.⟧", labels: ["names", "names"] }
  })
}

test "a preview takes in every edit, grant and revoke before it, and adds no row to a list" {
  with_deal((edit deal) => {
    expect deal.ann.grant("di", "price") == "done"
    expect deal.bob.insert(7, "$") == "done"
    expect deal.ann.copy_of("di").text == "Offer ⟦$4bn⟧ for █."
    expect deal.ann.revoke("di", "price") == "done"
    expect deal.ann.copy_of("di") == redacted
    expect deal.ann.insiders("price") == "done"
    expect deal.ann.periods() == "ann file.., bob file.., ed file.., di ann..ann"
  })
}

test "edits after a preview use the steward's own positions, and have to wait for its answer" {
  with_deal((edit deal) => {
    expect deal.ann.preview("di") == "done"
    expect deal.ann.insert(21, " Ltd") == "done"
    expect deal.ann.look() == "Offer ⟦4bn⟧ for ⟦Acme Ltd⟧."

    behind = request(deal.ann.revision, :insert(0, "x"))
    expect deal.ann.send_together([preview_request("di"), behind]) == ["done", "stale"]
    expect deal.ann.news() == ["preview", "done", "change", "done", "preview", "done", "refused"]
  })
}

test "a preview gets the first refusal that applies, and nothing else" {
  with_deal((edit deal) => {
    for name in ["di", "bob", "zed"] { expect deal.bob.preview(name) == "not_allowed" }
    for name in ["zed", "", "Di", "di\0", "d".repeat(100_000)] {
      expect deal.ann.preview(name) == "no_such_person"
    }

    expect (deal.ann.news() + deal.bob.news()).all(kind => kind == "refused")
  })
}

test "a preview with a revision, or with no name, isn't a request" {
  with_deal((edit deal) => {
    fields = each("", `,"name":null`, `,"name":"di","revision":` + "{deal.ann.revision}")
    reply = write_bytes("ann", `{"type":"preview"` + fields + "}\n", 1s)
    expect reply.bytes() == `{"type":"goodbye","reason":"bad_request"}` + "\n"
    expect reply.is_closed()
  })
}

test "a long preview is sent whole" {
  with_deal((edit deal) => {
    letters = "x".repeat(999_000)
    expect deal.ann.insert(0, letters) == "done"
    expect deal.ann.copy_of("di").text == letters + "Offer █ for █."
  })
}

test "a preview shows neither the words nor the name of a label that the steward lacks" {
  with_deal((edit deal) => {
    expect deal.cy.copy_of("bob") == redacted
    expect deal.cy.copy_of(each("ann", "ed"))
      == Preview { clearance: ["names"], text: "Offer █ for ⟦Acme⟧.", labels: ["names"] }

    // It goes by the labels that the steward has now, even if those are none.
    expect deal.ann.revoke("cy", "names") == "done"
    expect deal.cy.copy_of("ann") == redacted
    expect deal.ann.grant("cy", "price") == "done"
    expect deal.cy.copy_of("bob").text == "Offer ⟦4bn⟧ for █."
  })
}

// ## Races and failures

test "a preview isn't kept up to date, and needs no room on the disk" {
  with_deal((edit deal) => {
    set_disk_fault(:full)
    expect deal.ann.insert(0, "lost") == "unavailable"
    expect deal.ann.copy_of("di") == redacted

    set_disk_fault(:ok)
    expect deal.di.insert(0, "Our ") == "done"
    expect deal.ann.news() == ["refused", "preview", "done", "change"]
  })
}

test "a preview shows no edit or grant until it's on disk" {
  with_deal((edit deal) => {
    set_disk_fault(:slow(3s))
    line = request(deal.cy.revision, each(Ask.release(12, 18), Ask.grant("di", "names")))
    _ = write_bytes("cy", line + "\n", 500ms)
    expect deal.ann.copy_of("di") == redacted
    expect deal.cy.news().has("done")
    expect deal.ann.copy_of("di").text.contains("Acme")
  })
}

test "a preview that waits behind a slow steward's changes goes by the labels that are left" {
  with_deal((edit deal) => {
    expect deal.ann.insert(0, "x".repeat(300_000)) == "done"  // This stalls cy's session.
    expect deal.ann.delete(0, 300_000) == "done"
    expect deal.ann.revoke(each("cy", "ed"), "names") == "done"
    expect deal.cy.copy_of("ed") == redacted
  })
}

test "whatever the order, a preview has nothing that was typed after either person's revoke" {
  with_deal((edit deal) => {
    revoked = each("cy", "ed")
    var clients = [deal.ann, deal.cy]
    simulate(only: [], () => tasks.each(edit clients, (index, client) => {
      if index == 0 {
        expect client.revoke(revoked, "names") == "done"
        expect client.insert(21, " Ltd") == "done"
        return
      }

      before = Preview { clearance: ["names"], text: "Offer █ for ⟦Acme⟧.", labels: ["names"] }
      for _ in 0..3 { expect [before, redacted].has(client.copy_of("ed")) }
    }))

    expect clients[1].copy_of("ed") == redacted
  })
}
