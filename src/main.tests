// These tests run the real main on a simulated network, disk and clock.
import tasks
import server/scenarios { checkpoint, power_loss, send_sigterm, start, write_bytes }
import ./helpers {
  ann_hides, ann_writes, failed_start, hello, led_by_ann, people, request, screen_of, Setup,
  sign_in, with_server,
}
import ./numbering { FreshNumber }

with scenarios

// Draws 100, 200 and so on.
shared type InHundreds { last: Int = 0 }

InHundreds is FreshNumber {
  fn draw(edit self) -> Int {
    @last += 100
    @last
  }
}

test "what one person types is saved, and the next one sees it" with FreshNumber = InHundreds {} {
  with_server(() => {
    var ann = sign_in("ann")
    expect ann.insert(0, "€ offer") == "done"
    expect ann.insert(1, "4bn") == "done"
    expect ann.insert(11, "!") == "out_of_range"
    expect ann.received.lines() == [
      `{"type":"welcome","name":"ann","clearance":["price","names"]}`,
      `{"type":"view","revision":100,"text":"","labels":[]}`,
      `{"type":"change","revision":101,"splices":[{"at":0,"delete":0,"text":"€ offer","labels":[]}]}`,
      `{"type":"done","revision":200}`,
      `{"type":"change","revision":201,"splices":[{"at":1,"delete":0,"text":"4bn","labels":[]}]}`,
      `{"type":"done","revision":300}`,
      `{"type":"refused","revision":400,"reason":"out_of_range"}`,
    ]

    power_loss()
    start([])
    var bob = sign_in("bob")
    expect bob.look() == "€4bn offer"
    expect bob.revision == 500
  })
}

test "an edit reaches every open screen" {
  with_server(() => {
    var ann = sign_in("ann"), laptop = sign_in("ann", "laptop"), di = sign_in("di")
    expect ann.insert(0, "Offer\n") == "done"
    expect di.look() == "Offer\n"
    expect di.insert(6, "🙂") == "done"
    expect ann.look() == "Offer\n🙂"
    expect laptop.look() == "Offer\n🙂"
  })
}

test "hiding reaches open screens as an ordinary change" {
  with_server(() => {
    var ann = sign_in("ann"), bob = sign_in("bob"), di = sign_in("di")
    expect ann.insert(0, "Offer 4bn for Acme.") == "done"
    expect ann.hide(14, 18, "names") == "done"
    expect ann.hide(6, 9, "price") == "done"

    expect ann.look() == "Offer ⟦4bn⟧ for ⟦Acme⟧."
    expect bob.look() == "Offer ⟦4bn⟧ for █."
    expect di.look() == "Offer █ for █."
    expect di.received.ends_with(`"splices":[{"at":6,"delete":3,"text":"█","labels":[]}]}` + "\n")
    expect bob.received.contains(`{"at":6,"delete":0,"text":"⟦","labels":["price"]}`)
    expect sign_in("ann", "laptop").received.contains(`"labels":["price","names"]`)
  })
}

test "releasing reaches open screens as an ordinary change, and keeps inner passages hidden" {
  with_server(() => {
    var ann = sign_in("ann"), bob = sign_in("bob"), di = sign_in("di")
    expect ann.insert(0, "Acme for 4bn") == "done"
    expect ann.hide(9, 12, "price") == "done"
    expect ann.hide(0, 14, "names") == "done"
    expect bob.look() == "█"
    expect bob.release(0, 1) == "not_a_passage"

    expect ann.release(0, 16) == "done"
    expect ann.look() == "Acme for ⟦4bn⟧"
    expect bob.look() == "Acme for ⟦4bn⟧"
    expect di.look() == "Acme for █"
    expect di.received.ends_with(`[{"at":0,"delete":1,"text":"Acme for █","labels":[]}]}` + "\n")
  })
}

test "a passage can be hidden and released around a placeholder, which keeps its own label" {
  with_server(() => {
    var ann = ann_writes("4bn for Acme")
    expect ann.hide(8, 12, "names") == "done"

    var bob = sign_in("bob"), cy = sign_in("cy"), di = sign_in("di")
    expect bob.hide(0, 9, "price") == "done"
    expect bob.look() == "⟦4bn for █⟧"
    expect cy.look() == "█"

    expect bob.release(0, 11) == "done"
    expect cy.look() == "4bn for ⟦Acme⟧"
    expect di.look() == "4bn for █"
  })
}

test "words typed in a passage never reach anyone else, and each edits in their own positions" {
  with_server(() => {
    var bob = sign_in("bob"), di = sign_in("di")
    expect bob.hide(0, 0, "price") == "done"
    expect di.look() == "█"
    before = copy di.received

    for index, letter in ["4", "b", "n"] { expect bob.insert(1 + index, letter) == "done" }
    expect di.look() == "█"
    expect di.received == before

    expect di.insert(1, " in cash") == "done"
    expect bob.look() == "⟦4bn⟧ in cash"
  })
}

test "deleting everything on a screen spares what's hidden from it" {
  with_server(() => {
    var bob = sign_in("bob"), di = sign_in("di")
    expect bob.insert(0, "Offer 4bn today") == "done"
    expect bob.hide(6, 9, "price") == "done"
    expect di.look() == "Offer █ today"
    expect di.delete(2, 1) == "out_of_range"
    expect di.delete(0, 13) == "done"
    expect di.look() == "█"
    expect bob.look() == "⟦4bn⟧"
  })
}

test "a label that someone lacks is refused just like one that doesn't exist" {
  with_server(() => {
    var ann = sign_in("ann"), guesser = sign_in(each("bob", "di"))
    expect ann.insert(0, "Acme") == "done"
    expect guesser.look() == "Acme"
    expect ann.hide(0, 4, "names") == "done"

    // With a label of their own, this would be a conflict.
    label = each("names", "weather")
    expect guesser.hide(0, 2, label) == "not_cleared"

    for (offset, from, to) in [(0, 0, 0), (97, 0, 0), (-2, 0, 0), (0, 1, 0), (0, 0, 9)] {
      guesser.revision += offset
      expect guesser.hide(from, to, label) == "not_cleared"
    }
  })
}

test "people who edit at once, each from their own copy, all get what they meant" {
  with_server(() => {
    var ann = ann_writes("Offer 4 for Acme today")
    expect ann.hide(6, 7, "price") == "done"

    var clients = List.filled_by(4, index => sign_in(["ann", "bob", "di", "di"][index], "{index}"))
    simulate(only: [], () => tasks.each(edit clients, (index, client) => {
      answer = match index {
        0 => client.hide(14, 18, "names")
        1 => client.insert(8, "bn")
        2 => client.delete(0, 12)
        else => client.insert(22, "!")
      }

      expect answer == "done"
    }))

    expect clients[0].look() == "⟦4bn⟧⟦Acme⟧ today!"
    expect clients[1].look() == "⟦4bn⟧█ today!"
    expect clients[2].look() == "██ today!"
    expect clients[3].look() == "██ today!"
  })
}

test "when typing races with a release, one is refused, and the words stay restricted" {
  with_server(() => {
    var ann = sign_in("ann"), di = sign_in("di")
    expect ann.hide(0, 0, "price") == "done"
    var pair = [sign_in("ann", "laptop"), sign_in("bob")]

    simulate(only: [], () => tasks.each(edit pair, (index, client) => {
      _ = if index == 0 { client.release(0, 2) } else { client.insert(1, "4bn") }
    }))

    expect pair.map(client => client.answer()).sorted() == ["conflict", "done"]
    expect di.look() == if pair[0].answer() == "done" { "" } else { "█" }
    expect not di.received.contains("4bn")
  })
}

test "an edit is refused if it didn't wait for the last answer, or names a revision to come" {
  with_server(() => {
    var ann = sign_in("ann")
    first = ann.revision
    expect ann.insert(0, "a") == "done"
    ann.revision = [first, first + 1, ann.revision - 1, ann.revision + 1][each(0..4)]
    expect ann.insert(0, "b") == "stale"
    expect ann.look() == "a"
  })
}

test "a price can be hidden in a view that someone else has filled" {
  with_server(() => {
    var di = sign_in("di")
    filler = "x".repeat(999_997)
    expect di.insert(0, "4bn{filler}") == "done"

    var ann = sign_in("ann")
    expect ann.hide(0, 3, "price") == "done"
    expect ann.screen.size == 1_000_002
    expect di.look() == "█{filler}"

    expect ann.hide(5, 6, "names") == "done"
    expect ann.hide(0, 0, "price") == "done"
    expect ann.insert(1, "$") == "too_large"
  })
}

test "positions count code points, so an accent is one and so is an emoji" {
  with_server(led_by_ann, () => {
    var ann = ann_hides("Cafe\u{301} 😀 4bn", 8, 11, "price"), di = sign_in("di")
    expect di.look() == "Cafe\u{301} 😀 █"
    expect di.delete(4, 5) == "done"
    expect ann.look() == "Cafe 😀 ⟦4bn⟧"
  })
}

test "nobody can type a mark or a placeholder" {
  with_server(() => {
    var ann = sign_in("ann")
    for text in ["a⟦", "⟧", "█b"] { expect ann.insert(0, text) == "reserved_character" }
    expect ann.look() == ""
  })
}

test "a client that stops reading holds nobody up, and then gets a whole view" {
  with_server(() => {
    var ann = sign_in("ann"), di = sign_in("di")
    for letter in ["a", "b"] {
      expect ann.insert(0, letter.repeat(700_000)) == "done"
      expect ann.delete(1, 700_000) == "done"
    }

    expect ann.look() == "ba"
    expect di.look() == ann.look()
    expect di.received.count(`"type":"view"`) == 2
  })
}

test "a client that doesn't sign in is told why, and nothing else" {
  with_server(() => {
    for (line, reason) in [
      (hello("eve"), "bad_token"),
      (`{"type":"insert","at":0,"text":"x"}`, "bad_request"),
      ("x".repeat(2_000), "too_long"),
    ] {
      reply = write_bytes(reason, "{line}\n{hello("ann")}\n", 1s)
      expect reply.bytes() == `{"type":"goodbye","reason":"` + reason + "\"}\n"
      expect reply.is_closed()
    }
  })
}

test "a position past the view is refused, but a line that isn't a request closes the connection" {
  with_server(led_by_ann, () => {
    var ann = ann_hides("Offer 4bn.", 6, 9, "price"), bob = sign_in("bob")
    expect ann.insert(4_294_967_295, "x") == "out_of_range"

    again = sign_in("ann", "again")
    revision = `"revision":` + "{again.revision}\}"
    line = each(
      request(again.revision, :insert(4_294_967_296, "x")),
      request(again.revision, :insert(-1, "x")),
      `{"type":"insert","at":0.5,"text":"x",` + revision,
      `{"type":"revoke","name":"bob","label":"price",` + revision,
      `{"type":"insiders","label":"price",` + revision,
      hello("ann"),
    )

    reply = write_bytes("again", "{line}\n", 1s)
    expect reply.bytes() == `{"type":"goodbye","reason":"bad_request"}` + "\n"
    expect reply.is_closed()
    expect bob.look() == "Offer ⟦4bn⟧." and screen_of("bob") == "Offer ⟦4bn⟧."
  })
}

test "the server doesn't start if someone with a token has no clearance" {
  with_server(() => {
    result = failed_start(Setup {
      ..Setup {}.without(["di"]),
      tokens: people,
      folder: "other",
      port: 8091,
    })

    expect result.exit_code == 2
    expect result.stderr.contains("doesn't list di, who has a token")
  })
}

test "a shutdown doesn't wait for an idle client" {
  with_server(() => {
    _ = sign_in("ann")
    since = checkpoint()
    send_sigterm()
    expect since.exit_codes() == [0]
    expect checkpoint().at - since.at < 1000
  })
}
