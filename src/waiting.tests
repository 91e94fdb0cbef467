// Edits that are sent before the answer to the last one.
import server/scenarios
import ./helpers { Client, request, sign_in, with_server }

with scenarios

// Ann writes a text, and hides a range of it as a price.
fn ann_with_passage(text: Str, from: Int, to: Int) -> Client {
  var ann = sign_in("ann")
  expect ann.insert(0, text) == "done"
  expect ann.hide(from, to, "price") == "done"
  ann
}

test "a price that's sent right behind a refused hide reaches nobody" {
  with_server(() => {
    var ann = ann_with_passage("Offer cash today.", 6, 10)
    var bob = sign_in("bob"), di = sign_in("di")
    expect bob.release(6, 12) == "done"

    answers = ann.send_together([
      request(ann.revision, :hide(6, 6, "price")),
      request(ann.revision + 1, :insert(7, "4bn")),
    ])
    expect di.look() == "Offer cash today."
    expect answers == ["conflict", "stale"]
  })
}

test "a price that's sent right behind a late hide is refused, and can then be typed again" {
  with_server(() => {
    var ann = sign_in("ann")
    expect ann.insert(0, "Offer .") == "done"
    var di = sign_in("di")
    expect di.insert(0, "Our final ") == "done"

    answers = ann.send_together([
      request(ann.revision, :hide(6, 6, "price")),
      request(ann.revision + 1, :insert(7, "$")),
      request(ann.revision + 2, :insert(8, "4bn")),
    ])
    expect di.look() == "Our final Offer █."
    expect answers == ["done", "stale", "stale"]

    before = copy di.received
    expect ann.insert(17, "$4bn") == "done"
    expect ann.look() == "Our final Offer ⟦$4bn⟧."
    _ = di.look()
    expect di.received == before
  })
}

test "a price that's sent right behind a deletion that had nothing left to do reaches nobody" {
  with_server(() => {
    var ann = ann_with_passage("Our offer  in cash today.", 10, 10), di = sign_in("di")
    expect di.delete(0, 4) == "done"

    answers = ann.send_together([
      request(ann.revision, :delete(0, 1)),
      request(ann.revision + 1, :insert(10, "4bn")),
    ])
    expect di.look() == "offer █ in cash today."
    expect answers == ["done", "stale"]
  })
}

test "an edit that didn't wait is refused even when nobody else is editing" {
  with_server(() => {
    var ann = sign_in("ann")
    expect ann.insert(0, "Offer .") == "done"
    behind_hiding = ann.send_together([
      request(ann.revision, :hide(6, 6, "price")),
      request(ann.revision + 1, :insert(7, "4bn")),
    ])
    expect behind_hiding == ["done", "stale"]
    expect ann.look() == "Offer ⟦⟧."

    changes = ann.received.count(`"type":"change"`)
    behind_nothing = ann.send_together([
      request(ann.revision, :insert(0, "")),
      request(ann.revision, :insert(0, "x")),
    ])
    expect behind_nothing == ["done", "stale"]
    expect ann.received.count(`"type":"change"`) == changes
  })
}
