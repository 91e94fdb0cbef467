// Edits that are sent before the answer to the last one (rule 7).
import tasks
import server/scenarios
import ./helpers { ann_hides, ann_writes, Ask, Client, people, request, sign_in, with_server }

with scenarios

test "a price that's sent right behind a refused hide reaches nobody" {
  with_server(() => {
    var ann = ann_hides("Offer cash today.", 6, 10, "price")
    var bob = sign_in("bob"), di = sign_in("di")
    expect bob.release(6, 12) == "done"

    answers = ann.send_together([
      request(ann.revision, :hide(6, 6, "price")),
      request(ann.revision + 1, :insert(7, "4bn")),
    ])
    expect di.look() == "Offer cash today."
    expect answers == ["conflict", "stale"]
  })
}

test "a price that's sent right behind a late hide is refused, and can then be typed again" {
  with_server(() => {
    var ann = ann_writes("Offer .")
    var di = sign_in("di")
    expect di.insert(0, "Our final ") == "done"

    answers = ann.send_together([
      request(ann.revision, :hide(6, 6, "price")),
      request(ann.revision + 1, :insert(7, "$")),
      request(ann.revision + 2, :insert(8, "4bn")),
    ])
    expect di.look() == "Our final Offer █."
    expect answers == ["done", "stale", "stale"]

    before = copy di.received
    expect ann.insert(17, "$4bn") == "done"
    expect ann.look() == "Our final Offer ⟦$4bn⟧."
    _ = di.look()
    expect di.received == before
  })
}

test "a price that's sent right behind a deletion that had nothing left to do reaches nobody" {
  with_server(() => {
    var ann = ann_hides("Our offer  in cash today.", 10, 10, "price"), di = sign_in("di")
    expect di.delete(0, 4) == "done"

    answers = ann.send_together([
      request(ann.revision, :delete(0, 1)),
      request(ann.revision + 1, :insert(10, "4bn")),
    ])
    expect di.look() == "offer █ in cash today."
    expect answers == ["done", "stale"]
  })
}

test "an edit that didn't wait is refused even when nobody else is editing" {
  with_server(() => {
    var ann = ann_writes("Offer .")
    behind_hiding = ann.send_together([
      request(ann.revision, :hide(6, 6, "price")),
      request(ann.revision + 1, :insert(7, "4bn")),
    ])
    expect behind_hiding == ["done", "stale"]
    expect ann.look() == "Offer ⟦⟧."

    changes = ann.received.count(`"type":"change"`)
    behind_nothing = ann.send_together([
      request(ann.revision, :insert(0, "")),
      request(ann.revision, :insert(0, "x")),
    ])
    expect behind_nothing == ["done", "stale"]
    expect ann.received.count(`"type":"change"`) == changes
  })
}

test "a client that waits may name its last answer, or a change since" {
  with_server(() => {
    var ann = ann_hides("Offer .", 6, 6, "price"), di = sign_in("di")
    answered = ann.revision
    expect di.insert(0, "Our ") == "done"
    expect ann.look() == "Our Offer ⟦⟧."
    expect ann.revision == answered + 1

    (offset, at) = each((0, 7), (1, 11))
    expect ann.send(request(answered + offset, :insert(at, "4bn"))) == "done"
    change = ann.received.lines().last_items(2)[0]
    expect change.starts_with(`{"type":"change","revision":` + "{answered + 2},")
    expect (ann.revision - answered).abs() > 3
    expect ann.look() == "Our Offer ⟦4bn⟧."
  })
}

// These give every answer that a small edit can have.
type Place = Int where 0 <= it <= 8

table Words | text: Str {
  nothing   | ""
  price     | "4bn"
  reserved  | "█"
}

type LabelName = price | names | nobodys

type Move =
  | insert(Place, Words)
  | delete(Place, Place)
  | hide(Place, Place, LabelName)
  | release(Place, Place)
  | release_passage
  | grant(LabelName)

fn Move.ask(self) -> Ask {
  match self {
    :insert(at, words) => :insert(at, words.text)
    :delete(from, to) => :delete(from, to)
    :hide(from, to, label) => :hide(from, to, label.name)
    :release(from, to) => :release(from, to)
    :release_passage => :release(1, 5)
    :grant(label) => :grant("di", label.name)
  }
}

// A move that names the revision this far from the last one that its writer saw.
type Offset = Int where -2 <= it <= 4
type Guess { offset: Offset, move: Move }

test "no edit gets in behind another, whatever the first one's answer and whatever others have done" (
  missed: [Move?; 3],
  first: Move,
  behind: [Guess; 3],
) {
  with_server(() => {
    var ann = ann_hides("abcd", 1, 3, "price"), others = [sign_in("bob"), sign_in("di")]
    for index, move in missed.filter_map(each => each) {
      edit other = others[index % 2]
      _ = other.send(request(other.revision, move.ask()))
    }

    answers = ann.send_together(
      [request(ann.revision, first.ask())]
        + behind.map(guess => request(ann.revision + guess.offset, guess.move.ask()))
    )
    expect answers.size == 1 + behind.size and answers[0] != "stale"
    for index, guess in behind {
      lacks_label = guess.move is :hide(_, _, :nobodys) | :grant(:nobodys)
      expect answers[1 + index] == if lacks_label { "not_cleared" } else { "stale" }
    }

    // Ann can see the whole report, and it hasn't changed since her first answer.
    expect ann.received.lines().last_items(behind.size).all(line => line.contains(`"refused"`))
    expect sign_in("ann", "again").screen == ann.screen
  })
}

test "when everyone edits at once without waiting, just the first edit of each gets in" {
  with_server(() => {
    var clients = people.map(name => sign_in(name))
    simulate(only: [], () => tasks.each(edit clients, (_, client) => {
      behind = List.filled_by(5, offset => request(client.revision + offset, :insert(0, "4bn")))
      answers = client.send_together([request(client.revision, :insert(0, "a"))] + behind)
      expect answers == ["done", "stale", "stale", "stale", "stale", "stale"]
    }))

    for edit client in clients { expect client.look() == "aaaaa" }
  })
}
