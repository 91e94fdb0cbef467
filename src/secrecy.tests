// Rule 1 for the whole server: what's done inside a hidden passage makes no difference to a single
// byte that anyone else is sent.
import server/scenarios { start }
import ./helpers { arguments, Client, sign_in, with_server }

with scenarios

type Kind = insert | delete | hide | release
type Small = Int where 0 <= it <= 7

// A move by bob or cy, who may first read what has arrived. Before it, ann makes a move of her own.
type Turn { is_bob: Bool, looks: Bool, move: Move, secret_move: Move }
type Move { kind: Kind, from: Small, size: Small }

fn Client.make(edit self, move: Move, from: Int, to: Int) {
  _ = match move.kind {
    :insert => @insert(from, "x".repeat(move.size))
    :delete => @delete(from, to)
    :hide => @hide(from, to, "price")
    :release => @release(from, to)
  }
}

// Ann works only between the brackets, which are in a passage that bob and cy can't see.
fn Client.make_secretly(edit self, move: Move) {
  _ = @look()
  first = (@screen.find('[') else panic("the passage has lost its text")) + 1
  last = @screen.find(']') else panic("the passage has lost its text")
  from = min(first + move.from, last)
  @make(move, from, min(from + move.size, last))
}

// Returns all that bob and cy are sent, on a new server.
fn transcripts(folder: Str, turns: [Turn], is_ann_busy: Bool) -> List<Text> {
  start(arguments(folder))
  var ann = sign_in("ann", "ann {folder}")
  expect ann.insert(0, "ab[]cd") == "done"
  expect ann.hide(2, 4, "names") == "done"
  if is_ann_busy { expect ann.insert(4, "Acme") == "done" }

  var others = ["bob", "cy"].map(name => sign_in(name, "{name} {folder}"))
  for turn in turns {
    if is_ann_busy { ann.make_secretly(turn.secret_move) }
    edit client = others[if turn.is_bob { 0 } else { 1 }]
    if turn.looks { _ = client.look() }
    client.make(turn.move, turn.move.from, turn.move.from + turn.move.size)
  }

  for edit client in others { _ = client.look() }
  for name in ["bob", "cy"] { others.push(sign_in(name, "{name} later {folder}")) }
  others.map(client => client.received)
}

test "others are sent the same bytes whether or not a hidden passage is being edited" (
  turns: [Turn; 6],
) {
  with_server(() => {
    expect transcripts("quiet", turns, false) == transcripts("busy", turns, true)
  })
}
