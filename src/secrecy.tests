// Rule 1 for the whole server. A scene is played in two worlds, which differ only in what's behind
// ann's own label, in how that was written, in what the label is called and in who else has it. Bob
// and di have to be sent the same bytes, though they're stewards. That's rule 11 too.
import json
import server/scenarios { close, power_loss, start }
import ./helpers { AtZero, Client, restart, Setup, sign_in, with_server }
import ./numbering { FreshNumber }

with scenarios
with FreshNumber = AtZero {}

type Kind = insert | delete | hide | release
type Small = Int where 0 <= it <= 9
type Move { kind: Kind, from: Small, size: Small }
type Outsider = bob | di

// One that bob has, one that ann has in the quiet world, and one that she has in the busy world.
type Guess = price | names | acme

type Event =
  | move(Outsider, Move, Guess)  // from their screen as it is, which may be behind
  | look_and_move(Outsider, Move)
  | guess_revision(Outsider, Small, Move, Guess)
  | open_move(Move)  // by ann, in or across the text that bob can see
  | declassify(Small)  // Ann rewrites one of her passages, and releases it.
  | draft([Move; 3])  // Ann writes in the open while the others are away, and then hides it.
  | reclear(Outsider, Bool)  // Ann grants or revokes their label for prices.
  | manage(Outsider, Guess, Bool)  // They grant or revoke the guest's label, and ask for its list.
  | preview(Outsider)  // They ask for everyone's copy.
  | sign_in_again(Outsider)
  | restart

// In the busy world, ann makes a move inside one of her passages before each event, grants or
// revokes her own label for the guest, and previews bob's copy.
type Turn { passage: Small, secret_move: Move, event: Event }

type World { name: Text, label: Text, is_busy: Bool, ann: Client, others: List<Client> }

fn World.new(name: Str, is_busy: Bool) -> World {
  label = if is_busy { "acme" } else { "names" }
  restart(
    Setup { stewards: "ann,bob,di", folder: name }.without(["cy", "ed"])
      .giving("ann", ["price", label])
      .giving("guest", [])
  )
  var ann = sign_in("ann", "ann {name}")
  expect ann.insert(0, "abcdef") == "done"
  expect ann.hide(4, 5, label) == "done"
  expect ann.hide(3, 7, "price") == "done"
  expect ann.hide(1, 2, label) == "done"
  if is_busy { expect ann.insert(2, "Acme".repeat(300)) == "done" }  // It fills more than a block.

  others = Outsider.all.map(who => sign_in(who.name, "{who.name} {name}"))
  World { name, label, is_busy, ann, others }
}

fn Client.make(edit self, move: Move, from: Int, to: Int, label: Str) {
  _ = match move.kind {
    :insert => @insert(from, "x".repeat(move.size))
    :delete => @delete(from, to)
    :hide => @hide(from, to, label)
    :release => @release(from, if @screen.get(from) == '⟦' { @passage_end(from) } else { to })
  }
}

fn Client.set_label(edit self, name: Str, label: Str, has: Bool) -> Text {
  if has { @grant(name, label) } else { @revoke(name, label) }
}

fn Client.passage_end(self, from: Int) -> Int {
  var depth = 1, end = from + 1
  while depth > 0 {
    if @screen[end] == '⟦' { depth += 1 }
    if @screen[end] == '⟧' { depth -= 1 }
    end += 1
  }

  end
}

fn Client.reconnect(edit self, name: Str) {
  close(@connection)
  @come_back(name)
}

// The transcript carries on, and so includes the new view.
fn Client.come_back(edit self, name: Str) {
  earlier = copy @received
  self = sign_in(name, @connection)
  @received = earlier + @received
}

fn World.is_secret_at(self, position: Int) -> Bool {
  @ann.screen.get(position) == '⟦' and @ann.labels[@ann.marks_before(position)] == @label
}

// Where each position of bob's view is in ann's.
fn World.open_positions(self) -> List<Int> {
  var positions: List<Int> = [0], at = 0
  while at < @ann.screen.size {
    at = if @is_secret_at(at) { @ann.passage_end(at) } else { at + 1 }
    positions.push(at)
  }

  positions
}

// Where one of bob's placeholders begins in ann's view.
fn World.secret_passage(self, choice: Small) -> Int? {
  starts = @open_positions().filter(at => @is_secret_at(at))
  if starts.is_empty() { none } else { starts[choice % starts.size] }
}

fn World.move_secretly(edit self, choice: Small, move: Move) {
  mark = @secret_passage(choice) else return
  @move_within(mark + 1, @ann.passage_end(mark) - 1, move)
}

fn World.move_within(edit self, first: Int, last: Int, move: Move) {
  from = min(first + move.from, last)
  @ann.make(move, from, min(from + move.size, last), if move.size < 5 { "price" } else { @label })
}

fn World.move_openly(edit self, move: Move) {
  positions = @open_positions()
  from = positions[min(move.from, positions.size - 1)]
  to = positions[min(move.from + move.size, positions.size - 1)]
  match move.kind {
    // Releasing a secret would rightly show the difference between the worlds.
    :release if @is_secret_at(from) => {}
    else => @ann.make(move, from, to, if move.size % 2 == 0 { "price" } else { @label })
  }
}

// Whatever the passage held, it has the same words in both worlds by the time it's released.
fn World.declassify(edit self, choice: Small) {
  mark = @secret_passage(choice) else return
  expect @ann.delete(mark, @ann.passage_end(mark)) == "done"
  while @ann.screen[mark + 1] == '⟦' {
    expect @ann.release(mark + 1, @ann.passage_end(mark + 1)) == "done"
  }

  expect @ann.insert(mark + 1, "ok") == "done"
  expect @ann.release(mark, mark + 4) == "done"
}

// The others come back to one more placeholder, however the text behind it came to be.
fn World.draft(edit self, moves: [Move]) {
  size = @ann.screen.size
  expect @ann.insert(0, "draft.") == "done"
  if @is_busy {
    for move in moves { @move_within(0, @ann.screen.size - size - 1, move) }
  }

  expect @ann.hide(0, @ann.screen.size - size, @label) == "done"
}

fn World.while_others_are_away(edit self, scene: fn(edit World)) {
  @look()
  for client in @others { close(client.connection) }
  scene(edit self)
  for who in Outsider.all { @others[Int(who)].come_back(who.name) }
}

fn World.play(edit self, turn: Turn) {
  _ = @ann.look()
  if @is_busy {
    @move_secretly(turn.passage, turn.secret_move)
    expect @ann.set_label("guest", @label, turn.passage % 2 == 0) == "done"
    expect @ann.preview("bob") == "done"
  }

  match turn.event {
    :move(who, move, guess) =>
      @others[Int(who)].make(move, move.from, move.from + move.size, guess.name)
    :look_and_move(who, move) => {
      _ = @others[Int(who)].look()
      @others[Int(who)].make(move, move.from, move.from + move.size, "price")
    }
    :guess_revision(who, revision, move, guess) => {
      _ = @others[Int(who)].look()
      request = json.object().put("type", "hide").put("revision", revision * revision)
      fields = request.put("from", move.from).put("to", move.size).put("label", guess.name)
      _ = @others[Int(who)].send(fields.finish())
    }
    :open_move(move) => @move_openly(move)
    :declassify(choice) => @declassify(choice)
    :draft(moves) => @while_others_are_away((edit alone) => alone.draft(moves))
    :reclear(who, has) => expect @ann.set_label(who.name, "price", has) == "done"
    :manage(who, guess, has) => {
      _ = @others[Int(who)].set_label("guest", guess.name, has)
      _ = @others[Int(who)].insiders(guess.name)
    }
    :preview(who) => for name in ["ann", "bob", "di", "guest"] {
      expect @others[Int(who)].preview(name) == "done"
    }
    :sign_in_again(who) => @others[Int(who)].reconnect(who.name)
    :restart => {
      @look()
      power_loss()
      start([])
      @ann.reconnect("ann")
      for who in Outsider.all { @others[Int(who)].reconnect(who.name) }
    }
  }
}

fn World.look(edit self) {
  for edit client in @others { _ = client.look() }
}

// Returns all that bob and di have been sent, ending with a new view. Their open screens have to
// match it, labels and all.
fn World.transcripts(edit self) -> List<Text> {
  @look()
  for who in Outsider.all {
    edit client = @others[Int(who)]
    shown = (copy client.screen, copy client.labels)
    client.reconnect(who.name)
    expect shown == (client.screen, client.labels)
  }

  @others.map(client => without_times(client.received))
}

// The worlds are played one after the other, so the times in their lists differ.
fn without_times(transcript: Str) -> Text {
  transcript.split('"').filter(part => not (part.size == 20 and part.ends_with("Z"))).join("\"")
}

fn expect_same_bytes(scene: fn(edit World)) {
  with_server(() => {
    var quiet = World("quiet", false)
    scene(edit quiet)
    expected = quiet.transcripts()

    var busy = World("busy", true)
    scene(edit busy)
    expect busy.transcripts() == expected
  })
}

test "others are sent the same bytes whatever is hidden from them" (turns: [Turn; 24]) {
  set_time_limit(120s)
  expect_same_bytes((edit world) => for turn in turns { world.play(turn) })
}

// Makes more changes than a feed keeps, even after a stalled client has taken the first.
fn World.flood(edit self, at: Int) {
  for _ in 0..2 {
    expect @ann.insert(at, "x".repeat(700_000)) == "done"
    expect @ann.delete(at, at + 700_000) == "done"
  }
}

test "dropping the backlog of a hidden passage's readers makes nobody else's edit stale" {
  set_time_limit(120s)
  expect_same_bytes((edit world) => {
    expect world.ann.insert(0, "!") == "done"
    if world.is_busy { world.flood(3) }
    for edit client in world.others { expect client.insert(1, "late") == "done" }
  })
}

test "falling behind brings the same changes and the same second view, whatever is hidden" {
  set_time_limit(120s)
  expect_same_bytes((edit world) => {
    world.flood(0)
    if world.is_busy { expect world.ann.insert(2, "more") == "done" }
    for edit client in world.others {
      expect client.insert(1, "late") == "stale"
      expect client.received.count(`"type":"view"`) == 2
    }
  })
}

// Ann types a price in the open, a key at a time, and then hides it.
fn World.type_and_hide_price(edit self) {
  price = if @is_busy { "4,250,000,000" } else { "4bn" }
  for index, key in price.char_list() { expect @ann.insert(index, "{key}") == "done" }
  expect @ann.hide(0, price.size, @label) == "done"
}

test "signing in doesn't tell how many keys were typed in a passage before it was hidden" {
  expect_same_bytes((edit world) => {
    world.while_others_are_away((edit alone) => alone.type_and_hide_price())
  })
}

test "a second view doesn't tell how many keys were typed in a passage before it was hidden" {
  set_time_limit(120s)
  expect_same_bytes((edit world) => {
    world.flood(0)
    world.type_and_hide_price()
  })
}
