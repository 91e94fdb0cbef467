// For tests that run the real main on a simulated network, disk and clock.
import json
import server/scenarios { CommandResult, write_bytes }
import ./main
import ./numbering { FreshNumber }

// ## Servers

pub const people: List<Text> = ["ann", "bob", "cy", "di", "ed"]

// The clearances file. It isn't in order of name, so that tests show that the lists are.
pub const team: Map<Text, List<Text>> = Map.of_pairs([
  ("di", []),
  ("bob", ["price"]),
  ("cy", ["names"]),
  ("ed", ["price", "names"]),
  ("ann", ["price", "names"]),
])

// What a server is started with.
pub data Setup {
  file: Map<Text, List<Text>> = team,
  tokens: List<Text> = people,  // Who has one.
  stewards: Text? = none,
  folder: Text = "data",
  port: Int = 8090,
}

pub const led_by_ann: Setup = Setup { stewards: "ann" }

// Returns this setup with other labels for one person.
pub fn Setup.giving(self, name: Str, labels: List<Text>) -> Setup {
  var file = @file
  file[name] = labels
  Setup { ..self, file }
}

// Returns this setup without these people or their tokens.
pub fn Setup.without(self, names: [Text]) -> Setup {
  var setup = self
  setup.file.retain((name, _) => not names.has(name))
  setup.tokens.retain(name => not names.has(name))
  setup
}

fn Setup.settings(self) -> List<Text> {
  tokens = @tokens.map(name => "{name}:{token_of(name)}").join(",")
  var settings: List<Text> = ["TOKENS={tokens}", "--listen", "127.0.0.1:{@port}"]
  settings += ["--clearances", "people.json", "--data", @folder]
  if @stewards is some(names) { settings += ["--stewards", names] }
  settings
}

fn token_of(name: Str) -> Text { "token-of-{name}-0123456789" }

pub fn with_server(setup: Setup = Setup {}, scenario: fn()) {
  settings = setup.settings()
  file = json.encode(setup.file)
  scenarios.run(
    main.main,
    settings: settings.map(each => each[..]),
    files: [("people.json", file)],
    scenario,
  )
}

// Stops the server if it's running, and starts this one.
pub fn restart(setup: Setup) {
  scenarios.write_file("people.json", json.encode(setup.file))
  scenarios.start(setup.settings())
}

// Runs a second server, which has to exit by itself.
pub fn failed_start(setup: Setup) -> CommandResult {
  scenarios.write_file("people.json", json.encode(setup.file))
  scenarios.run_command(setup.settings().join(" "))
}

// Ann and Cy are stewards, Ann also has `bank`, and Ed has no token.
pub const deal_setup: Setup = Setup {
  stewards: "ann,cy",
  tokens: ["ann", "bob", "cy", "di"],
}.giving("ann", ["price", "names", "bank"])

pub data Deal { ann: Client, bob: Client, cy: Client, di: Client }

// Everyone with a token has just signed in to "Offer ⟦4bn⟧ for ⟦Acme⟧."
pub fn with_deal(scenario: fn(edit Deal)) {
  with_server(deal_setup, () => {
    var ann = ann_writes("Offer 4bn for Acme.")
    expect ann.hide(14, 18, "names") == "done"
    expect ann.hide(6, 9, "price") == "done"

    var deal = Deal { ann, bob: sign_in("bob"), cy: sign_in("cy"), di: sign_in("di") }
    _ = [deal.ann.news(), deal.bob.news(), deal.cy.news(), deal.di.news()]
    scenario(edit deal)
  })
}

// Makes every random revision 0, for tests that compare the bytes that are sent.
pub data AtZero {}

pub AtZero is FreshNumber {
  fn draw(self) -> Int { 0 }
}

// ## Clients

pub fn hello(name: Str) -> Text {
  json.object().put("type", "hello").put("token", token_of(name)).finish()
}

pub data Row { name: Text, from: Text, granted_by: Text?, until: Text?, revoked_by: Text? }
Row is json.Json

pub data Preview { clearance: List<Text>, text: Text, labels: List<Text> }
Preview is json.Json

// The last list without its times, as in "ann file.., bob file..ann, di ann..".
pub fn Client.periods(self) -> Text {
  @rows
    .map(row => {
      end: Text = if row.until is none { "" } else { row.revoked_by else "file" }
      "{row.name} {row.granted_by else "file"}..{end}"
    })
    .join(", ")
}

// A client, whose copy of the report changes only by what the server sends.
pub data Client {
  connection: Text,
  clearance: List<Text> = [],
  screen: List<Char> = [],
  labels: List<Text> = [],  // The label of each open mark on the screen, in order.
  revision: Int = 0,
  answers: List<Text> = [],    // Each is "done", or the reason for a refusal or a goodbye.
  rows: List<Row> = [],        // The last insider list.
  previewed: Preview? = none,  // The last preview.
  received: Text = "",
  kinds: List<Text> = [],  // The type of each message since `news` was last called.
  unfinished_line: List<u8> = [],
}

pub fn sign_in(name: Str, connection: Str = "") -> Client {
  var client = Client { connection: if connection.is_empty() { name } else { connection } }
  client.exchange("{hello(name)}\n")
  client
}

// Ann signs in and begins the report.
pub fn ann_writes(text: Str) -> Client {
  var ann = sign_in("ann")
  expect ann.insert(0, text) == "done"
  ann
}

// She goes on to hide a range of it.
pub fn ann_hides(text: Str, from: Int, to: Int, label: Str) -> Client {
  var ann = ann_writes(text)
  expect ann.hide(from, to, label) == "done"
  ann
}

// What someone sees by signing in now.
pub fn screen_of(name: Str) -> Text {
  client = sign_in(name, "{name} for a moment")
  scenarios.close(client.connection)
  Text.from_chars(client.screen)
}

// Reads what has arrived, and returns the screen.
pub fn Client.look(edit self) -> Text {
  @exchange("")
  Text.from_chars(@screen)
}

// Reads what has arrived, and returns the types of the messages since it was last called.
pub fn Client.news(edit self) -> List<Text> {
  @exchange("")
  replace(edit @kinds, [])
}

// An edit or a grant, without the revision that it names.
pub type Ask =
  | insert(at: Int, text: Text)
  | delete(from: Int, to: Int)
  | hide(from: Int, to: Int, label: Text)
  | release(from: Int, to: Int)
  | grant(name: Text, label: Text)

pub fn request(revision: Int, ask: Ask) -> Text {
  fields = match ask {
    :insert(at, text) => json.object().put("type", "insert").put("at", at).put("text", text)
    :delete(from, to) => with_range("delete", from, to)
    :hide(from, to, label) => with_range("hide", from, to).put("label", label)
    :release(from, to) => with_range("release", from, to)
    :grant(name, label) => with_label("grant", label).put("name", name)
  }

  fields.put("revision", revision).finish()
}

fn with_range(kind: Str, from: Int, to: Int) -> json.Writer {
  json.object().put("type", kind).put("from", from).put("to", to)
}

fn with_label(kind: Str, label: Str) -> json.Writer {
  json.object().put("type", kind).put("label", label)
}

pub fn revocation(name: Str, label: Str) -> Text {
  with_label("revoke", label).put("name", name).finish()
}

pub fn preview_request(name: Str) -> Text {
  json.object().put("type", "preview").put("name", name).finish()
}

// Each edit uses the positions of the screen as it was last read, and returns its answer.
pub fn Client.insert(edit self, at: Int, text: Str) -> Text {
  @send(request(@revision, :insert(at, text)))
}

pub fn Client.delete(edit self, from: Int, to: Int) -> Text {
  @send(request(@revision, :delete(from, to)))
}

pub fn Client.hide(edit self, from: Int, to: Int, label: Str) -> Text {
  @send(request(@revision, :hide(from, to, label)))
}

pub fn Client.release(edit self, from: Int, to: Int) -> Text {
  @send(request(@revision, :release(from, to)))
}

pub fn Client.grant(edit self, name: Str, label: Str) -> Text {
  @send(request(@revision, :grant(name, label)))
}

pub fn Client.revoke(edit self, name: Str, label: Str) -> Text { @send(revocation(name, label)) }

pub fn Client.insiders(edit self, label: Str) -> Text {
  @send(with_label("insiders", label).finish())
}

pub fn Client.preview(edit self, name: Str) -> Text { @send(preview_request(name)) }

// Asks for a preview, which has to be sent.
pub fn Client.copy_of(edit self, name: Str) -> Preview {
  @previewed = none
  expect @preview(name) == "done"
  @previewed else panic("no preview came")
}

pub fn Client.send(edit self, line: Str) -> Text {
  _ = @send_together([line])
  @answer()
}

// Sends the lines without reading anything in between, and returns their answers.
pub fn Client.send_together(edit self, lines: [Text]) -> List<Text> {
  @answers = []
  @exchange(lines.join("\n") + "\n")
  @answers
}

// The answer to the last edit, which is empty if none came.
pub fn Client.answer(self) -> Text { @answers.last() else "" }

fn Client.exchange(edit self, output: Str) {
  input = @unfinished_line + write_bytes(@connection, output, 5s).bytes()
  end = (input.find_last('\n') else -1) + 1
  @unfinished_line = input[end..]
  for line in input[..end].utf8_lossy().lines() {
    @received.add("{line}\n")
    @read(line) catch e { panic("can't read {line}: {e}") }
  }
}

fn Client.read(edit self, line: Str) {
  message = json.parse(line)
  @kinds.push(message.at("type").text())
  match message.at("type").text() {
    "view" => {
      @screen = message.at("text").text().char_list()
      @labels = message.at("labels").items().map(label => "{label.text()}")
      @revision = message.at("revision").int()
    }
    "change" => {
      @revision += 1
      expect message.at("revision").int() == @revision
      for splice in message.at("splices").items() {
        at = splice.at("at").int()
        end = at + splice.at("delete").int()
        @labels = @labels[..@marks_before(at)]
          + splice.at("labels").items().map(label => "{label.text()}")
          + @labels[@marks_before(end)..]
        @screen = @screen[..at] + splice.at("text").text().char_list() + @screen[end..]
      }
    }
    "insiders" => @rows = message.at("rows").decode<List<Row>>()
    "preview" => @previewed = message.root().decode<Preview>()
    "done" => @take_answer("done", message.at("revision").int())
    "refused" => @take_answer(message.at("reason").text(), message.at("revision").int())
    "goodbye" => @answers.push(message.at("reason").text())
    "welcome" => @clearance = message.at("clearance").items().map(label => "{label.text()}")
    else => panic("unknown message {line}")
  }
}

fn Client.take_answer(edit self, answer: Str, revision: Int) {
  expect 0 <= revision < 1 << 48
  @answers.push(answer)
  @revision = revision
}

// The number of open marks before a position, which is the index of the next one's label.
pub fn Client.marks_before(self, position: Int) -> Int {
  @screen[..position].count(each => each == '⟦')
}
