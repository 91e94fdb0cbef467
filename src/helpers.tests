// For tests that run the real main on a simulated network, disk and clock.
import json
import server/scenarios { write_bytes }
import ./main
import ./numbering { FreshNumber }

pub const people = ["ann", "bob", "cy", "di"]
const clearances = `{"ann":["price","names"],"bob":["price"],"cy":[],"di":[]}`

fn token_of(name: Str) -> Text { "token-of-{name}-0123456789" }

pub fn arguments(data_folder: Str) -> List<Text> {
  ["--listen", "127.0.0.1:8090", "--clearances", "people.json", "--data", data_folder]
}

pub fn with_server(scenario: fn()) {
  tokens = people.map(name => "{name}:{token_of(name)}").join(",")
  settings = arguments("data") + ["TOKENS={tokens}"]
  scenarios.run(
    main.main,
    settings: settings.map(each => each[..]),
    files: [("people.json", clearances)],
    scenario,
  )
}

// Makes every random revision 0, for tests that compare the bytes that are sent.
pub data AtZero {}

pub AtZero is FreshNumber {
  fn draw(self) -> Int { 0 }
}

pub fn hello(name: Str) -> Text {
  json.object().put("type", "hello").put("token", token_of(name)).finish()
}

// A client, whose copy of the report changes only by what the server sends.
pub data Client {
  connection: Text,
  screen: List<Char> = [],
  labels: List<Text> = [],  // The label of each open mark on the screen, in order.
  revision: Int = 0,
  answers: List<Text> = [],  // Each is "done", or the reason for a refusal or a goodbye.
  received: Text = "",
  unfinished_line: List<u8> = [],
}

pub fn sign_in(name: Str, connection: Str = "") -> Client {
  var client = Client { connection: if connection.is_empty() { name } else { connection } }
  client.exchange("{hello(name)}\n")
  client
}

// Reads what has arrived, and returns the screen.
pub fn Client.look(edit self) -> Text {
  @exchange("")
  Text.from_chars(@screen)
}

// An edit, without the revision that it names.
pub type Ask =
  | insert(at: Int, text: Text)
  | delete(from: Int, to: Int)
  | hide(from: Int, to: Int, label: Text)
  | release(from: Int, to: Int)

pub fn request(revision: Int, ask: Ask) -> Text {
  fields = match ask {
    :insert(at, text) => json.object().put("type", "insert").put("at", at).put("text", text)
    :delete(from, to) => with_range("delete", from, to)
    :hide(from, to, label) => with_range("hide", from, to).put("label", label)
    :release(from, to) => with_range("release", from, to)
  }

  fields.put("revision", revision).finish()
}

fn with_range(kind: Str, from: Int, to: Int) -> json.Writer {
  json.object().put("type", kind).put("from", from).put("to", to)
}

// Each edit uses the positions of the screen as it was last read, and returns its answer.
pub fn Client.insert(edit self, at: Int, text: Str) -> Text {
  @send(request(@revision, :insert(at, text)))
}

pub fn Client.delete(edit self, from: Int, to: Int) -> Text {
  @send(request(@revision, :delete(from, to)))
}

pub fn Client.hide(edit self, from: Int, to: Int, label: Str) -> Text {
  @send(request(@revision, :hide(from, to, label)))
}

pub fn Client.release(edit self, from: Int, to: Int) -> Text {
  @send(request(@revision, :release(from, to)))
}

pub fn Client.send(edit self, line: Str) -> Text {
  _ = @send_together([line])
  @answer()
}

// Sends the lines without reading anything in between, and returns their answers.
pub fn Client.send_together(edit self, lines: [Text]) -> List<Text> {
  @answers = []
  @exchange(lines.join("\n") + "\n")
  @answers
}

// The answer to the last edit, which is empty if none came.
pub fn Client.answer(self) -> Text { @answers.last() else "" }

fn Client.exchange(edit self, output: Str) {
  input = @unfinished_line + write_bytes(@connection, output, 5s).bytes()
  end = (input.find_last('\n') else -1) + 1
  @unfinished_line = input[end..]
  for line in input[..end].utf8_lossy().lines() {
    @received.add("{line}\n")
    @read(line) catch e { panic("can't read {line}: {e}") }
  }
}

fn Client.read(edit self, line: Str) {
  message = json.parse(line)
  match message.at("type").text() {
    "view" => {
      @screen = message.at("text").text().char_list()
      @labels = message.at("labels").items().map(label => "{label.text()}")
      @revision = message.at("revision").int()
    }
    "change" => {
      @revision += 1
      expect message.at("revision").int() == @revision
      for splice in message.at("splices").items() {
        at = splice.at("at").int()
        end = at + splice.at("delete").int()
        @labels = @labels[..@marks_before(at)]
          + splice.at("labels").items().map(label => "{label.text()}")
          + @labels[@marks_before(end)..]
        @screen = @screen[..at] + splice.at("text").text().char_list() + @screen[end..]
      }
    }
    "done" => @take_answer("done", message.at("revision").int())
    "refused" => @take_answer(message.at("reason").text(), message.at("revision").int())
    "goodbye" => @answers.push(message.at("reason").text())
    "welcome" => {}
    else => panic("unknown message {line}")
  }
}

fn Client.take_answer(edit self, answer: Str, revision: Int) {
  expect 0 <= revision < 1 << 48
  @answers.push(answer)
  @revision = revision
}

// The number of open marks before a position, which is the index of the next one's label.
pub fn Client.marks_before(self, position: Int) -> Int {
  @screen[..position].count(each => each == '⟦')
}
