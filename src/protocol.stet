// The messages, which are JSON objects, one on each line. README.md describes them.
import json { Json }
import ./redaction { Clearance }
import ./refusal { Refusal }
import ./roster { LabelNames }
import ./symbols { Symbol }

// ## From a client

type Greeting = hello(Hello)
data Hello { token: Text }
Greeting is Json { tag = :member("type") }

pub type Request = insert(Insert)
pub data Insert { at: Size, text: Text }
Request is Json { tag = :member("type") }

// Returns the token.
pub fn parse_hello(line: [u8]) -> Text {
  match json.decode_strict<Greeting>(line) {
    :hello(hello) => hello.token
  }
}

pub fn parse_request(line: [u8]) -> Request { json.decode_strict<Request>(line) }

// ## To a client

// Why the server is closing a connection.
pub type Farewell = bad_request | bad_token | try_later | too_long | outcome_unknown

type Message = welcome(Welcome) | view(View) | done | refused(Refused) | goodbye(Goodbye)
data Welcome { name: Text, clearance: List<Text> }
data View { text: Text }
data Refused { reason: Refusal }
data Goodbye { reason: Farewell }
Message is Json { tag = :member("type") }

fn line_of(message: Message) -> Text { json.encode(message) + "\n" }

pub fn welcome(name: Str, clearance: Clearance, labels: LabelNames) -> Text {
  line_of(:welcome(Welcome { name, clearance: clearance.map(label => "{labels.name_of(label)}") }))
}

pub fn view(symbols: [Symbol]) -> Text { line_of(:view(View { text: text_of(symbols) })) }
pub fn done() -> Text { line_of(:done) }
pub fn refused(reason: Refusal) -> Text { line_of(:refused(Refused { reason })) }
pub fn goodbye(reason: Farewell) -> Text { line_of(:goodbye(Goodbye { reason })) }

fn text_of(symbols: [Symbol]) -> Text {
  Text.from_chars(symbols.map(symbol => match symbol {
    :letter(letter) => letter
    :open(_) => '⟦'
    :close => '⟧'
    :placeholder => '█'
  }))
}
