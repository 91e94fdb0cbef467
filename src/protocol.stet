// The messages, which are JSON objects, one on each line. README.md describes them.
import json { Json }
import time { Timestamp }
import ./edits { Edit }
import ./feeds { Revision }
import ./insiders { Act, Period }
import ./numbering { Number, Numbering }
import ./patches { Splice }
import ./redaction { Clearance }
import ./refusal { Refusal }
import ./label_names { LabelNames }
import ./spans { Span }
import ./state { Order }
import ./symbols { Label, Symbol }

// The characters that stand for symbols other than letters.
const open_mark: Char = '⟦'
const close_mark: Char = '⟧'
const placeholder: Char = '█'

// ## From a client

type Greeting = hello(Hello)
data Hello { token: Text }
Greeting is Json { tag = :member("type") }

// This is far past the end of any view, and leaves room to move a late edit forward.
pub type Position = Int where 0 <= it < 1 << 32

// What a line asks for, in the client's own terms.
pub type Request =
  | insert(Insert)
  | delete(Range)
  | hide(Hide)
  | release(Range)
  | grant(Grant)
  | revoke(Revoke)
  | insiders(Listing)
  | preview(Subject)

pub data Insert { revision: Number, at: Position, text: Text }
pub data Hide { revision: Number, from: Position, to: Position, label: Text }
pub data Range { revision: Number, from: Position, to: Position }
pub data Grant { revision: Number, name: Text, label: Text }
pub data Revoke { name: Text, label: Text }
pub data Listing { label: Text }
pub data Subject { name: Text }
Request is Json { tag = :member("type") }

// What the state is asked for, with a feed's revision in place of a number and a label in place of
// its name.
pub type Command =
  | editing(base: Revision, change: Edit)
  | ordering(Order)
  | listing(Label)
  | previewing(name: Text)

pub spec fn Request.is_edit(self) -> Bool {
  self is :insert(_) | :delete(_) | :hide(_) | :release(_)
}

pub spec fn Request.number(self) -> Number? {
  match self {
    :insert(insert) => insert.revision
    :hide(hide) => hide.revision
    :delete(range) | :release(range) => range.revision
    :grant(grant) => grant.revision
    :revoke(_) | :insiders(_) | :preview(_) => none
  }
}

// It names a label, and that isn't one of the asker's.
pub spec fn Request.lacks_label(self, asker: Clearance, names: LabelNames) -> Bool {
  match self {
    :hide(Hide { label: name, .. })
      | :grant(Grant { label: name, .. })
      | :revoke(Revoke { label: name, .. })
      | :insiders(Listing { label: name }) => every label in asker {
        not names.is_called(label, name)
      }
    :insert(_) | :delete(_) | :release(_) | :preview(_) => false
  }
}

// Returns the token.
pub fn parse_hello(line: [u8]) -> Text {
  match json.decode_strict<Greeting>(line) {
    :hello(hello) => hello.token
  }
}

pub fn parse_request(line: [u8]) -> Request { json.decode_strict<Request>(line) }

// The label is checked first, then the revision, and then the rest.
pub fn Request.to_command(
  self,
  asker: Clearance,
  names: LabelNames,
  numbers: Numbering,
) -> Command {
  // **Rule 11.** A name that isn't one of the asker's labels is always refused in the same way,
  // whether or not it exists, whoever else has it and whatever else is in the request.
  claim (fails Refusal.not_cleared) == @lacks_label(asker, names)

  claim if succeeds { @asks_for(result, names, numbers) }

  match self {
    :insert(insert) =>
      :editing(numbers.revision_for(insert.revision), :insert(insert.at, letters_of(insert.text)))
    :delete(range) =>
      :editing(numbers.revision_for(range.revision), :delete([span_of(range.from, range.to)]))
    :hide(hide) => {
      label = own_label(hide.label, asker, names)
      :editing(numbers.revision_for(hide.revision), :hide(span_of(hide.from, hide.to), label))
    }
    :release(range) =>
      :editing(numbers.revision_for(range.revision), :release(span_of(range.from, range.to)))
    :grant(grant) => {
      label = own_label(grant.label, asker, names)
      base = numbers.revision_for(grant.revision)
      :ordering(Order { name: grant.name, label, action: :grant(base) })
    }
    :revoke(revoke) => {
      label = own_label(revoke.label, asker, names)
      :ordering(Order { name: revoke.name, label, action: :revoke })
    }
    :insiders(listing) => :listing(own_label(listing.label, asker, names))
    :preview(subject) => :previewing(subject.name)
  }
}

spec fn Request.asks_for(self, command: Command, names: LabelNames, numbers: Numbering) -> Bool {
  match self {
    :insert(asked) => command is :editing(base, :insert(at, letters))
      and numbers.means(asked.revision, base)
      and at == asked.at
      and letters == asked.text.char_list()
    :delete(asked) => command is :editing(base, :delete([span]))
      and numbers.means(asked.revision, base)
      and (span.from, span.to) == (asked.from, asked.to)
    :hide(asked) => command is :editing(base, :hide(span, label))
      and numbers.means(asked.revision, base)
      and (span.from, span.to) == (asked.from, asked.to)
      and names.is_called(label, asked.label)
    :release(asked) => command is :editing(base, :release(span))
      and numbers.means(asked.revision, base)
      and (span.from, span.to) == (asked.from, asked.to)
    :grant(asked) => command is :ordering(Order { name, label, action: :grant(base) })
      and numbers.means(asked.revision, base)
      and name == asked.name
      and names.is_called(label, asked.label)
    :revoke(asked) => command is :ordering(Order { name, label, action: :revoke })
      and name == asked.name
      and names.is_called(label, asked.label)
    :insiders(asked) => command is :listing(label) and names.is_called(label, asked.label)
    :preview(asked) => command is :previewing(name) and name == asked.name
  }
}

fn own_label(name: Str, asker: Clearance, names: LabelNames) -> Label {
  names.find(name, among: asker) else fail Refusal.not_cleared
}

fn span_of(from: Size, to: Size) -> Span {
  if from > to { fail Refusal.out_of_range }
  Span { from, to }
}

// A typed mark would look like a passage, and a colleague might trust it with a secret.
fn letters_of(text: Str) -> List<Char> {
  letters = text.char_list()
  if letters.any(letter => [open_mark, close_mark, placeholder].has(letter)) {
    fail Refusal.reserved_character
  }

  letters
}

// ## To a client

// Why the server is closing a connection.
pub type Farewell =
  | bad_request
  | bad_token
  | try_later
  | too_long
  | too_many_connections
  | outcome_unknown

type Message =
  | welcome(Welcome)
  | view(View)
  | change(Change)
  | insiders(InsiderList)
  | preview(Preview)
  | done(Done)
  | refused(Refused)
  | goodbye(Goodbye)

// `labels` has the label of each open mark in `text`, in order.
data View { revision: Number, text: Text, labels: List<Text> }
data Replacement { at: Size, delete: Size, text: Text, labels: List<Text> }

data Row { name: Text, from: Timestamp, granted_by: Text?, until: Timestamp?, revoked_by: Text? }
Row is Json { writes_null = true }

data Welcome { name: Text, clearance: List<Text> }
data Change { revision: Number, splices: List<Replacement> }
data InsiderList { label: Text, rows: List<Row> }
data Preview { name: Text, clearance: List<Text>, text: Text, labels: List<Text> }
data Done { revision: Number }
data Refused { revision: Number, reason: Refusal }
data Goodbye { reason: Farewell }
Message is Json { tag = :member("type") }

fn line_of(message: Message) -> Text { json.encode(message) + "\n" }

pub fn welcome(name: Str, clearance: Clearance, names: LabelNames) -> Text {
  line_of(:welcome(Welcome { name, clearance: names_in(clearance, names) }))
}

fn names_in(clearance: Clearance, names: LabelNames) -> List<Text> {
  clearance.map(label => "{names.name_of(label)}")
}

pub fn view(revision: Number, symbols: [Symbol], names: LabelNames) -> Text {
  (text, labels) = spell(symbols, names)
  line_of(:view(View { revision, text, labels }))
}

pub fn change(revision: Number, splices: [Splice], names: LabelNames) -> Text {
  replacements = splices.map(splice => {
    (text, labels) = spell(splice.added, names)
    Replacement { at: splice.at, delete: splice.removed.size, text, labels }
  })

  line_of(:change(Change { revision, splices: replacements }))
}

pub fn insider_list(label: Str, periods: [Period]) -> Text {
  rows = periods.map(period => Row {
    name: period.name,
    from: time_of(period.granted),
    granted_by: period.granted.by,
    until: period.revoked.map(act => time_of(act)),
    revoked_by: period.revoked?.by,
  })

  line_of(:insiders(InsiderList { label, rows }))
}

fn time_of(act: Act) -> Timestamp { Timestamp.of(act.at.round_down(1s)) }

pub fn preview(name: Str, clearance: Clearance, symbols: [Symbol], names: LabelNames) -> Text {
  (text, labels) = spell(symbols, names)
  line_of(:preview(Preview { name, clearance: names_in(clearance, names), text, labels }))
}

pub fn done(revision: Number) -> Text { line_of(:done(Done { revision })) }

pub fn refused(revision: Number, reason: Refusal) -> Text {
  line_of(:refused(Refused { revision, reason }))
}

pub fn goodbye(reason: Farewell) -> Text { line_of(:goodbye(Goodbye { reason })) }

spec fn character_for(symbol: Symbol) -> Char {
  match symbol {
    :letter(letter) => letter
    :open(_) => '⟦'
    :close => '⟧'
    :placeholder => '█'
  }
}

// Returns one character for each symbol, and the labels of the open marks.
fn spell(symbols: [Symbol], names: LabelNames) -> (Text, List<Text>) {
  claim result.0.char_list() == symbols.map(symbol => character_for(symbol))

  var text = Text(), labels = List<Text>()
  for symbol in symbols {
    match symbol {
      :letter(letter) => text.push_char(letter)
      :open(label) => {
        text.push_char(open_mark)
        labels.push(names.name_of(label))
      }
      :close => text.push_char(close_mark)
      :placeholder => text.push_char(placeholder)
    }
  }

  (text, labels)
}
