// A client that has signed in. It's sent each change to its view in order, and its edits are
// answered once they're on disk. It's only ever shown what's on disk.
import error
import server/listener
import server/rules
import server/saved_state
import ./feeds { Revision }
import ./numbering { FreshNumber, Number, Numbering }
import ./protocol { Farewell, Request }
import ./redaction { Clearance }
import ./refusal { Refusal }
import ./roster { LabelNames }
import ./state { database }

pub const max_request_size = 1 << 20
const view_memory = 32 << 20  // About what it takes to build and send a million characters.

type Session { clearance: Clearance, labels: LabelNames, numbering: Numbering }

pub fn run(edit connection: listener.Connection, clearance: Clearance, labels: LabelNames) {
  // **Clearance.** A session reads and edits with its own clearance, and never another.
  claim before state.State.view(_, reader) { reader == clearance }
  claim before state.State.apply(_, writer, _, _) { writer == clearance }
  claim before feeds.Feeds.since(_, reader, _) { reader == clearance }
  claim before feeds.Feeds.revision(_, reader) { reader == clearance }
  claim before protocol.Request.to_edit(_, writer, _) { writer == clearance }

  // **Saving.** An edit is only confirmed with the revision that the store returned for it.
  claim before protocol.done(number) { last Numbering.for_done returned given and given == number }
  claim before Numbering.for_done(_, revision) {
    last saved_state.Database<state.State>.change<Revision>(_, _, _) returned saved
      and saved == revision
  }

  // **Waiting.** An answer's number is drawn after its edit is read, and before the next one is.
  claim before protocol.done(number) { is_fresh(number) }
  claim before protocol.refused(number, _) { is_fresh(number) }
  claim before protocol.parse_request(_) { has_drawn_since_request() }

  var session = Session { clearance, labels, numbering: Numbering() }
  session.send_view(edit connection)
  loop {
    session.catch_up(edit connection)
    sent = session.numbering.sent
    news = database.watch(state => state.feeds.revision(clearance) > sent) catch _ {
      fail Farewell.try_later
    }

    connection.mark_idle()
    line = connection.read_line_or(max_request_size, news.key, () => news.is_due()) else continue
    request = protocol.parse_request(line) catch _ { fail Farewell.bad_request }
    session.answer(edit connection, request)
  }
}

spec fn has_drawn_since_request() -> Bool {
  after protocol.parse_request returned _ { FreshNumber.draw called }
}

spec fn is_fresh(number: Number) -> Bool {
  has_drawn_since_request() and last FreshNumber.draw returned drawn and drawn == Int(number)
}

fn Session.send_view(edit self, edit connection: listener.Connection) {
  connection.reserve_memory(view_memory)
  message = {
    saved = database.state()
    number = @numbering.for_view(saved.feeds.revision(@clearance))
    protocol.view(number, saved.view(@clearance), @labels)
  }

  connection.send(message)
}

// A client that has fallen further behind than its feed goes back starts again from a whole view.
fn Session.catch_up(edit self, edit connection: listener.Connection) {
  changes = database.state().feeds.since(@clearance, @numbering.sent)
    else return @send_view(edit connection)
  for change in changes {
    connection.send(protocol.change(@numbering.for_change(), change.value, @labels))
  }
}

type Outcome = done(Revision) | refused(Refusal)

fn Session.answer(edit self, edit connection: listener.Connection, request: Request) {
  outcome = Outcome.done(@save(request)) catch Refusal(reason) { Outcome.refused(reason) }
  @catch_up(edit connection)
  match outcome {
    :done(revision) => connection.send(protocol.done(@numbering.for_done(revision)))
    :refused(reason) => connection.send(protocol.refused(@numbering.for_answer(), reason))
  }
}

fn Session.save(self, request: Request) -> Revision {
  // A label that the writer lacks comes before any other reason to refuse.
  claim if request is :hide(hide)
      and every label in @clearance { not @labels.is_called(label, hide.label) } {
    fails Refusal.not_cleared
  }

  // **Waiting.** An edit only reaches the report if it names a number that it may.
  claim before state.State.apply(_, writer, base, _) {
    writer == @clearance and @numbering.means(request.number(), base)
  }

  claim if every base: Revision { not @numbering.means(request.number(), base) } {
    fails Refusal.stale or fails Refusal.not_cleared
  }

  (base, change) = request.to_edit(@clearance, @labels, @numbering)
  database.change(
    rules.no_caller(),
    (state, _) => state.apply(@clearance, base, change),
  ) catch error.Error(failure) {
    Log.line("can't save an edit: {failure}")
    if failure.had_no_effect() { fail Refusal.unavailable }
    fail Farewell.outcome_unknown
  }
}
