// A client that has signed in. It's sent each change to its view in order, and its edits are
// answered once they're on disk. It's only ever shown what's on disk.
import error
import server/listener
import server/rules
import server/saved_state
import ./edits { Edit }
import ./feeds { Revision }
import ./insiders { Access, Insiders }
import ./memory
import ./numbering { FreshNumber, Number, Numbering }
import ./protocol { Farewell, Request }
import ./redaction { Clearance }
import ./refusal { Refusal }
import ./label_names { LabelNames }
import ./state { database, Order, State }
import ./symbols { Label }

pub const max_request_size = 1 << 20
const view_memory = 32 << 20  // About what it takes to build and send a million characters.

// `access` is what the client was last welcomed with, and `numbering` follows that clearance's
// feed.
type Session { access: Access, is_steward: Bool, labels: LabelNames, numbering: Numbering }

pub fn run(edit connection: listener.Connection, name: Str, is_steward: Bool) {
  // **Rule 1, Rule 9.** A session reads and edits as its own person, and never another.
  claim before State.snapshot_for(_, reader) { reader == name }
  claim before State.changes_for(_, reader, _) { reader.name == name }
  claim before State.has_news_for(_, reader, _) { reader.name == name }
  claim before State.apply_as(_, writer, _, _, _) { writer.name == name }

  // Those use the labels that the person has at that moment, and there's no way around them.
  claim never uses State.view except [State.snapshot_for, State.preview_for]
  claim never uses State.apply except [State.apply_as]
  claim never uses feeds.Feeds.since except [State.changes_for, State.apply_as]
  claim never uses feeds.Feeds.revision except [
    State.snapshot_for,
    State.changes_for,
    State.has_news_for,
    State.apply_as,
  ]

  // **Rule 9, Rule 11.** It gives orders, and reads lists and previews, only as that person and
  // with their rank.
  claim before State.permit(_, asker, as_steward, _) {
    asker.name == name and as_steward == is_steward
  }

  claim before State.list_for(_, asker, as_steward, _) {
    asker.name == name and as_steward == is_steward
  }

  claim before State.preview_for(_, asker, as_steward, _) {
    asker == name and as_steward == is_steward
  }

  claim never uses Insiders.list except [State.list_for]
  claim never uses Insiders.grant except [State.carry_out]
  claim never uses Insiders.revoke except [State.carry_out]

  // **Rule 6.** An edit is only confirmed with the revision that the store returned for it.
  claim before Numbering.for_done(_, revision) {
    last saved_state.Database<state.State>.change<Revision>(_, _, _) returned saved
      and saved == revision
  }

  claim never uses protocol.done except [Session.answer]

  // **Rule 7.** An answer's number is drawn after its edit is read, and before the next one is.
  claim before protocol.done(number) { is_fresh(number) }
  claim before protocol.refused(number, _) { is_fresh(number) }
  claim before protocol.parse_request(_) { has_drawn_since_request() }

  access = database.state().insiders.access_of(name)
  labels = copy database.state().labels
  var session = Session { access, is_steward, labels, numbering: Numbering() }
  session.send_view(edit connection, is_first: true)
  loop {
    session.catch_up(edit connection)
    sent = session.numbering.sent
    news = database.watch(state => state.has_news_for(session.access, sent)) catch _ {
      fail Farewell.try_later
    }

    connection.mark_idle()
    line = connection.read_line_or(max_request_size, news.key, () => news.is_due()) else continue
    request = protocol.parse_request(line) catch _ { fail Farewell.bad_request }

    // The request is judged by the labels that the person has now, and earlier screens are stale.
    if session.is_outdated() { session.send_view(edit connection) }
    session.answer(edit connection, request)
  }
}

spec fn has_drawn_since_request() -> Bool {
  after protocol.parse_request returned _ { FreshNumber.draw called }
}

spec fn is_fresh(number: Number) -> Bool {
  has_drawn_since_request() and last FreshNumber.draw returned drawn and drawn == Int(number)
}

spec fn Session.is_same_person(self, earlier: Session) -> Bool {
  @access.name == earlier.access.name and @is_steward == earlier.is_steward
}

fn Session.is_outdated(self) -> Bool { not database.state().insiders.is_current(@access) }

// Sends a whole view for the labels that the person has now, after a welcome if those have changed.
fn Session.send_view(edit self, edit connection: listener.Connection, is_first: Bool = false) {
  claim @is_same_person(old self)

  connection.reserve_memory(view_memory)
  messages = {
    snapshot = database.state().snapshot_for(@access.name)
    earlier = replace(edit @access, snapshot.access)
    view = protocol.view(@numbering.for_view(snapshot.revision), snapshot.view, @labels)
    if is_first or @access != earlier {
      protocol.welcome(@access.name, @access.clearance, @labels) + view
    } else {
      view
    }
  }

  connection.send(messages)
}

// A client starts again from a whole view if its labels have changed, or if it has fallen further
// behind than its feed goes back.
fn Session.catch_up(edit self, edit connection: listener.Connection) {
  claim @is_same_person(old self)

  changes =
    database.state().changes_for(@access, @numbering.sent) else return @send_view(edit connection)
  for change in changes {
    connection.send(protocol.change(@numbering.for_change(), change.value, @labels))
    if @is_outdated() { return @send_view(edit connection) }  // The send may have waited.
  }
}

// An edit's outcome has the revision of its writer's view after it.
type Outcome = edited(Revision) | done | refused(Refusal)

// Every request ends here, with the changes so far and then its answer.
fn Session.answer(edit self, edit connection: listener.Connection, request: Request) {
  claim @is_same_person(old self)

  // **Rule 6.** Any request but for a list or a preview is only confirmed once the store has
  // returned from it.
  claim before protocol.done(_) {
    request is :insiders(_) | :preview(_) or saved_state.Database.change returned _
  }

  // **Rule 13.** A preview saves nothing, and other sessions only hear of what's saved.
  claim if request is :preview(_) { saved_state.Database.change never called }

  // Unless the writer's labels have changed, `done` comes after the check that they have the edit.
  claim before protocol.done(number) {
    not request.is_edit()
      or State.snapshot_for called
      or (last Numbering.for_done returned given and given == number)
  }

  claim if succeeds and request.is_edit() and @access.version == old @access.version {
    Numbering.for_done called or protocol.done never called
  }

  version = @access.version
  outcome = @perform(edit connection, request) catch Refusal(reason) { :refused(reason) }
  @catch_up(edit connection)
  message = match outcome {
    :edited(revision) if @access.version == version => protocol.done(@numbering.for_done(revision))

    // If a writer's labels have changed since, the edit is in a new view, with other revisions.
    :edited(_) | :done => protocol.done(@numbering.for_answer())
    :refused(reason) => protocol.refused(@numbering.for_answer(), reason)
  }

  connection.send(message)
}

// Saves or sends what was asked for, or fails with a refusal.
fn Session.perform(self, edit connection: listener.Connection, request: Request) -> Outcome {
  claim before Request.to_command(_, asker, _, _) { asker == @access.clearance }

  // **Rule 11.** A label that the asker lacks comes before any other reason to refuse.
  claim if request.lacks_label(@access.clearance, @labels) { fails Refusal.not_cleared }

  // **Rule 7.** An edit only reaches the report if it names a number that it may.
  claim before State.apply(_, writer, base, _, _) {
    writer == @access.clearance
      and request.number() is some(number)
      and @numbering.means(number, base)
  }

  claim if request.number() is some(number)
      and every base: Revision { not @numbering.means(number, base) } {
    fails Refusal.stale or fails Refusal.not_cleared
  }

  match request.to_command(@access.clearance, @labels, @numbering) {
    :editing(base, change) => return :edited(@save_edit(base, change))
    :ordering(order) => @save_order(order)
    :listing(label) => @send_list(edit connection, label)
    :previewing(name) => @send_preview(edit connection, name)
  }

  :done
}

fn Session.save_edit(self, base: Revision, change: Edit) -> Revision {
  measured = memory.measure()
  database.change(
    rules.no_caller(),
    (state, _) => state.apply_as(@access, base, change, measured),
  ) catch error.Error(failure) {
    fail refusal_after(failure)
  }
}

fn Session.save_order(self, order: Order) {
  // The change checks this again, but these refusals come first even if the store is down.
  database.state().permit(@access, @is_steward, order)
  database.change(rules.no_caller(), (state, tx) => {
    // Typing can fill the disk or the memory, and that mustn't keep the typist in.
    if order.action is :revoke { tx.allow_when_full() }
    state.carry_out(@access, @is_steward, order, tx.now)
  }) catch error.Error(failure) {
    fail refusal_after(failure)
  }
}

fn Session.send_list(self, edit connection: listener.Connection, label: Label) {
  periods = database.state().list_for(@access, @is_steward, label)
  connection.send(protocol.insider_list(@labels.name_of(label), periods))
}

fn Session.send_preview(self, edit connection: listener.Connection, name: Str) {
  // **Rule 12.** What's sent is the preview that was just read, of the person who was named.
  claim before protocol.preview(named, clearance, symbols, _) {
    named == name
      and last State.preview_for(_, _, _, name) returned preview
      and clearance == preview.clearance
      and symbols == preview.view
  }

  // A refusal doesn't wait for memory. The preview is read after that wait, since labels may change
  // during it.
  database.state().permit_preview(@is_steward, name)
  connection.reserve_memory(view_memory)
  message = {
    preview = database.state().preview_for(@access.name, @is_steward, name)
    protocol.preview(name, preview.clearance, preview.view, @labels)
  }

  connection.send(message)
}

// Ends the session instead if the change may have been saved.
fn refusal_after(failure: error.Error) -> Refusal {
  Log.line("can't save a change: {failure}")
  if not failure.had_no_effect() { fail Farewell.outcome_unknown }
  :unavailable
}
