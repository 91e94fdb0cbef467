// The stored data, and the only ways in which the report and people's labels change.
import error
import server/saved_state
import server/store
import ./blocks { Blocks }
import ./edits { Edit }
import ./feeds { Feeds, Revision, Screen, splices_in }
import ./insiders { Access, Act, Insiders, Period }
import ./memory { Memory }
import ./patches { Patch }
import ./rebase
import ./redaction { Clearance, ends_in_passage_closed_to, hidden_from, view_of }
import ./refusal { Refusal }
import ./label_names { ClearancesFile, LabelNames }
import ./symbols { balanced, Label, Symbol }

// Typing stops at this size. It counts what the writer can see, and not the whole report, or being
// refused would tell them how much is hidden.
const max_view_size = 1_000_000

// `blocks` is private, so other modules can read the report only through a view or a feed.
pub type State {
  blocks: Blocks = Blocks(),
  pub readonly labels: LabelNames = LabelNames(),
  pub readonly feeds: Feeds = Feeds(),
  pub readonly insiders: Insiders = Insiders(),
}

pub State is store.Tables { may edit }

pub State is saved_state.Stored {
  // **Rule 1.** Every change keeps the report valid, including any that's added later, and none
  // gives a passage's label another name.
  fn rules(before: State, after: State, edit _tx: saved_state.Tx) {
    proved require if before.is_valid() { after.is_valid() }
    proved require after.labels.extends(before.labels)

    // **Rule 10.** A label and its row are saved together, and no list ever loses a row.
    proved require after.insiders.keeps_lists(before.insiders)
  }
}

// The whole report.
pub spec fn State.report(self) -> [Symbol] { @blocks.text() }

// Every passage has both of its marks, so no hidden text runs on into the rest.
pub spec fn State.is_valid(self) -> Bool { @blocks.is_valid() and balanced(@report()) }

pub const database = saved_state.Database<State>.new()

pub fn State.new() -> State { State {} }

// Applies the clearances file. Call this at startup, before anyone signs in. No proof covers what's
// found on the disk, so it's tested here.
pub fn State.enroll(edit self, file: ClearancesFile, now: Moment) {
  claim succeeds == (old self).is_valid()
  claim if succeeds { @is_valid() and @report() == (old self).report() }
  claim if succeeds {
    any filed: Map<Text, Clearance> {
      @labels.translates(file, filed) and @insiders.has_followed((old self).insiders, filed)
    }
  }

  if not (@blocks.is_intact() and symbols.is_balanced(@blocks.joined())) {
    fail error.failed("the saved report is damaged", :damaged, :app)
  }

  filed = @labels.translate(file)
  @insiders.follow(filed, now)
  @feeds.open_for(@insiders.clearances())
}

pub fn State.view(self, reader: Clearance) -> List<Symbol> {
  claim result == view_of(@report(), reader)

  redaction.view(@blocks.joined(), reader)
}

// A client shows `screen` at this revision, and the changes since then bring it to the view that it
// would get by signing in again.
pub spec fn State.is_in_step(
  self,
  reader: Clearance,
  revision: Revision,
  screen: [Symbol],
) -> Bool {
  @feeds.leads(reader, revision, screen, view_of(@report(), reader))
}

// Two states have the same view and the same feed for this reader. They may differ in any other
// way.
pub spec fn State.looks_like(self, other: State, reader: Clearance) -> Bool {
  @is_valid()
    and other.is_valid()
    and view_of(@report(), reader) == view_of(other.report(), reader)
    and @feeds.agree_for(other.feeds, reader)
}

// A client that has just been sent a whole view is in step.
pub proof fn new_view_is_in_step(state: State, reader: Clearance) {
  require state.feeds.serves(reader)

  claim state.is_in_step(reader, state.feeds.latest(reader), view_of(state.report(), reader))
}

// Makes an edit whose positions are those of the writer's view at revision `base`. Returns that
// view's revision after it. `room` is the memory for recent changes (see `Feeds.publish`).
pub fn State.apply(
  edit self,
  writer: Clearance,
  base: Revision,
  change: Edit,
  room: Size,
) -> Revision {
  spec was = old self
  spec view = view_of(was.report(), writer)
  claim if fails { identical(self, was) }
  claim if succeeds { result == @feeds.latest(writer) }
  claim if was.is_valid() { @is_valid() }

  // **Rule 1.** An edit that leaves a reader's view as it was leaves their revision too, and all
  // that's kept for them if that's within their share of the room.
  claim every reader: Clearance {
    if was.is_valid()
        and was.feeds.serves(reader)
        and view_of(@report(), reader) == view_of(was.report(), reader) {
      @feeds.latest(reader) == was.feeds.latest(reader)
        and if was.feeds.has_room_for(reader, [], room) { @feeds.agree_for(was.feeds, reader) }
    }
  }

  // **Rule 2.** The text behind the writer's placeholders stays.
  claim if was.is_valid() {
    hidden_from(@report(), writer, 0) == hidden_from(was.report(), writer, 0)
  }

  // **Rule 3.** Words that were typed inside a passage on the writer's screen, however old that is,
  // make no difference to anyone who isn't cleared for it.
  claim every screen: Screen, reader: Clearance {
    if was.is_valid()
        and was.is_in_step(writer, base, screen.symbols)
        and change is :insert(at, _)
        and at <= screen.symbols.size
        and ends_in_passage_closed_to(screen.symbols[..at], reader) {
      view_of(@report(), reader) == view_of(was.report(), reader)
    }
  } by {
    if change is :insert(at, _) and at <= screen.symbols.size {
      redaction.closed_passage_hides(screen.symbols[..at], reader)
    }
  }

  // **Rule 4.** The writer's view changes just as they meant it to, whatever they had missed.
  claim if was.is_valid() and succeeds {
    was.feeds.missed(writer, base) is some(missed) and any moved: Edit {
      rebase.means_the_same(change, moved, splices_in(missed))
        and rebase.hides_all_chosen(change, moved, splices_in(missed))
        and refusal_for(view, writer, moved) is none
        and view_of(@report(), writer) == edits.intended(view, moved)
    }
  }

  // **Rule 5.** Every client that was in step still is.
  claim every reader: Clearance, revision: Revision, screen: Screen {
    if was.is_valid() and was.is_in_step(reader, revision, screen.symbols) {
      @is_in_step(reader, revision, screen.symbols)
    }
  }

  // **Rule 8.** However large a view is, any range of it that splits no passage can be hidden.
  // Only typing is ever too large.
  claim if was.is_valid()
      and was.rebased(writer, base, change) returns :hide(span, label)
      and writer.has(label)
      and span.to <= view.size
      and balanced(view[span.from..span.to]) {
    succeeds
  }

  claim if was.is_valid() and fails Refusal.too_large { change is :insert(_, _) }

  // **Rule 1, Rule 4.** An edit is refused just when it can't be moved, or is wrong for the
  // writer's view.
  claim if was.rebased(writer, base, change) fails reason { fails reason }
  claim if was.is_valid() and was.rebased(writer, base, change) returns moved {
    if refusal_for(view, writer, moved) is some(reason) {
      fails reason
    } else {
      succeeds and @feeds.has_added(was.feeds, writer, edits.echo_of(view, moved), room)
    }
  }

  moved = @rebased(writer, base, change)
  report = @blocks.joined()
  patch = edits.translate(report, writer, moved)
  if moved is :insert(_, _) and outgrows_view(patch, report, writer) { fail Refusal.too_large }
  @feeds.publish(patch, report, room)
  @blocks.replace(patch.at, patch.at + patch.before.size, patch.after)
  @feeds.revision(writer)
}

// Returns the edit in the positions of the writer's view as it is now.
pub fn State.rebased(self, writer: Clearance, base: Revision, change: Edit) -> Edit {
  claim (fails Refusal.stale) == (@feeds.missed(writer, base) is none)
  claim if fails and @feeds.missed(writer, base) is some(missed) {
    fails Refusal.conflict
      and (rebase.has_lost_chosen(change, splices_in(missed))
        or any each in missed { rebase.may_conflict(change, each.value) })
  }

  claim if base == @feeds.latest(writer) { succeeds and result == change }
  claim if succeeds {
    @feeds.missed(writer, base) is some(missed)
      and rebase.means_the_same(change, result, splices_in(missed))
      and rebase.hides_all_chosen(change, result, splices_in(missed))
  }

  claim every screen: Screen {
    if succeeds and @is_in_step(writer, base, screen.symbols) {
      rebase.stays_hidden(screen.symbols, change, view_of(@report(), writer), result)
    }
  }

  unseen = @feeds.since(writer, base) else fail Refusal.stale
  rebase.past_all(change, unseen)
}

spec fn refusal_for(view: [Symbol], writer: Clearance, change: Edit) -> Refusal? {
  if edits.refusal_for(view, writer, change) is some(reason) { return reason }
  :insert(_, letters) = change else return none
  if letters.size > 0 and view.size + letters.size > max_view_size { :too_large } else { none }
}

// A writer can see all that they add or remove, so the patch grows their view as it does the
// report.
fn outgrows_view(patch: Patch, report: [Symbol], writer: Clearance) -> Bool {
  spec added = patch.after.size - patch.before.size
  claim result == (added > 0 and view_of(report, writer).size + added > max_view_size)

  growth = patch.after.size - patch.before.size
  growth > 0
    and report.size + growth > max_view_size
    and redaction.place_after(report, writer).position + growth > max_view_size
}

// ## Reading and editing as a person
// A session's `Access` may be out of date by the time that it's used, so these check it.

pub data Snapshot { access: Access, revision: Revision, view: List<Symbol> }

pub fn State.snapshot_for(self, name: Str) -> Snapshot {
  // **Rule 9, Rule 10.** A view is for just the labels that its reader has in that same state.
  claim result.access.name == name and @insiders.gives(result.access)
  claim result.view == view_of(@report(), result.access.clearance)
  claim result.revision == @feeds.latest(result.access.clearance)

  access = @insiders.access_of(name)
  Snapshot { access, revision: @feeds.revision(access.clearance), view: @view(access.clearance) }
}

// Returns the changes after a revision, or none if the reader needs a whole view.
pub fn State.changes_for(self, reader: Access, revision: Revision) -> List<feeds.Change>? {
  // **Rule 9.** Changes only come from a state in which the reader still has those very labels.
  claim if result is some(changes) {
    @insiders.gives(reader)
      and @feeds.missed(reader.clearance, revision) is some(missed)
      and identical(missed, changes[..])
  }

  if @insiders.is_current(reader) { @feeds.since(reader.clearance, revision) } else { none }
}

pub fn State.has_news_for(self, reader: Access, revision: Revision) -> Bool {
  // A session never sleeps through a change to its labels or its view.
  claim result or (@insiders.gives(reader) and @feeds.latest(reader.clearance) <= revision)

  not @insiders.is_current(reader) or @feeds.revision(reader.clearance) > revision
}

// Makes an edit, unless its writer's labels have changed since the screen that it was made on.
pub fn State.apply_as(
  edit self,
  writer: Access,
  base: Revision,
  change: Edit,
  available: Memory,
) -> Revision {
  spec was = old self
  claim if fails { identical(self, was) }
  claim identical(@insiders, was.insiders)

  // **Rule 9.** An edit is only made with the labels that its writer has as it's saved.
  claim before State.apply(state, clearance, _, _, _) {
    state.insiders.clears(writer.name, clearance)
  }

  claim if change is :hide(_, label) and not was.insiders.has(writer.name, label) {
    fails Refusal.not_cleared
  } else if not was.insiders.gives(writer) {
    fails Refusal.stale
  }

  if change is :hide(_, label) { @check_cleared(writer.name, label) }
  if not @insiders.is_current(writer) { fail Refusal.stale }
  @apply(writer.clearance, base, change, available.room_for_changes(@blocks.size()))
}

fn State.check_cleared(self, name: Str, label: Label) {
  if not @insiders.access_of(name).clearance.has(label) { fail Refusal.not_cleared }
}

// ## Stewards' orders and lists

// A change to whether the named person has a label.
pub data Order { name: Text, label: Label, action: Action }
pub type Action = grant(base: Revision) | revoke

// Fails with the first refusal that applies.
pub fn State.permit(self, asker: Access, is_steward: Bool, order: Order) {
  // **Rule 11.** A label that the asker lacks always gets the same answer, whoever has it.
  claim (fails Refusal.not_cleared) == not @insiders.has(asker.name, order.label)

  claim if succeeds {
    is_steward and not (order.action is :revoke and order.name == asker.name)
  }

  claim if succeeds and order.action is :grant(base) {
    @insiders.gives(asker) and @feeds.missed(asker.clearance, base) is not none
  }

  // Nothing that has been typed stops a steward from revoking someone else's label.
  claim if is_steward
      and @insiders.has(asker.name, order.label)
      and order.action is :revoke
      and order.name != asker.name
      and @insiders.version_of(order.name) is not none {
    succeeds
  }

  @check_cleared(asker.name, order.label)
  if order.action is :grant(base) and @changes_for(asker, base) is none { fail Refusal.stale }
  if not is_steward or (order.action is :revoke and order.name == asker.name) {
    fail Refusal.not_allowed
  }

  if not @insiders.knows(order.name) { fail Refusal.no_such_person }
}

pub fn State.carry_out(edit self, asker: Access, is_steward: Bool, order: Order, now: Moment) {
  spec was = old self
  claim if fails { identical(self, was) }
  claim @report() == was.report()

  // **Rule 9.** Only a steward who has the label as this is saved changes who has it.
  claim if succeeds { is_steward and was.insiders.has(asker.name, order.label) }

  // They still have it afterward, so stewards can't lock each other out of a label.
  claim if succeeds { @insiders.has(asker.name, order.label) }

  claim if succeeds {
    @insiders.has_set(was.insiders, order.name, order.label, order.action is :grant(_))
  }

  @permit(asker, is_steward, order)
  act = Act { at: now, by: asker.name }
  match order.action {
    :grant(_) => @insiders.grant(order.name, order.label, act)
    :revoke => @insiders.revoke(order.name, order.label, act)
  }

  @feeds.open_for(@insiders.clearances())
}

pub fn State.list_for(self, asker: Access, is_steward: Bool, label: Label) -> List<Period> {
  // **Rule 11.** A list is only for a steward who has its label now, and a label that the asker
  // lacks always gets the same answer.
  claim succeeds == (is_steward and @insiders.has(asker.name, label))
  claim (fails Refusal.not_cleared) == not @insiders.has(asker.name, label)

  @check_cleared(asker.name, label)
  if not is_steward { fail Refusal.not_allowed }
  @insiders.list(label)
}

// ## Previews

pub data Preview { clearance: Clearance, view: List<Symbol> }

// Fails with the first refusal that applies.
pub fn State.permit_preview(self, is_steward: Bool, name: Str) {
  if not is_steward { fail Refusal.not_allowed }
  if not @insiders.knows(name) { fail Refusal.no_such_person }
}

// Returns someone's labels and their view, leaving out each label that the asker lacks. Otherwise a
// steward could read any passage by naming one of its readers.
pub fn State.preview_for(self, asker: Str, is_steward: Bool, name: Str) -> Preview {
  claim if not is_steward {
    fails Refusal.not_allowed
  } else if @insiders.version_of(name) is none {
    fails Refusal.no_such_person
  } else {
    succeeds and result.view == view_of(@report(), result.clearance)
  }

  // **Rule 11, Rule 12.** It names just the labels that both have in that same state.
  claim if succeeds {
    every label: Label {
      result.clearance.has(label) == (@insiders.has(asker, label) and @insiders.has(name, label))
    }
  }

  // They're in the order of the asker's own, so the order tells nothing either.
  claim if succeeds {
    result.clearance
      == @insiders.access_of(asker).clearance.filter(label => @insiders.has(name, label))
  }

  // **Rule 1, Rule 12.** It can be made from the copy of either one, so it has nothing that's
  // hidden from either.
  claim every reader: Clearance {
    if succeeds and (@insiders.clears(asker, reader) or @insiders.clears(name, reader)) {
      result.view == view_of(view_of(@report(), reader), result.clearance)
    }
  } by {
    if succeeds { redaction.view_of_view(@report(), reader, result.clearance) }
  }

  // It's their whole copy if the asker has all of their labels.
  claim every reader: Clearance {
    if succeeds
        and @insiders.clears(name, reader)
        and every label in reader { @insiders.has(asker, label) } {
      result.view == view_of(@report(), reader)
    }
  } by {
    if succeeds {
      redaction.same_labels_same_view(@report(), reader, result.clearance)
    }
  }

  @permit_preview(is_steward, name)
  own = @insiders.access_of(asker).clearance
  theirs = @insiders.access_of(name).clearance
  clearance = own.filter(label => theirs.has(label))
  Preview { clearance, view: @view(clearance) }
}
