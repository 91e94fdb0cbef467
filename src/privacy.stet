// Rule 1, as proofs about two states that look alike to a reader. Whatever is hidden in them, the
// reader is given the same things, and the states still look alike afterward. Nothing calls this
// code. `fails nothing` makes sure that refusals are compared too.
import ./edits { Edit }
import ./feeds { Revision }
import ./redaction { Clearance, view_of }
import ./refusal { Refusal }
import ./state { Preview, State }

// These are all that a session reads of the report, apart from previews.
pub fn reads_the_same(
  one: State,
  other: State,
  reader: Clearance,
  revision: Revision,
) -> ProofOnly<Bool> fails nothing {
  claim result

  views = (one.view(reader), other.view(reader))
  revisions = (one.feeds.revision(reader), other.feeds.revision(reader))
  changes = (one.feeds.since(reader, revision), other.feeds.since(reader, revision))

  proof feeds.agreeing_feeds_miss_the_same(one.feeds, other.feeds, reader, revision)
  proof_only(
    if one.looks_like(other, reader) {
      views.0 == views.1 and revisions.0 == revisions.1 and identical(changes.0, changes.1)
    }
  )
}

type Showing = shown(Preview) | refused(Refusal)

fn showing_for(state: State, asker: Str, is_steward: Bool, name: Str) -> Showing {
  :shown(state.preview_for(asker, is_steward, name) catch reason { return :refused(reason) })
}

// A preview depends only on the asker's own view, on whether the name is in the file, and on which
// of the asker's own labels that person has. That's rule 11 too.
pub fn preview_tells_nothing(
  one: State,
  other: State,
  asker: Str,
  is_steward: Bool,
  name: Str,
) -> ProofOnly<Bool> fails nothing {
  claim result

  own = one.insiders.access_of(asker).clearance
  has_same_labels = other.insiders.access_of(asker).clearance == own
  first = showing_for(one, asker, is_steward, name)
  second = showing_for(other, asker, is_steward, name)

  spec shares_the_same = has_same_labels and every label in own {
    one.insiders.has(name, label) == other.insiders.has(name, label)
  }

  prove if shares_the_same and first is :shown(in_one) and second is :shown(in_other) {
    in_one.clearance == in_other.clearance
  }

  proof_only(
    if shares_the_same
        and view_of(one.report(), own) == view_of(other.report(), own)
        and (one.insiders.version_of(name) is none) == (other.insiders.version_of(name) is none) {
      first == second
    }
  )
}

type Answer = done(Revision) | refused(Refusal)

fn answer_to(
  edit state: State,
  writer: Clearance,
  base: Revision,
  change: Edit,
  room: Size,
) -> Answer {
  :done(state.apply(writer, base, change, room) catch reason { return :refused(reason) })
}

// Any edit of the reader's own gets the same answer. It adds the same change to their feed, if both
// states have room for that.
pub fn own_edit_tells_nothing(
  edit one: State,
  edit other: State,
  writer: Clearance,
  base: Revision,
  change: Edit,
  room: Size,
  other_room: Size,
) -> ProofOnly<Bool> fails nothing {
  claim result

  spec was_one = one
  spec was_other = other
  proof feeds.agreeing_feeds_miss_the_same(one.feeds, other.feeds, writer, base)
  moved = one.rebased(writer, base, change) catch _ { change }
  first = answer_to(edit one, writer, base, change, room)
  second = answer_to(edit other, writer, base, change, other_room)

  spec echo = edits.echo_of(view_of(was_one.report(), writer), moved)
  spec both_have_room = was_one.feeds.has_room_for(writer, echo, room)
    and was_other.feeds.has_room_for(writer, echo, other_room)

  proof feeds.same_change_keeps_agreement(
    was_one.feeds, one.feeds, was_other.feeds, other.feeds, writer, echo, room, other_room,
  )
  proof_only(
    if was_one.looks_like(was_other, writer) {
      first == second
        and view_of(one.report(), writer) == view_of(other.report(), writer)
        and if both_have_room { one.looks_like(other, writer) }
    }
  )
}

// Someone else's edit that leaves the reader's view as it was leaves no other trace for them, if
// their recent changes are within their share of the room.
pub fn unseen_edit_tells_nothing(
  edit state: State,
  reader: Clearance,
  writer: Clearance,
  base: Revision,
  change: Edit,
  room: Size,
) -> ProofOnly<Bool> fails nothing {
  claim result

  _ = state.feeds.revision(reader)  // The reader has a feed.
  spec was = state
  _ = answer_to(edit state, writer, base, change, room)
  proof_only(
    if was.is_valid()
        and was.feeds.has_room_for(reader, [], room)
        and view_of(state.report(), reader) == view_of(was.report(), reader) {
      state.looks_like(was, reader)
    }
  )
}
