// The revision numbers that one connection is sent.
//
// A feed's own revision counts changes that a client may never have been sent, such as each key of
// a passage that was hidden before they signed in. So a connection's numbers count just its own
// views and changes.
//
// They start at random, and again at each answer. So an edit is stale if it comes from another
// connection, or was sent before the answer to the last one.
import ./feeds { Revision }
import ./refusal { Refusal }

// Tests replace this, to compare what two connections are sent.
pub port FreshNumber {
  draw() -> Int
}

default FreshNumber = AtRandom {}

type AtRandom {}

AtRandom is FreshNumber {
  // This leaves room to count up in a client whose numbers are floats.
  fn draw(self) -> Int { Random.below(1 << 48) }
}

// A revision as a client knows it. Messages take these, so a feed's revision can't be sent.
pub type Number = distinct Int

pub type Numbering {
  next: Int,                        // The number for the next view or change.
  pub readonly sent: Revision = 0,  // The revision that the client has been brought up to.

  // The revision of the last answer or view, which is the earliest that the next edit may name.
  earliest: Revision = 0,
}
  claim @earliest <= @sent

pub fn Numbering.new() -> Numbering { Numbering { next: FreshNumber.draw() } }

// The client's next edit may name this number, and means this revision by it.
pub spec fn Numbering.means(self, number: Number, revision: Revision) -> Bool {
  @earliest <= revision <= @sent and Int(number) == @next - 1 - (@sent - revision)
}

// Returns the revision that a client means by a number, if their next edit may name it.
pub fn Numbering.revision_for(self, number: Number) -> Revision {
  claim every revision: Revision {
    (succeeds and result == revision) == @means(number, revision)
  }

  claim if fails { fails Refusal.stale }

  latest = @next - 1
  if not (latest - (@sent - @earliest) <= Int(number) <= latest) { fail Refusal.stale }
  @sent - (latest - Int(number))
}

// The client's next edit may name this number and no other. It stands for all that they've been
// sent.
spec fn Numbering.accepts_only(self, number: Number) -> Bool {
  every named: Number, revision: Revision {
    @means(named, revision) == (named == number and revision == @sent)
  }
}

// Each of these returns the number for a message that's about to be sent.

pub fn Numbering.for_view(edit self, revision: Revision) -> Number {
  // **Rule 1.** A view takes the next number, however many changes the client wasn't sent.
  claim Int(result) == old @next and @next == old @next + 1
  claim @sent == revision and @accepts_only(result)

  self = Numbering { next: @next + 1, sent: revision, earliest: revision }
  Number(@next - 1)
}

pub fn Numbering.for_change(edit self) -> Number {
  claim Int(result) == old @next and @next == old @next + 1
  claim @earliest == old @earliest and @sent == old @sent + 1 and @means(result, @sent)

  @next += 1
  @sent += 1
  Number(@next - 1)
}

// A client that edits again without waiting for its answer has to guess at positions, and a wrong
// guess could land outside a passage. It can't guess this number.
pub fn Numbering.for_answer(edit self) -> Number {
  // **Rule 7.** Once an answer has its number, no earlier one can be used.
  claim last FreshNumber.draw returned drawn and Int(result) == drawn
  claim @next == Int(result) + 1
  claim @sent == old @sent and @accepts_only(result)

  fresh = FreshNumber.draw()
  @next = fresh + 1
  @earliest = @sent
  Number(fresh)
}

// The answer to an edit that was saved stands for a view with that edit in it.
pub fn Numbering.for_done(edit self, saved: Revision) -> Number {
  require saved <= @sent
  claim @sent == old @sent and @accepts_only(result)

  @for_answer()
}
