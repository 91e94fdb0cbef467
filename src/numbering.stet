// The revision numbers that one connection is sent.
//
// A feed's own revision counts changes that a client may never have been sent, such as each key of
// a passage that was hidden before they signed in. So a connection's numbers count just its own
// views and changes. They start at random, so that one from another connection is stale.
import ./feeds { Revision }

// Tests replace this, to compare what two connections are sent.
pub port FirstNumber {
  draw() -> Int
}

default FirstNumber = AtRandom {}

type AtRandom {}

AtRandom is FirstNumber {
  // This leaves room to count up in a client whose numbers are floats.
  fn draw(self) -> Int { Random.below(1 << 48) }
}

// A revision as a client knows it. Messages take these, so a feed's revision can't be sent.
pub type Number = distinct Int

pub type Numbering {
  next: Int,                        // The number for the next view or change.
  pub readonly sent: Revision = 0,  // The revision that the client has been brought up to.

  // The earliest revision that the next edit may name. A client that edits again without waiting
  // for its answer has to guess at positions, and a wrong guess could land outside a passage.
  earliest: Revision = 0,
}
  claim @earliest <= @sent

pub fn Numbering.new() -> Numbering { Numbering { next: FirstNumber.draw() } }

// The number that the client was sent for a revision, from `earliest` to `sent`.
fn Numbering.number_of(self, revision: Revision) -> Number {
  Number(@next - 1 - (@sent - revision))
}

// The client's next edit may name this number, and means this revision by it.
pub spec fn Numbering.means(self, number: Number, revision: Revision) -> Bool {
  @earliest <= revision <= @sent and Int(number) == @next - 1 - (@sent - revision)
}

// Returns the revision that a client means by a number, or none if their next edit may not name it.
pub fn Numbering.revision_for(self, number: Number) -> Revision? {
  claim every revision: Revision { (result == revision) == @means(number, revision) }

  if not (Int(@number_of(@earliest)) <= Int(number) < @next) { return none }
  @sent - (@next - 1 - Int(number))
}

// Each of these returns the number for a message that's about to be sent.

pub fn Numbering.for_view(edit self, revision: Revision) -> Number {
  // **Secrecy.** A view takes the next number, however many changes the client wasn't sent.
  claim Int(result) == old @next and @next == old @next + 1
  claim @earliest == revision and @sent == revision and @number_of(revision) == result

  self = Numbering { next: @next + 1, sent: revision, earliest: revision }
  @number_of(@sent)
}

pub fn Numbering.for_change(edit self) -> Number {
  claim Int(result) == old @next and @next == old @next + 1
  claim @earliest == old @earliest and @sent == old @sent + 1 and @number_of(@sent) == result

  @next += 1
  @sent += 1
  @number_of(@sent)
}

// If a whole view has been sent since the edit was saved, it's the first to have the edit in it.
pub fn Numbering.for_done(edit self, saved: Revision) -> Number {
  require saved <= @sent
  claim @next == old @next and @sent == old @sent
  claim saved <= @earliest and @number_of(@earliest) == result

  @earliest = max(@earliest, saved)
  @number_of(@earliest)
}

pub fn Numbering.for_refusal(edit self) -> Number {
  claim @next == old @next and @sent == old @sent
  claim @earliest == @sent and @number_of(@sent) == result

  @earliest = @sent
  @number_of(@sent)
}
