// An edit to the report, and its translation into a change to each reader's view.
part proofs/patches, proofs/shapes

import ./redaction { Clearance, depth_after, view_from, view_of }
import ./symbols { balanced, Label, lowest_nesting, Symbol }

// One symbol before and after an edit. It has no `before` if it's added, and no `after` if it's
// removed.
pub data Step { before: Symbol?, after: Symbol? }

pub fn keep(symbol: Symbol) -> Step { Step { before: symbol, after: symbol } }
pub fn add(symbol: Symbol) -> Step { Step { before: none, after: symbol } }
pub fn remove(symbol: Symbol) -> Step { Step { before: symbol, after: none } }

// An edit to the stretch of a text that begins at `at`. The text is the report or a view of it.
pub type Patch {
  pub readonly at: Size,
  pub readonly before: List<Symbol> = [],
  pub readonly after: List<Symbol> = [],
  pub readonly steps: List<Step> = [],
}
  claim @before == befores(@steps) and @after == afters(@steps)

pub spec fn befores(steps: [Step]) -> [Symbol] {
  last = steps.last() else return []
  befores(steps[..steps.size - 1]) + listed(last.before)
}

pub spec fn afters(steps: [Step]) -> [Symbol] {
  last = steps.last() else return []
  afters(steps[..steps.size - 1]) + listed(last.after)
}

pub spec fn listed(symbol: Symbol?) -> [Symbol] {
  if symbol is some(one) { [one] } else { [] }
}

pub spec fn kept(text: [Symbol]) -> [Step] { text.map(symbol => keep(symbol)) }

pub fn Patch.new(at: Size) -> Patch { Patch { at } }

pub fn Patch.push(edit self, step: Step) {
  claim @at == old @at and @steps == old @steps + [step]
  claim @before == old @before + listed(step.before) and @after == old @after + listed(step.after)

  if step.before is some(symbol) { @before.push(symbol) }
  if step.after is some(symbol) { @after.push(symbol) }
  @steps.push(step)
}

pub fn Patch.keep_all(edit self, text: [Symbol]) {
  claim @at == old @at and @before == old @before + text and @after == old @after + text
  claim @steps == old @steps + kept(text)

  for symbol in text { @push(keep(symbol)) }
}

pub spec fn Patch.fits(self, text: [Symbol]) -> Bool {
  @at + @before.size <= text.size and text[@at..@at + @before.size] == @before
}

pub spec fn Patch.applied_to(self, text: [Symbol]) -> [Symbol] {
  if @fits(text) { text[..@at] + @after + text[@at + @before.size..] } else { text }
}

// The patch doesn't hide or expose any text that comes after it, for any reader.
pub spec fn Patch.is_contained(self) -> Bool {
  every clearance: Clearance, depth: Size {
    depth_after(@before, clearance, depth) == depth_after(@after, clearance, depth)
  }
}

// One part of a change to a view. `at` is a position in the view as the earlier parts have left it.
pub data Splice { at: Size, removed: List<Symbol>, added: List<Symbol> }

pub fn Splice.end(self) -> Int { @at + @removed.size }

// Where a position is after the splice. One that's not past the splice moves to just after it.
pub fn Splice.shift(self, position: Size) -> Size {
  max(position, @end()) - @removed.size + @added.size
}

pub fn Splice.has_only_letters(self) -> Bool {
  @removed.all(each => each is :letter(_)) and @added.all(each => each is :letter(_))
}

// What a client's screen shows after these splices, or none if one of them doesn't fit it.
pub spec fn spliced(screen: [Symbol], splices: [Splice]) -> [Symbol]? {
  last = splices.last() else return screen
  last.applied_to(try spliced(screen, splices[..splices.size - 1]))
}

pub spec fn Splice.applied_to(self, screen: [Symbol]) -> [Symbol]? {
  end = @at + @removed.size
  if end > screen.size or screen[@at..end] != @removed { return none }
  screen[..@at] + @added + screen[end..]
}

// Where the symbol that's at a position after these splices was before them, or none if they added
// it.
pub spec fn origin(splices: [Splice], position: Int) -> Int? {
  last = splices.last() else return position
  origin(splices[..splices.size - 1], try last.origin_of(position))
}

pub spec fn Splice.origin_of(self, position: Int) -> Int? {
  if position < @at { return position }
  if position < @at + @added.size { none } else { position - @added.size + @removed.size }
}

// Where the symbol that was at a position is after these splices, or none if they removed it.
pub spec fn destination(splices: [Splice], position: Int) -> Int? {
  last = splices.last() else return position
  last.destination_of(try destination(splices[..splices.size - 1], position))
}

pub spec fn Splice.destination_of(self, position: Int) -> Int? {
  if position < @at { return position }
  if position < @at + @removed.size { none } else { position - @removed.size + @added.size }
}

// The steps as a reader sees them, who starts at one depth before the edit and another after it.
pub spec fn seen_steps(steps: [Step], clearance: Clearance, before: Int, after: Int) -> [Step] {
  last = steps.last() else return []
  rest = steps[..steps.size - 1]
  seen = Step {
    before: seen_after(befores(rest), last.before, clearance, before),
    after: seen_after(afters(rest), last.after, clearance, after),
  }

  seen_steps(rest, clearance, before, after)
    + if seen.before is none and seen.after is none { [] } else { [seen] }
}

spec fn seen_after(start: [Symbol], symbol: Symbol?, clearance: Clearance, depth: Int) -> Symbol? {
  if depth_after(start, clearance, depth) > 0 { return none }
  if symbol is some(:open(label)) and not clearance.has(label) {
    Symbol.placeholder
  } else {
    symbol
  }
}

// A splice, as a proof builds one.
pub spec data Run { at: Int, removed: List<Symbol>, added: List<Symbol> }

pub spec fn as_runs(splices: [Splice]) -> [Run] {
  splices.map(splice => Run { at: splice.at, removed: splice.removed, added: splice.added })
}

// Steps that change something make one run, unless a symbol that stays comes between them.
spec fn runs_of(at: Int, steps: [Step]) -> [Run] {
  last = steps.last() else return []
  rest = steps[..steps.size - 1]
  runs = runs_of(at, rest)
  if last.before == last.after { runs } else { with_step(runs, at + afters(rest).size, last) }
}

spec fn with_step(runs: [Run], position: Int, step: Step) -> [Run] {
  if runs.last() is some(run) and run.at + run.added.size == position {
    return runs[..runs.size - 1] + [
      Run {
        at: run.at,
        removed: run.removed + listed(step.before),
        added: run.added + listed(step.after),
      },
    ]
  }

  runs + [Run { at: position, removed: listed(step.before), added: listed(step.after) }]
}

// What's sent for steps that begin at a position of a reader's view.
pub spec fn change_of(at: Int, seen: [Step]) -> [Run] {
  if befores(seen) == afters(seen) { [] } else { runs_of(at, seen) }
}

pub spec fn Patch.seen_by(self, report: [Symbol], reader: Clearance) -> [Run] {
  start = report.first_items(@at)
  depth = depth_after(start, reader, 0)
  change_of(view_of(start, reader).size, seen_steps(@steps, reader, depth, depth))
}

pub spec fn marking(label: Label, inside: [Symbol]) -> [Step] {
  [add(:open(label))] + kept(inside) + [add(:close)]
}

pub spec fn unmarking(label: Label, inside: [Symbol]) -> [Step] {
  [remove(:open(label))] + kept(inside) + [remove(:close)]
}

pub spec fn change_only_letters(steps: [Step]) -> Bool {
  every step in steps {
    step.before == step.after
      or (step.before is none | some(:letter(_)) and step.after is none | some(:letter(_)))
  }
}

// It changes only letters, or else only puts on or takes off one passage's marks.
pub spec fn Patch.is_simple(self) -> Bool {
  change_only_letters(@steps)
    or (@after.first() is some(:open(label))
      and balanced(@before)
      and @steps == marking(label, @before))
    or (@before.first() is some(:open(label))
      and balanced(@after)
      and @steps == unmarking(label, @after))
}

// The shapes that a change can have. In particular, none trades one label for another, which would
// go unnoticed when a late edit counts the passages around it.
pub spec fn is_orderly(screen: [Symbol], runs: [Run]) -> Bool {
  have_whole_passages(runs) or add_marks(screen, runs) or remove_marks(screen, runs)
}

pub spec fn have_whole_passages(runs: [Run]) -> Bool {
  every run in runs { balanced(run.removed) and balanced(run.added) }
}

pub spec fn add_marks(screen: [Symbol], runs: [Run]) -> Bool {
  runs is [first, second]
    and first.removed.size == 0
    and first.added is [:open(_)]
    and second.removed.size == 0
    and second.added is [:close]
    and 0 <= first.at < second.at - 1 <= screen.size
    and balanced(screen[first.at..second.at - 1])
}

pub spec fn remove_marks(screen: [Symbol], runs: [Run]) -> Bool {
  runs is [first, second]
    and first.removed is [:open(_)]
    and first.added.size == 0
    and second.removed is [:close]
    and second.added.size == 0
    and 0 <= first.at < second.at < screen.size
    and balanced(screen[first.at + 1..second.at + 1])
}

// **Rule 1.** A patch may run through a passage that's hidden from a reader before and after it.
// What it finds or does in there makes no difference to the steps that they see.
pub proof fn hidden_steps_are_unseen(
  left: [Step],
  hidden: [Step],
  right: [Step],
  reader: Clearance,
  depth: Size,
) {
  require depth_after(befores(left), reader, depth) > 0, balanced(befores(hidden))
  require depth_after(afters(left), reader, depth) > 0, balanced(afters(hidden))

  claim seen_steps(left + hidden + right, reader, depth, depth)
    == seen_steps(left + right, reader, depth, depth)

  before = depth_after(befores(left), reader, depth)
  after = depth_after(afters(left), reader, depth)
  redaction.balanced_keeps_depth(befores(hidden), reader, before)
  redaction.balanced_keeps_depth(afters(hidden), reader, after)
  nothing_seen(hidden, reader, before, after)
  seen_joined(hidden, right, reader, before, after)
  seen_joined(left, hidden + right, reader, depth, depth)
  seen_joined(left, right, reader, depth, depth)
}

// Returns the change that this patch to the report makes to one reader's view.
pub fn Patch.change_for(self, report: [Symbol], clearance: Clearance) -> List<Splice> {
  proved require @fits(report) and @is_contained()

  // **Rule 5.** The change turns the reader's old view into exactly their new one.
  claim spliced(view_of(report, clearance), result) == view_of(@applied_to(report), clearance)

  // **Rule 1.** A reader whose view stays the same isn't sent anything.
  claim result.is_empty() == (view_of(report, clearance) == view_of(@applied_to(report), clearance))

  // **Rule 1.** Even the way that it's cut up follows from just the steps that the reader can see.
  claim as_runs(result) == @seen_by(report, clearance)

  claim if @is_simple() { is_orderly(view_of(report, clearance), as_runs(result)) }

  place = redaction.place_after(report[..@at], clearance)
  seen = @redacted(place, clearance)

  spec screen = view_of(report, clearance)
  spec rest = report[@at + @before.size..]
  prove report == report[..@at] + @before + rest
  proof redaction.joined_three(report[..@at], @before, rest, clearance)
  proof redaction.joined_three(report[..@at], @after, rest, clearance)

  // The patch is contained, so the old and new views differ only in its redacted stretch.
  prove seen.fits(screen) and seen.applied_to(screen) == view_of(@applied_to(report), clearance)

  proof if @is_simple() {
    simple_looks_orderly(
      self,
      view_of(report[..@at], clearance),
      screen[seen.at + seen.before.size..],
      clearance,
      place.depth,
    )
  }

  if seen.before == seen.after { [] } else { seen.splices(proof_only(screen)) }
}

// Returns the same patch in a reader's positions, without what's hidden from them.
fn Patch.redacted(self, place: redaction.Place, clearance: Clearance) -> Patch {
  claim result.at == place.position
  claim result.steps == seen_steps(@steps, clearance, place.depth, place.depth)
  claim result.before == view_from(@before, clearance, place.depth)
  claim result.after == view_from(@after, clearance, place.depth)

  var seen = Patch(place.position), depth_before: Int = place.depth, depth_now: Int = place.depth
  for index, step in @steps {
    invariant seen.at == place.position
    invariant seen.steps == seen_steps(@steps[..index], clearance, place.depth, place.depth)
    invariant seen.before == view_from(befores(@steps[..index]), clearance, place.depth)
    invariant seen.after == view_from(afters(@steps[..index]), clearance, place.depth)
    invariant depth_before == depth_after(befores(@steps[..index]), clearance, place.depth)
    invariant depth_now == depth_after(afters(@steps[..index]), clearance, place.depth)

    var visible = Step { before: none, after: none }
    if step.before is some(symbol) {
      visible.before = redaction.shown(symbol, clearance, depth_before)
      depth_before = redaction.next_depth(symbol, clearance, depth_before)
    }

    if step.after is some(symbol) {
      visible.after = redaction.shown(symbol, clearance, depth_now)
      depth_now = redaction.next_depth(symbol, clearance, depth_now)
    }

    if visible.before is not none or visible.after is not none { seen.push(visible) }
  }

  seen
}

// Returns one splice for each run of steps that change something.
fn Patch.splices(self, screen: ProofOnly<List<Symbol>>) -> List<Splice> {
  proved require @fits(screen)
  claim spliced(screen, result) == @applied_to(screen)
  claim as_runs(result) == runs_of(@at, @steps)

  spec start = screen[..@at]
  spec end = screen[@at + @before.size..]
  var splices = List<Splice>(), position: Size = @at
  for index, step in @steps {
    invariant position == @at + afters(@steps[..index]).size
    invariant spliced(screen, splices)
      == start + afters(@steps[..index]) + befores(@steps[index..]) + end

    proof first_step(@steps[index..])
    if step.before != step.after { record(edit splices, position, step, screen) }
    if step.after is not none { position += 1 }
  }

  splices
}

// Adds a step to the last splice if it comes straight after it, and otherwise to a new one.
fn record(edit splices: List<Splice>, position: Size, step: Step, screen: ProofOnly<List<Symbol>>) {
  spec end = position + listed(step.before).size
  claim if spliced(screen, old splices) is some(text)
      and end <= text.size
      and text[position..end] == listed(step.before) {
    spliced(screen, splices) == text[..position] + listed(step.after) + text[end..]
  }

  claim as_runs(splices) == with_step(as_runs(old splices), position, step)

  if not (splices.last() is some(last) and last.at + last.added.size == position) {
    splices.push(Splice { at: position, removed: [], added: [] })
  }

  edit splice = splices[splices.size - 1]
  if step.before is some(symbol) { splice.removed.push(symbol) }
  if step.after is some(symbol) { splice.added.push(symbol) }
}
