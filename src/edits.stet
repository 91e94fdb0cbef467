// Translates an edit from a writer's positions into a patch to the report. Nothing here changes the
// report, and an edit that's refused gives no patch.
part proofs/edits

import ./patches { change_of, marking, Patch, Run, seen_steps, Step, unmarking }
import ./redaction { Clearance, depth_after, hidden_from, is_hidden_at, passage, view_of }
import ./refusal { Refusal }
import ./spans { any_has, Span }
import ./symbols { balanced, is_passage, Label, lowest_nesting, nesting_of, Symbol }

// An edit, in the positions of the writer's view.
pub type Edit =
  | insert(at: Size, letters: List<Char>)
  | delete(chosen: List<Span>)
  | hide(span: Span, label: Label)
  | release(span: Span)

// Why an edit has to be refused, or none if it has to be accepted.
pub spec fn refusal_for(screen: [Symbol], writer: Clearance, change: Edit) -> Refusal? {
  match change {
    :insert(at, _) => if at > screen.size { :out_of_range } else { none }
    :delete(chosen) => if any span in chosen { span.to > screen.size } {
      :out_of_range
    } else {
      none
    }
    :hide(span, label) => {
      if not writer.has(label) { return :not_cleared }
      if span.to > screen.size { return :out_of_range }
      if balanced(screen[span.from..span.to]) { none } else { :crosses_passage }
    }
    :release(span) => {
      if span.to > screen.size { return :out_of_range }
      if is_passage(screen[span.from..span.to]) { none } else { :not_a_passage }
    }
  }
}

// What the writer means their screen to show after an edit.
pub spec fn intended(screen: [Symbol], change: Edit) -> [Symbol] {
  match change {
    :insert(at, letters) if at <= screen.size =>
      screen[..at] + letters.map(letter => Symbol.letter(letter)) + screen[at..]
    :delete(chosen) => without_letters(screen, 0, chosen)
    :hide(span, label) if span.to <= screen.size =>
      screen[..span.from] + passage(label, screen[span.from..span.to]) + screen[span.to..]
    :release(span) if span.from + 2 <= span.to <= screen.size =>
      screen[..span.from] + screen[span.from + 1..span.to - 1] + screen[span.to..]
    else => screen
  }
}

// The change that a writer is sent for their own edit.
pub spec fn echo_of(screen: [Symbol], change: Edit) -> [Run] {
  match change {
    :insert(at, letters) => change_of(at, letters.map(letter => patches.add(:letter(letter))))
    :delete(chosen) if spans.extent_of(chosen).to <= screen.size => {
      extent = spans.extent_of(chosen)
      change_of(extent.from, deleting(screen[extent.from..extent.to], extent.from, chosen))
    }
    :hide(span, label) if span.to <= screen.size =>
      change_of(span.from, marking(label, screen[span.from..span.to]))
    :release(span)
      if span.from + 2 <= span.to <= screen.size and screen[span.from] is :open(label) =>
        change_of(span.from, unmarking(label, screen[span.from + 1..span.to - 1]))
    else => []
  }
}

spec fn deleting(part: [Symbol], start: Int, chosen: [Span]) -> [Step] {
  last = part.last() else return []
  is_deleted = last is :letter(_) and any_has(chosen, start + part.size - 1)
  deleting(part[..part.size - 1], start, chosen)
    + [if is_deleted { patches.remove(last) } else { patches.keep(last) }]
}

pub fn translate(report: [Symbol], writer: Clearance, change: Edit) -> Patch {
  spec screen = view_of(report, writer)
  claim if succeeds {
    result.fits(report) and result.is_contained() and result.is_simple()
  }

  // **Rule 1.** Whether it's refused, and why, depends only on the writer's view and labels.
  claim if balanced(report) {
    if refusal_for(screen, writer, change) is some(reason) { fails reason } else { succeeds }
  }

  // **Rule 4.** The writer's view changes in just the way that they asked for.
  claim if succeeds {
    view_of(result.applied_to(report), writer) == intended(screen, change)
  }

  // What they're sent for it is worked out from their view alone.
  claim if succeeds { result.seen_by(report, writer) == echo_of(screen, change) }

  // They can see all that they add or remove.
  claim if succeeds {
    result.after.size - result.before.size == intended(screen, change).size - screen.size
  }

  // **Rule 3.** Words make no difference to anyone from whom their place is hidden.
  claim if succeeds and change is :insert(at, _) {
    at <= screen.size and every reader: Clearance {
      if is_hidden_at(screen, at, reader) {
        view_of(result.applied_to(report), reader) == view_of(report, reader)
      }
    }
  }

  // **Rule 2.** No edit changes anything behind the writer's placeholders.
  claim if succeeds {
    hidden_from(result.applied_to(report), writer, 0) == hidden_from(report, writer, 0)
  }

  // Every passage still has both of its marks.
  claim if succeeds and balanced(report) { balanced(result.applied_to(report)) }

  patch = match change {
    :insert(at, letters) => insert(report, writer, at, letters)
    :delete(chosen) => delete(report, writer, chosen)
    :hide(span, label) => hide(report, writer, span, label)
    :release(span) => release(report, writer, span)
  }

  proof safe_patch(patch, report, writer)
  patch
}

// What every kind of edit has to show about its own stretch of the report.
spec fn is_safe(patch: Patch, report: [Symbol], writer: Clearance) -> Bool {
  patch.fits(report)
    and patch.is_simple()
    and depth_after(report[..patch.at], writer, 0) == 0
    and is_interchangeable(patch.before, patch.after, writer)
}

// One text can take the other's place with no effect on what the writer can't see, or on the
// passages around it.
spec fn is_interchangeable(before: [Symbol], after: [Symbol], writer: Clearance) -> Bool {
  depth_after(after, writer, 0) == depth_after(before, writer, 0)
    and hidden_from(after, writer, 0) == hidden_from(before, writer, 0)
    and nesting_of(after) == nesting_of(before)
    and lowest_nesting(after) == lowest_nesting(before)
    and every reader: Clearance, depth: Size {
      depth_after(before, reader, depth) == depth_after(after, reader, depth)
    }
}

fn insert(report: [Symbol], writer: Clearance, at: Size, letters: [Char]) -> Patch {
  spec screen = view_of(report, writer)
  spec typed = letters.map(letter => Symbol.letter(letter))
  spec steps = letters.map(letter => patches.add(:letter(letter)))
  claim if succeeds { is_safe(result, report, writer) }

  // The writer can type anywhere in their view, and sees the words just where they typed them.
  claim if balanced(report) { succeeds == (at <= screen.size) }
  claim if fails { fails Refusal.out_of_range }
  claim if succeeds { result.before.is_empty() and result.after == typed }
  claim if succeeds { result.seen_by(report, writer) == change_of(at, steps) }
  claim if succeeds {
    at <= screen.size
      and view_of(result.applied_to(report), writer) == screen[..at] + typed + screen[at..]
  }

  // **Rule 3.** Words typed inside a passage make no difference to anyone who isn't cleared for it.
  claim if succeeds {
    every reader: Clearance {
      if is_hidden_at(screen, at, reader) {
        view_of(result.applied_to(report), reader) == view_of(report, reader)
      }
    }
  }

  prove if balanced(report) { depth_after(report, writer, 0) == 0 } by {
    redaction.balanced_keeps_depth(report, writer, 0)
  }

  index = redaction.locate(report, writer, at) else fail Refusal.out_of_range
  var patch = Patch(index)
  for count, letter in letters {
    invariant patch.at == index and patch.before.is_empty() and patch.after == typed[..count]
    invariant patch.steps == steps[..count]

    patch.push(patches.add(:letter(letter)))
  }

  proof typing_is_seen(patch.steps, writer)
  proof typing_between(report[..index], typed, report[index..], writer)
  prove screen[..at] == view_of(report[..index], writer)
  patch
}

// What's left of the part of a screen that begins at `start`, without the letters that were chosen.
spec fn without_letters(part: [Symbol], start: Int, chosen: [Span]) -> [Symbol] {
  last = part.last() else return []
  is_deleted = last is :letter(_) and any_has(chosen, start + part.size - 1)
  without_letters(part[..part.size - 1], start, chosen) + if is_deleted { [] } else { [last] }
}

fn delete(report: [Symbol], writer: Clearance, chosen: [Span]) -> Patch {
  spec screen = view_of(report, writer)
  claim if succeeds { is_safe(result, report, writer) }

  // **Rule 2, Rule 4.** The chosen letters leave the writer's view, and every mark and placeholder
  // stays.
  claim if balanced(report) {
    succeeds == every span in chosen { span.to <= screen.size }
  }

  claim if fails { fails Refusal.out_of_range }
  claim if succeeds {
    result.after.size - result.before.size == without_letters(screen, 0, chosen).size - screen.size
  }

  claim if succeeds {
    view_of(result.applied_to(report), writer) == without_letters(screen, 0, chosen)
  }

  claim if succeeds {
    result.seen_by(report, writer) == echo_of(screen, :delete(chosen))
  }

  extent = spans.extent_of(chosen)
  (index, text) = select(report, writer, extent)
  is_chosen = spans.mask_of(chosen, extent)

  var patch = Patch(index), position = 0, depth = 0
  for count, symbol in text {
    invariant patch.at == index and patch.before == text[..count]
    invariant patches.change_only_letters(patch.steps)
    invariant position == view_of(patch.before, writer).size
    invariant patch.before.size - patch.after.size == position - view_of(patch.after, writer).size
    invariant depth == depth_after(patch.before, writer, 0)
    invariant seen_steps(patch.steps, writer, 0, 0)
      == deleting(view_of(patch.before, writer), extent.from, chosen)
    invariant is_interchangeable(patch.before, patch.after, writer)
    invariant view_of(patch.after, writer)
      == without_letters(view_of(patch.before, writer), extent.from, chosen)

    spec earlier = patch
    is_deleted = depth == 0 and symbol is :letter(_) and is_chosen[position]
    patch.push(if is_deleted { patches.remove(symbol) } else { patches.keep(symbol) })
    proof one_more_step(earlier.steps, symbol, is_deleted, writer, extent.from, chosen)
    proof one_more(earlier.before, earlier.after, symbol, writer)
    if depth == 0 { position += 1 }
    depth = redaction.next_depth(symbol, writer, depth)
  }

  proof redaction.joined_three(report[..index], patch.after, report[index + text.size..], writer)
  proof deletion_stays_within(screen, extent, chosen)
  patch
}

fn hide(report: [Symbol], writer: Clearance, span: Span, label: Label) -> Patch {
  spec screen = view_of(report, writer)
  claim if succeeds { is_safe(result, report, writer) }

  // Whether it's refused depends only on what the writer can see.
  claim if balanced(report) {
    if refusal_for(screen, writer, :hide(span, label)) is some(reason) {
      fails reason
    } else {
      succeeds
    }
  }

  // The text that the writer chose becomes a passage, and stays as it was.
  claim if succeeds { covers(result.at, result.before, report, writer, span) }
  claim if succeeds { result.after == passage(label, result.before) }
  claim if succeeds {
    view_of(result.applied_to(report), writer) == intended(screen, :hide(span, label))
      and result.seen_by(report, writer) == echo_of(screen, :hide(span, label))
  }

  if not writer.has(label) { fail Refusal.not_cleared }
  (index, chosen) = select(report, writer, span)
  proof redaction.view_keeps_nesting(chosen, writer)
  if not symbols.is_balanced(chosen) { fail Refusal.crosses_passage }

  var patch = Patch(index)
  patch.push(patches.add(:open(label)))
  patch.keep_all(chosen)
  patch.push(patches.add(:close))

  proof marks_are_safe(label, chosen, writer)
  proof patches.marking_in_view(label, chosen, writer)
  proof redaction.whole_passage(label, chosen, writer, 0)
  proof redaction.joined_three(report[..index], patch.after, report[index + chosen.size..], writer)
  patch
}

fn release(report: [Symbol], writer: Clearance, span: Span) -> Patch {
  spec screen = view_of(report, writer)
  claim if succeeds { is_safe(result, report, writer) }

  // Whether it's refused depends only on what the writer can see.
  claim if balanced(report) {
    if refusal_for(screen, writer, :release(span)) is some(reason) {
      fails reason
    } else {
      succeeds
    }
  }

  // Only the two marks go, and only if the writer is cleared for them. Passages inside it stay.
  claim if succeeds { covers(result.at, result.before, report, writer, span) }
  claim if succeeds {
    result.before.first() is some(:open(label))
      and writer.has(label)
      and result.before == passage(label, result.after)
  }

  claim if succeeds {
    view_of(result.applied_to(report), writer) == intended(screen, :release(span))
      and result.seen_by(report, writer) == echo_of(screen, :release(span))
  }

  (index, chosen) = select(report, writer, span)
  proof redaction.seen_as_passage(chosen, writer)
  if chosen.size < 2 or chosen[chosen.size - 1] is not :close { fail Refusal.not_a_passage }
  :open(label) = chosen[0] else fail Refusal.not_a_passage
  inside = chosen[1..chosen.size - 1]
  if not writer.has(label) or not symbols.is_balanced(inside) { fail Refusal.not_a_passage }

  var patch = Patch(index)
  patch.push(patches.remove(:open(label)))
  patch.keep_all(inside)
  patch.push(patches.remove(:close))

  proof marks_are_safe(label, inside, writer)
  proof patches.unmarking_in_view(label, inside, writer)
  proof redaction.whole_passage(label, inside, writer, 0)
  proof redaction.joined_three(report[..index], inside, report[index + chosen.size..], writer)
  patch
}

// `text` is the stretch of the report at `index` that the writer sees as `span`.
spec fn covers(
  index: Size,
  text: [Symbol],
  report: [Symbol],
  writer: Clearance,
  span: Span,
) -> Bool {
  screen = view_of(report, writer)
  index + text.size <= report.size
    and report[index..index + text.size] == text
    and depth_after(report[..index], writer, 0) == 0
    and depth_after(text, writer, 0) == 0
    and span.to <= screen.size
    and view_of(report[..index], writer) == screen[..span.from]
    and view_of(text, writer) == screen[span.from..span.to]
    and view_of(report[index + text.size..], writer) == screen[span.to..]
}

// Returns the stretch of the report that the writer sees as this span, and its index.
fn select(report: [Symbol], writer: Clearance, span: Span) -> (Size, [Symbol]) {
  claim if succeeds { covers(result.0, result.1, report, writer, span) }
  claim if balanced(report) { succeeds == (span.to <= view_of(report, writer).size) }
  claim if fails { fails Refusal.out_of_range }

  prove if balanced(report) { depth_after(report, writer, 0) == 0 } by {
    redaction.balanced_keeps_depth(report, writer, 0)
  }

  index = redaction.locate(report, writer, span.from) else fail Refusal.out_of_range
  rest = report[index..]
  proof redaction.joined(report[..index], rest, writer, 0)
  size = redaction.locate(rest, writer, span.size()) else fail Refusal.out_of_range
  proof redaction.joined(rest[..size], rest[size..], writer, 0)
  (index, rest[..size])
}
