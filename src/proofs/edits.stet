// Lemmas about edits.
part of edits

proof fn safe_patch(patch: Patch, report: [Symbol], writer: Clearance) {
  require is_safe(patch, report, writer)

  claim hidden_from(patch.applied_to(report), writer, 0) == hidden_from(report, writer, 0)
  claim if balanced(report) { balanced(patch.applied_to(report)) }

  start = report[..patch.at]
  end = report[patch.at + patch.before.size..]
  redaction.joined_three(start, patch.before, end, writer)
  redaction.joined_three(start, patch.after, end, writer)
  symbols.nesting_joined(start, patch.before)
  symbols.nesting_joined(start + patch.before, end)
  symbols.nesting_joined(start, patch.after)
  symbols.nesting_joined(start + patch.after, end)
}

proof fn typing_between(start: [Symbol], typed: [Symbol], end: [Symbol], writer: Clearance) {
  require depth_after(start, writer, 0) == 0, every symbol in typed { symbol is :letter(_) }

  claim is_interchangeable([], typed, writer)
  claim view_of(start + end, writer) == view_of(start, writer) + view_of(end, writer)
  claim view_of(start + typed + end, writer)
    == view_of(start, writer) + typed + view_of(end, writer)
  claim every reader: Clearance {
    if depth_after(view_of(start, writer), reader, 0) > 0 {
      view_of(start + typed + end, reader) == view_of(start + end, reader)
    }
  } by {
    redaction.depth_through_view(start, writer, reader)
    redaction.balanced_keeps_depth(typed, reader, depth_after(start, reader, 0))
    redaction.joined(start, end, reader, 0)
    redaction.joined_three(start, typed, end, reader)
  }

  redaction.only_letters(typed, writer, 0)
  redaction.joined_three(start, typed, end, writer)
}

// Keeping any symbol, or deleting a letter that the writer can see, is safe.
proof fn one_more(before: [Symbol], after: [Symbol], symbol: Symbol, writer: Clearance) {
  require is_interchangeable(before, after, writer)

  claim is_interchangeable(before + [symbol], after + [symbol], writer)
  claim if symbol is :letter(_) and depth_after(before, writer, 0) == 0 {
    is_interchangeable(before + [symbol], after, writer)
  }
}

proof fn one_more_step(
  steps: [Step],
  symbol: Symbol,
  is_deleted: Bool,
  writer: Clearance,
  start: Int,
  chosen: [Span],
) {
  spec before = patches.befores(steps)
  spec depth = depth_after(before, writer, 0)

  require depth_after(patches.afters(steps), writer, 0) == depth
  require seen_steps(steps, writer, 0, 0) == deleting(view_of(before, writer), start, chosen)
  require is_deleted
    == (depth == 0
      and symbol is :letter(_)
      and any_has(chosen, start + view_of(before, writer).size))

  spec step = if is_deleted { patches.remove(symbol) } else { patches.keep(symbol) }
  claim seen_steps(steps + [step], writer, 0, 0)
    == deleting(view_of(before + [symbol], writer), start, chosen)
}

proof fn deletion_splits(left: [Symbol], right: [Symbol], start: Int, chosen: [Span]) {
  claim without_letters(left + right, start, chosen)
    == without_letters(left, start, chosen) + without_letters(right, start + left.size, chosen)

  if right.size > 0 {
    deletion_splits(left, right[..right.size - 1], start, chosen)
  }
}

proof fn nothing_chosen(part: [Symbol], start: Int, chosen: [Span]) {
  require every span in chosen { span.to <= start or start + part.size <= span.from }

  claim without_letters(part, start, chosen) == part

  if part.size > 0 { nothing_chosen(part[..part.size - 1], start, chosen) }
}

proof fn deletion_stays_within(screen: [Symbol], extent: Span, chosen: [Span]) {
  require extent.to <= screen.size
  require every span in chosen { extent.from <= span.from and span.to <= extent.to }

  spec left = screen[..extent.from]
  spec middle = screen[extent.from..extent.to]
  spec right = screen[extent.to..]
  claim without_letters(screen, 0, chosen)
    == left + without_letters(middle, extent.from, chosen) + right

  deletion_splits(left, middle, 0, chosen)
  nothing_chosen(left, 0, chosen)
}

// Putting a pair of marks around balanced text, or taking them off, affects nothing outside them.
proof fn marks_are_safe(label: Label, inside: [Symbol], writer: Clearance) {
  require balanced(inside), writer.has(label)

  spec whole = passage(label, inside)
  claim balanced(whole) and hidden_from(whole, writer, 0) == hidden_from(inside, writer, 0)
  claim depth_after(whole, writer, 0) == depth_after(inside, writer, 0)
  claim every reader: Clearance, depth: Size {
    depth_after(whole, reader, depth) == depth_after(inside, reader, depth)
  } by {
    redaction.whole_passage(label, inside, reader, depth)
    redaction.balanced_keeps_depth(inside, reader, depth)
  }

  redaction.whole_passage(label, inside, writer, 0)
  redaction.balanced_keeps_depth(inside, writer, 0)
}

proof fn typing_is_seen(steps: [Step], writer: Clearance) {
  require every step in steps { step.before is none and step.after is some(:letter(_)) }

  claim seen_steps(steps, writer, 0, 0) == steps
  claim depth_after(patches.afters(steps), writer, 0) == 0

  if steps.size > 0 { typing_is_seen(steps[..steps.size - 1], writer) }
}
