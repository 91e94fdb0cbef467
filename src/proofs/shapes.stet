// Lemmas about the shape that each kind of patch has in a reader's view.
part of patches

pub proof fn kept_sides(text: [Symbol]) {
  claim befores(kept(text)) == text and afters(kept(text)) == text

  if text.size > 0 { kept_sides(text[..text.size - 1]) }
}

proof fn kept_in_view(text: [Symbol], reader: Clearance) {
  claim seen_steps(kept(text), reader, 0, 0) == kept(view_of(text, reader))

  if text.size > 0 {
    rest = text[..text.size - 1]
    kept_sides(rest)
    kept_in_view(rest, reader)
  }
}

spec fn all_change(steps: [Step]) -> Bool {
  every step in steps { step.before != step.after }
}

// Text that's hidden on one side of an edit is only seen to come or to go.
proof fn kept_on_one_side(text: [Symbol], reader: Clearance, before: Int, after: Int) {
  require lowest_nesting(text) == 0, before > 0 or after > 0

  claim all_change(seen_steps(kept(text), reader, before, after))

  if text.size > 0 {
    rest = text[..text.size - 1]
    kept_sides(rest)
    redaction.never_surfaces(rest, reader, max(before, after))
    kept_on_one_side(rest, reader, before, after)
  }
}

// How a reader sees marks put on or taken off, with or without clearance for them.
pub proof fn marking_in_view(label: Label, inside: [Symbol], reader: Clearance) {
  require balanced(inside)

  spec seen = seen_steps(marking(label, inside), reader, 0, 0)
  claim if reader.has(label) {
    seen == marking(label, view_of(inside, reader))
  } else {
    all_change(seen)
  }

  first = [add(:open(label))]
  depth = if reader.has(label) { 0 } else { 1 }
  kept_sides(inside)
  kept_in_view(inside, reader)
  kept_on_one_side(inside, reader, 0, 1)
  redaction.balanced_keeps_depth(inside, reader, 0)
  redaction.balanced_keeps_depth(inside, reader, depth)
  seen_joined(kept(inside), [add(:close)], reader, 0, depth)
  seen_joined(first, kept(inside) + [add(:close)], reader, 0, 0)
}

pub proof fn unmarking_in_view(label: Label, inside: [Symbol], reader: Clearance) {
  require balanced(inside)

  spec seen = seen_steps(unmarking(label, inside), reader, 0, 0)
  claim if reader.has(label) {
    seen == unmarking(label, view_of(inside, reader))
  } else {
    all_change(seen)
  }

  first = [remove(:open(label))]
  depth = if reader.has(label) { 0 } else { 1 }
  kept_sides(inside)
  kept_in_view(inside, reader)
  kept_on_one_side(inside, reader, 1, 0)
  redaction.balanced_keeps_depth(inside, reader, 0)
  redaction.balanced_keeps_depth(inside, reader, depth)
  seen_joined(kept(inside), [remove(:close)], reader, depth, 0)
  seen_joined(first, kept(inside) + [remove(:close)], reader, 0, 0)
}

pub proof fn letters_in_view(steps: [Step], reader: Clearance, depth: Size) {
  require change_only_letters(steps)

  claim depth_after(befores(steps), reader, depth) == depth_after(afters(steps), reader, depth)
  claim change_only_letters(seen_steps(steps, reader, depth, depth))

  if steps.size > 0 { letters_in_view(steps[..steps.size - 1], reader, depth) }
}

proof fn letter_runs(at: Int, steps: [Step]) {
  require change_only_letters(steps)

  claim have_whole_passages(runs_of(at, steps))

  if steps.size > 0 { letter_runs(at, steps[..steps.size - 1]) }
}

proof fn one_run(at: Int, steps: [Step]) {
  require all_change(steps), steps.size > 0

  claim runs_of(at, steps) == [Run { at, removed: befores(steps), added: afters(steps) }]

  if steps.size > 1 { one_run(at, steps[..steps.size - 1]) }
}

proof fn kept_adds_no_run(at: Int, steps: [Step], text: [Symbol]) {
  claim runs_of(at, steps + kept(text)) == runs_of(at, steps)

  if text.size > 0 {
    rest = text[..text.size - 1]
    kept_adds_no_run(at, steps, rest)
  }
}

proof fn two_runs(at: Int, first: Step, inside: [Symbol], last: Step) {
  require first.before != first.after, last.before != last.after, inside.size > 0

  claim runs_of(at, [first] + kept(inside) + [last]) == [
    Run { at, removed: listed(first.before), added: listed(first.after) },
    Run {
      at: at + listed(first.after).size + inside.size,
      removed: listed(last.before),
      added: listed(last.after),
    },
  ]

  kept_adds_no_run(at, [first], inside)
  kept_sides(inside)
  steps_joined([first], kept(inside))
}

proof fn simple_looks_orderly(
  patch: Patch,
  left: [Symbol],
  right: [Symbol],
  reader: Clearance,
  depth: Size,
) {
  require patch.is_simple()

  spec seen = seen_steps(patch.steps, reader, depth, depth)
  claim is_orderly(left + befores(seen) + right, change_of(left.size, seen))

  if change_only_letters(patch.steps) {
    letters_in_view(patch.steps, reader, depth)
    letter_runs(left.size, seen)
  } else if patch.after.first() is some(:open(label))
      and balanced(patch.before)
      and patch.steps == marking(label, patch.before) {
    marking_looks_orderly(label, patch.before, left, right, reader, depth)
  } else if patch.before.first() is some(:open(label)) {
    unmarking_looks_orderly(label, patch.after, left, right, reader, depth)
  }
}

pub proof fn marks_sides(label: Label, inside: [Symbol]) {
  spec whole = redaction.passage(label, inside)
  claim befores(marking(label, inside)) == inside and afters(marking(label, inside)) == whole
  claim befores(unmarking(label, inside)) == whole and afters(unmarking(label, inside)) == inside

  kept_sides(inside)
  steps_joined([add(:open(label))], kept(inside))
  steps_joined([remove(:open(label))], kept(inside))
}

// With its marks or without them, a passage looks balanced from anywhere.
proof fn passage_looks_balanced(label: Label, inside: [Symbol], reader: Clearance, depth: Size) {
  require balanced(inside)

  spec whole = redaction.passage(label, inside)
  claim balanced(view_from(inside, reader, depth)) and balanced(view_from(whole, reader, depth))
  claim if depth > 0 {
    view_from(inside, reader, depth) == view_from(whole, reader, depth)
  }

  redaction.whole_passage(label, inside, reader, depth)
  redaction.balanced_keeps_depth(inside, reader, depth)
  redaction.balanced_keeps_depth(whole, reader, depth)
  redaction.view_keeps_nesting(inside, reader)
  redaction.view_keeps_nesting(whole, reader)
}

proof fn marking_looks_orderly(
  label: Label,
  inside: [Symbol],
  left: [Symbol],
  right: [Symbol],
  reader: Clearance,
  depth: Size,
) {
  require balanced(inside)

  spec seen = seen_steps(marking(label, inside), reader, depth, depth)
  claim is_orderly(left + befores(seen) + right, change_of(left.size, seen))

  shown = view_of(inside, reader)
  marks_sides(label, inside)
  seen_sides(marking(label, inside), reader, depth, depth)
  passage_looks_balanced(label, inside, reader, depth)
  if depth == 0 and befores(seen) != afters(seen) {
    marking_in_view(label, inside, reader)
    if reader.has(label) and shown.size > 0 {
      two_runs(left.size, add(:open(label)), shown, add(:close))
    } else {
      one_run(left.size, seen)
    }
  }
}

proof fn unmarking_looks_orderly(
  label: Label,
  inside: [Symbol],
  left: [Symbol],
  right: [Symbol],
  reader: Clearance,
  depth: Size,
) {
  require balanced(inside)

  spec seen = seen_steps(unmarking(label, inside), reader, depth, depth)
  claim is_orderly(left + befores(seen) + right, change_of(left.size, seen))

  shown = view_of(inside, reader)
  marks_sides(label, inside)
  seen_sides(unmarking(label, inside), reader, depth, depth)
  passage_looks_balanced(label, inside, reader, depth)
  if depth == 0 and befores(seen) != afters(seen) {
    unmarking_in_view(label, inside, reader)
    if reader.has(label) and shown.size > 0 {
      marks_sides(label, shown)
      two_runs(left.size, remove(:open(label)), shown, remove(:close))
    } else {
      one_run(left.size, seen)
    }
  }
}
