// Translates an edit from a writer's positions into a patch to the report. Nothing here changes the
// report, and an edit that's refused gives no patch.
import ./patches { Patch }
import ./redaction { Clearance, depth_after, hidden_from, view_of }
import ./refusal { Refusal }
import ./symbols { balanced, lowest_nesting, nesting_of, Symbol }

// An edit, in the positions of the writer's view.
pub type Edit = insert(at: Size, letters: List<Char>)

pub fn translate(report: [Symbol], writer: Clearance, change: Edit) -> Patch {
  claim if succeeds { is_safe(result, report, writer) }

  // **Hidden text.** No edit changes anything behind the writer's placeholders.
  claim if succeeds {
    hidden_from(result.applied_to(report), writer, 0) == hidden_from(report, writer, 0)
  }

  // Every passage still has both of its marks.
  claim if succeeds and balanced(report) { balanced(result.applied_to(report)) }

  patch = match change {
    :insert(at, letters) => insert(report, writer, at, letters)
  }

  proof safe_patch(patch, report, writer)
  patch
}

// What every kind of edit has to show about its own stretch of the report.
pub spec fn is_safe(patch: Patch, report: [Symbol], writer: Clearance) -> Bool {
  patch.fits(report)
    and depth_after(report[..patch.at], writer, 0) == 0
    and depth_after(patch.after, writer, 0) == depth_after(patch.before, writer, 0)
    and hidden_from(patch.after, writer, 0) == hidden_from(patch.before, writer, 0)
    and nesting_of(patch.after) == nesting_of(patch.before)
    and lowest_nesting(patch.after) == lowest_nesting(patch.before)
    and patch.is_contained()
}

proof fn safe_patch(patch: Patch, report: [Symbol], writer: Clearance) {
  require is_safe(patch, report, writer)

  claim hidden_from(patch.applied_to(report), writer, 0) == hidden_from(report, writer, 0)
  claim if balanced(report) { balanced(patch.applied_to(report)) }

  start = report[..patch.at]
  end = report[patch.at + patch.before.size..]
  prove report == start + patch.before + end
  redaction.joined_three(start, patch.before, end, writer)
  redaction.joined_three(start, patch.after, end, writer)
  symbols.nesting_joined(start, patch.before)
  symbols.nesting_joined(start + patch.before, end)
  symbols.nesting_joined(start, patch.after)
  symbols.nesting_joined(start + patch.after, end)
}

fn insert(report: [Symbol], writer: Clearance, at: Size, letters: [Char]) -> Patch {
  spec screen = view_of(report, writer)
  spec typed = letters.map(letter => Symbol.letter(letter))
  claim if succeeds { is_safe(result, report, writer) }

  // The writer can type anywhere in their view, and sees the words just where they typed them.
  claim if balanced(report) { succeeds == (at <= screen.size) }
  claim if succeeds {
    at <= screen.size
      and view_of(result.applied_to(report), writer) == screen[..at] + typed + screen[at..]
  }

  // **Typing.** Words typed inside a passage make no difference to anyone who isn't cleared for it.
  claim if succeeds {
    every reader: Clearance {
      if redaction.ends_in_passage_closed_to(screen[..at], reader) {
        view_of(result.applied_to(report), reader) == view_of(report, reader)
      }
    }
  }

  prove if balanced(report) { depth_after(report, writer, 0) == 0 } by {
    redaction.balanced_keeps_depth(report, writer, 0)
  }

  index = redaction.locate(report, writer, at) else fail Refusal.out_of_range
  var patch = Patch(index)
  for count, letter in letters {
    invariant patch.at == index and patch.before.is_empty() and patch.after == typed[..count]

    patch.push(patches.add(:letter(letter)))
  }

  spec start = report[..index]
  spec end = report[index..]
  prove report == start + end and patch.applied_to(report) == start + typed + end
  proof redaction.only_letters(typed, writer, 0)
  proof redaction.joined(start, end, writer, 0)
  proof redaction.joined_three(start, typed, end, writer)
  prove screen[..at] == view_of(start, writer)
  prove every reader: Clearance, depth: Size { depth_after(typed, reader, depth) == depth } by {
    redaction.only_letters(typed, reader, depth)
  }

  prove every reader: Clearance {
    if redaction.ends_in_passage_closed_to(screen[..at], reader) {
      view_of(start + typed + end, reader) == view_of(report, reader)
    }
  } by {
    redaction.passage_in_view_hides(start, writer, reader)
    redaction.balanced_keeps_depth(typed, reader, depth_after(start, reader, 0))
    redaction.joined(start, end, reader, 0)
    redaction.joined_three(start, typed, end, reader)
  }

  patch
}
