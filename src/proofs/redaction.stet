// Lemmas about views.
part of redaction

pub proof fn joined(left: [Symbol], right: [Symbol], clearance: Clearance, depth: Int) {
  claim depth_after(left + right, clearance, depth)
    == depth_after(right, clearance, depth_after(left, clearance, depth))
  claim view_from(left + right, clearance, depth)
    == view_from(left, clearance, depth)
      + view_from(right, clearance, depth_after(left, clearance, depth))
  claim hidden_from(left + right, clearance, depth)
    == hidden_from(left, clearance, depth)
      + hidden_from(right, clearance, depth_after(left, clearance, depth))

  if right.size > 0 { joined(left, right[..right.size - 1], clearance, depth) }
}

pub proof fn joined_three(left: [Symbol], middle: [Symbol], right: [Symbol], clearance: Clearance) {
  spec depth = depth_after(left, clearance, 0)
  claim view_of(left + middle + right, clearance)
    == view_of(left, clearance)
      + view_from(middle, clearance, depth)
      + view_from(right, clearance, depth_after(middle, clearance, depth))
  claim hidden_from(left + middle + right, clearance, 0)
    == hidden_from(left, clearance, 0)
      + hidden_from(middle, clearance, depth)
      + hidden_from(right, clearance, depth_after(middle, clearance, depth))

  joined(left, middle, clearance, 0)
  joined(left + middle, right, clearance, 0)
}

// Text that closes no passage but its own can't lead out of hidden text.
pub proof fn never_surfaces(text: [Symbol], clearance: Clearance, depth: Int) {
  require depth >= 0, lowest_nesting(text) == 0

  claim depth_after(text, clearance, depth) <= depth + nesting_of(text)
  claim if depth > 0 {
    depth_after(text, clearance, depth) == depth + nesting_of(text)
      and view_from(text, clearance, depth).size == 0
  }

  if text.size > 0 { never_surfaces(text[..text.size - 1], clearance, depth) }
}

pub proof fn balanced_keeps_depth(text: [Symbol], clearance: Clearance, depth: Int) {
  require depth >= 0, balanced(text)

  claim depth_after(text, clearance, depth) == depth
  claim if depth > 0 { view_from(text, clearance, depth).size == 0 }

  never_surfaces(text, clearance, depth)
}

proof fn hidden_passage(label: Label, inside: [Symbol], clearance: Clearance, depth: Int) {
  require depth >= 0, balanced(inside), not clearance.has(label)

  claim depth_after(passage(label, inside), clearance, depth) == depth
  claim view_from(passage(label, inside), clearance, depth)
    == view_from([Symbol.placeholder], clearance, depth)

  balanced_keeps_depth(inside, clearance, depth + 1)
  joined([Symbol.open(label)], inside, clearance, depth)
}

pub proof fn only_letters(text: [Symbol], clearance: Clearance, depth: Int) {
  require depth >= 0, every symbol in text { symbol is :letter(_) }

  claim depth_after(text, clearance, depth) == depth and balanced(text)
  claim if depth == 0 {
    view_from(text, clearance, depth) == text and hidden_from(text, clearance, depth).size == 0
  }

  if text.size > 0 { only_letters(text[..text.size - 1], clearance, depth) }
}

// A point that's hidden from a reader in the writer's view is hidden from them in the report.
pub proof fn depth_through_view(start: [Symbol], writer: Clearance, reader: Clearance) {
  spec in_view = depth_after(view_of(start, writer), reader, 0)
  spec behind_placeholder = depth_after(start, writer, 0)
  claim if in_view > 0 {
    depth_after(start, reader, 0) == in_view + behind_placeholder
  }

  claim if in_view == 0 { depth_after(start, reader, 0) <= behind_placeholder }

  if start.size > 0 { depth_through_view(start[..start.size - 1], writer, reader) }
}

// Someone with more labels can work out a reader's view from their own.
pub proof fn view_of_view(text: [Symbol], wider: Clearance, reader: Clearance) {
  claim if every label in reader { wider.has(label) } {
    view_of(view_of(text, wider), reader) == view_of(text, reader)
      and depth_after(text, reader, 0)
        == depth_after(view_of(text, wider), reader, 0) + depth_after(text, wider, 0)
  }

  if text.size > 0 { view_of_view(text[..text.size - 1], wider, reader) }
}

pub proof fn same_labels_same_view(text: [Symbol], one: Clearance, other: Clearance) {
  claim if every label: Label { one.has(label) == other.has(label) } {
    view_of(text, one) == view_of(text, other)
      and depth_after(text, one, 0) == depth_after(text, other, 0)
  }

  if text.size > 0 { same_labels_same_view(text[..text.size - 1], one, other) }
}

pub proof fn closed_passage_hides(seen: [Symbol], reader: Clearance) {
  claim if ends_in_passage_closed_to(seen, reader) { depth_after(seen, reader, 0) > 0 }

  prove every index in 0..seen.size {
    if seen[index] is :open(label)
        and not reader.has(label)
        and lowest_nesting(seen[index + 1..]) == 0 {
      depth_after(seen, reader, 0) > 0
    }
  } by {
    spec depth = depth_after(seen[..index + 1], reader, 0)
    prove seen == seen[..index + 1] + seen[index + 1..]
    if lowest_nesting(seen[index + 1..]) == 0 { never_surfaces(seen[index + 1..], reader, depth) }
  }
}

// Hidden passages are whole, so the marks in a stretch of the report pair up exactly when they do
// in a view of it.
pub proof fn view_keeps_nesting(text: [Symbol], clearance: Clearance) {
  spec seen = view_of(text, clearance)
  claim nesting_of(text) == nesting_of(seen) + depth_after(text, clearance, 0)
  claim lowest_nesting(text) == lowest_nesting(seen)

  if text.size > 0 { view_keeps_nesting(text[..text.size - 1], clearance) }
}

// What a passage looks like from outside, with or without clearance for it.
pub proof fn whole_passage(label: Label, inside: [Symbol], clearance: Clearance, depth: Int) {
  require depth >= 0, balanced(inside)

  spec whole = passage(label, inside)
  claim balanced(whole) and depth_after(whole, clearance, depth) == depth
  claim if depth == 0 and clearance.has(label) {
    view_of(whole, clearance) == passage(label, view_of(inside, clearance))
      and hidden_from(whole, clearance, 0) == hidden_from(inside, clearance, 0)
  }

  symbols.nesting_joined([Symbol.open(label)], inside)
  balanced_keeps_depth(whole, clearance, depth)
  balanced_keeps_depth(inside, clearance, 0)
  joined_three([Symbol.open(label)], inside, [Symbol.close], clearance)
}

proof fn hidden_text_follows_placeholder(text: [Symbol], clearance: Clearance) {
  claim if depth_after(text, clearance, 0) > 0 {
    view_of(text, clearance).last() == Symbol.placeholder
  }

  if text.size > 0 {
    hidden_text_follows_placeholder(text[..text.size - 1], clearance)
  }
}

// A reader sees a passage just where there's one that they're cleared for.
pub proof fn seen_as_passage(text: [Symbol], clearance: Clearance) {
  require depth_after(text, clearance, 0) == 0

  claim is_passage(view_of(text, clearance))
    == (is_passage(text) and text[0] is :open(label) and clearance.has(label))

  if text.size >= 2 {
    inside = text[1..text.size - 1]
    joined([text[0]], inside, clearance, 0)
    hidden_text_follows_placeholder([text[0]] + inside, clearance)
    view_keeps_nesting(inside, clearance)
  }
}
