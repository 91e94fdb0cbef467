import ./memory { plenty }
import ./notation { ample_room, insider, names, outsider, price }
import ./spans { Span }

fn enrolled() -> State {
  var state = State.new()
  state.enroll(Map.of_pairs([("ann", ["price", "names"]), ("cy", [])]), Moment.epoch())
  state
}

fn State.apply_now(edit self, writer: Clearance, change: Edit) {
  _ = @apply(writer, @feeds.revision(writer), change, ample_room)
}

fn letters(count: Int) -> List<Char> { List.filled(count, 'x') }

test "the room that a writer has doesn't depend on how much is hidden from them" {
  var state = enrolled()
  state.apply_now(insider, :hide(Span { from: 0, to: 0 }, price))
  state.apply_now(insider, :insert(1, letters(each(0, max_view_size - 2))))

  state.apply_now(outsider, :insert(0, letters(max_view_size - 1)))
  expect state.apply_now(outsider, :insert(0, letters(1))) fails :too_large

  // The insider's view is now over the limit, so they can shorten it but not type in it.
  expect state.apply_now(insider, :insert(0, letters(1))) fails :too_large
  state.apply_now(insider, :delete([Span { from: 0, to: 1 }]))
  state.apply_now(outsider, :insert(0, letters(1)))
}

test "any range can be hidden in a view that's nearly full, full or overfull, even late" {
  var state = enrolled()
  state.apply_now(insider, :hide(Span { from: 0, to: 0 }, names))
  state.apply_now(insider, :insert(1, letters(9)))
  size = max_view_size + each(-2, 0, 5)
  state.apply_now(outsider, :insert(0, letters(size - 12)))
  base = state.feeds.revision(insider)
  state.apply_now(outsider, :insert(0, letters(1)))

  _ = state.apply(
    insider,
    base,
    :hide(Span { from: 0, to: each(0, 3, size - 1) }, price),
    ample_room,
  )
  expect state.view(insider).size == size + 2

  // The new marks count against typing.
  expect state.apply_now(insider, :insert(1, letters(1))) fails :too_large
}

test "an edit is refused once its feed has dropped the changes that it missed" {
  var state = enrolled()
  for _ in 0..2 {
    state.apply_now(outsider, :insert(0, letters(max_view_size)))
    state.apply_now(outsider, :delete([Span { from: 0, to: max_view_size }]))
  }

  expect state.apply(outsider, 2, :insert(0, letters(1)), ample_room) fails :stale
  expect state.apply(outsider, 5, :insert(0, letters(1)), ample_room) fails :stale
  expect state.apply(outsider, 3, :insert(0, letters(1)), ample_room) == 5
}

test "the server doesn't start on a report in which a passage lacks a mark" {
  var state = State.new()
  state.blocks.replace(0, 0, notation.parse(each("a(b", "a)b", ")(")))
  expect state.enroll(Map(), Moment.epoch()) fails error.Error { cause: :damaged, .. }
}

fn State.order(edit self, steward: Access, name: Str, label: Label, action: Action) {
  @carry_out(steward, true, Order { name, label, action }, Moment.epoch())
}

test "a request on its way is refused once its label is revoked, even if that's given back" {
  var state = enrolled()
  ann = state.insiders.access_of("ann")
  state.order(ann, "cy", price, :grant(0))
  cy = state.insiders.access_of("cy")
  expect state.changes_for(cy, 0)?.size == 0 and not state.has_news_for(cy, 0)

  state.order(ann, "cy", price, :revoke)
  expect state.order(cy, "ann", price, :revoke) fails :not_cleared
  is_given_back = each(false, true)
  if is_given_back { state.order(ann, "cy", price, :grant(0)) }

  reason = if is_given_back { Refusal.stale } else { Refusal.not_cleared }
  expect state.changes_for(cy, 0) is none and state.has_news_for(cy, 0)
  expect state.apply_as(cy, 0, :insert(0, letters(1)), plenty) fails :stale
  expect state.apply_as(cy, 0, :hide(Span { from: 0, to: 0 }, price), plenty) fails reason
  expect state.order(cy, "ann", price, :grant(0)) fails reason
}

test "a grant is stale once its feed has dropped the changes that it missed, but a revoke isn't" {
  var state = enrolled()
  for _ in 0..2 {
    state.apply_now(outsider, :insert(0, letters(max_view_size)))
    state.apply_now(outsider, :delete([Span { from: 0, to: max_view_size }]))
  }

  ann = state.insiders.access_of("ann")
  late = Order { name: each("cy", "zed"), label: price, action: :grant(2) }
  expect state.permit(ann, each(true, false), late) fails :stale
  state.order(ann, "cy", price, :grant(3))
  state.order(ann, "cy", price, :revoke)
}

test "an edit is stale sooner if the report or anything else has taken the memory for changes" {
  var state = enrolled()
  cy = state.insiders.access_of("cy")
  (hidden, used, is_short) = each((0, 0, false), (0, 500_000, true), (60_000, 0, true))
  state.apply_now(insider, :hide(Span { from: 0, to: 0 }, price))
  state.apply_now(insider, :insert(1, letters(hidden)))

  available = Memory { limit: 1_000_000, used }
  expect state.apply_as(cy, 1, :insert(0, letters(5_000)), available) == 2
  if is_short {
    expect state.apply_as(cy, 1, :insert(0, letters(1)), available) fails :stale
  } else {
    expect state.apply_as(cy, 1, :insert(0, letters(1)), available) == 3
  }
}
