type Amount = Int where 0 <= it <= 3_000
type Replacement { at: u16, removed: Amount, added: Amount }

fn letters(first: Int, count: Int) -> List<Symbol> {
  List.filled_by(count, i => :letter(Char.of(u32(0x1_0000 + first + i)) else panic("too many")))
}

test "blocks hold what a plain list would, and stay neither large nor tiny" (
  replacements: [Replacement; 8],
) {
  var blocks = Blocks(), model = List<Symbol>()
  for index, replacement in replacements {
    from = Int(replacement.at) % (model.size + 1)
    to = min(from + replacement.removed, model.size)
    added = letters(index * 3_000, replacement.added)
    blocks.replace(from, to, added)
    model = model[..from] + added + model[to..]

    expect blocks.joined() == model
    expect blocks.rows.size() == blocks.order.size
    for at, id in blocks.order {
      expect 0 < blocks.size_of(id) <= max_block_size
      expect blocks.size_of(id) >= max_block_size / 2 or at == blocks.order.size - 1
    }
  }
}

test "an edit at the edge of a block lands in the right place" {
  var blocks = Blocks()
  model = letters(0, 3 * max_block_size)
  blocks.replace(0, 0, model)

  from = each(0, 1, 2) * max_block_size + each(0, 1, max_block_size - 1, max_block_size)
  to = min(from + each(0, 1, max_block_size), model.size)
  added = letters(9_000, each(0, 1))
  blocks.replace(from, to, added)
  expect blocks.joined() == model[..from] + added + model[to..]
}

test "blocks aren't intact if one is in two places, or has an id that's still to be given out" {
  var blocks = Blocks()
  blocks.replace(0, 0, letters(0, 2 * max_block_size))
  expect blocks.is_intact()

  blocks.order.push(each(0, 2))
  expect not blocks.is_intact()
}
