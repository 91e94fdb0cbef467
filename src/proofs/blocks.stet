// Lemmas about blocks.
part of blocks

proof fn three_runs(
  rows: store.Table<BlockId, Block>,
  left: [BlockId],
  middle: [BlockId],
  right: [BlockId],
) {
  claim text_of(rows, left + middle + right)
    == text_of(rows, left) + text_of(rows, middle) + text_of(rows, right)
}

proof fn same_blocks(
  rows: store.Table<BlockId, Block>,
  others: store.Table<BlockId, Block>,
  ids: [BlockId],
) {
  require every id in ids { symbols_in(rows, id) == symbols_in(others, id) }

  claim text_of(rows, ids) == text_of(others, ids)

  if ids.size > 0 { same_blocks(rows, others, ids[..ids.size - 1]) }
}

proof fn parts_are_distinct(left: [BlockId], ids: [BlockId], right: [BlockId], limit: Int) {
  require are_distinct_below(left + ids + right, limit)

  claim every j in 0..ids.size { not ids[..j].has(ids[j]) }
  claim every id in left { not ids.has(id) }
  claim every id in right { not ids.has(id) }
}
