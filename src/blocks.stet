// The report as it's saved. It's cut into blocks, so that a keystroke writes one small row.
part proofs/blocks

import server/store
import ./symbols { Symbol }

const max_block_size = 1_024

type BlockId = Int
data Block { symbols: List<Symbol> }

pub type Blocks {
  rows: store.Table<BlockId, Block> = store.Table(),
  order: List<BlockId> = [],
  next_id: BlockId = 0,
}

pub Blocks is store.Tables { may edit }

pub fn Blocks.new() -> Blocks { Blocks {} }

spec fn text_of(rows: store.Table<BlockId, Block>, ids: [BlockId]) -> [Symbol] {
  last = ids.last() else return []
  text_of(rows, ids[..ids.size - 1]) + symbols_in(rows, last)
}

spec fn symbols_in(rows: store.Table<BlockId, Block>, id: BlockId) -> [Symbol] {
  if rows.row(id) is some(block) { block.symbols } else { [] }
}

pub spec fn Blocks.text(self) -> [Symbol] { text_of(@rows, @order) }

spec fn are_distinct_below(ids: [BlockId], limit: Int) -> Bool {
  every j in 0..ids.size {
    ids[j] < limit and every i in 0..j { ids[i] != ids[j] }
  }
}

// No block is in two places, and a new block won't overwrite an old one.
pub spec fn Blocks.is_valid(self) -> Bool { are_distinct_below(@order, @next_id) }

// Tests for that as the server starts.
pub fn Blocks.is_intact(self) -> Bool {
  claim result == @is_valid()

  var seen = Set<BlockId>()
  for index, id in @order {
    invariant every other: BlockId { seen.has(other) == @order[..index].has(other) }

    if id >= @next_id or not seen.add(id) { return false }
  }

  true
}

pub fn Blocks.size(self) -> Int { @order.sum(id => @size_of(id)) }

// Returns the whole report.
pub fn Blocks.joined(self) -> List<Symbol> {
  claim result == @text()

  var all = List<Symbol>()
  all.reserve(@size())
  for index, id in @order {
    invariant all == text_of(@rows, @order[..index])

    @append_block(id, edit all)
  }

  all
}

// Replaces the symbols in from..to.
pub fn Blocks.replace(edit self, from: Size, to: Size, replacement: [Symbol]) {
  require from <= to

  spec text = (old self).text()
  claim if (old self).is_valid() {
    @is_valid() and to <= text.size and @text() == text[..from] + replacement + text[to..]
  }

  var first = 0, start = 0
  while first < @order.size and start + @size_of(@order[first]) < from {
    invariant 0 <= first <= @order.size and start == text_of(@rows, @order[..first]).size

    start += @size_of(@order[first])
    first += 1
  }

  // Take in a further block if little would be left, so that deletions don't leave tiny blocks.
  var last = first, symbols = List<Symbol>()
  needed = max(to - start, to - from - replacement.size + max_block_size / 2)
  while last < @order.size and symbols.size < needed {
    invariant first <= last <= @order.size and symbols == text_of(@rows, @order[first..last])

    @append_block(@order[last], edit symbols)
    last += 1
  }

  proof three_runs(@rows, @order[..first], @order[first..last], @order[last..])
  @rewrite(first, last, symbols[..from - start] + replacement + symbols[to - start..])
}

// Replaces the blocks at first..last with blocks of even size that hold these symbols. Their ids
// are used again, so that most edits leave `order` as it was.
fn Blocks.rewrite(edit self, first: Int, last: Int, symbols: [Symbol]) {
  require 0 <= first <= last <= @order.size

  spec was = old self
  spec left = was.order[..first]
  spec right = was.order[last..]
  claim if was.is_valid() {
    @is_valid() and @text() == text_of(was.rows, left) + symbols + text_of(was.rows, right)
  }

  count = symbols.size.ceil_div(max_block_size)
  var ids = copy @order[first..last]
  while ids.size > count and ids.pop() is some(id) {
    invariant every other: BlockId {
      was.order[first..last].has(other) or symbols_in(@rows, other) == symbols_in(was.rows, other)
    }

    @rows.remove(id)
  }

  while ids.size < count {
    ids.push(@next_id)
    @next_id += 1
  }

  spec middle = ids
  proof if was.is_valid() { parts_are_distinct(left, ids, right, @next_id) }

  share_out(edit @rows, ids, symbols)
  if count != last - first { @order = @order[..first] + ids + @order[last..] }

  // The blocks on either side are untouched.
  proof if was.is_valid() { same_blocks(@rows, was.rows, left) }
  proof if was.is_valid() { same_blocks(@rows, was.rows, right) }
  proof three_runs(@rows, left, middle, right)
}

// Gives each of these blocks an even share of the symbols.
fn share_out(edit rows: store.Table<BlockId, Block>, ids: [BlockId], symbols: [Symbol]) {
  spec are_distinct = every j in 0..ids.size { not ids[..j].has(ids[j]) }
  claim if are_distinct and (ids.size > 0 or symbols.size == 0) { text_of(rows, ids) == symbols }
  claim every other: BlockId {
    ids.has(other) or symbols_in(rows, other) == symbols_in(old rows, other)
  }

  var start = 0
  for index, id in ids {
    invariant if index == ids.size and index > 0 { start == symbols.size }
    invariant if are_distinct { text_of(rows, ids[..index]) == symbols[..start] }

    end = symbols.size * (index + 1) / ids.size
    rows.put(id, Block { symbols: symbols[start..end] })
    start = end
  }
}

fn Blocks.size_of(self, id: BlockId) -> Size {
  claim result == symbols_in(@rows, id).size

  @rows.read(id, block => block.symbols.size) else panic("every block in the order has a row")
}

fn Blocks.append_block(self, id: BlockId, edit symbols: List<Symbol>) {
  claim symbols == old symbols + symbols_in(@rows, id)

  @rows.read(id, block => symbols.extend(block.symbols))
    else panic("every block in the order has a row")
}
