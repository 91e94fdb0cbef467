// The report as it's saved. It's cut into blocks, so that a keystroke writes one small row.
import server/store
import ./symbols { Symbol }

const max_block_size = 1_024

type BlockId = Int
data Block { symbols: List<Symbol> }

pub type Blocks {
  rows: store.Table<BlockId, Block> = store.Table(),
  order: List<BlockId> = [],
  next_id: BlockId = 0,
}

pub Blocks is store.Tables { may edit }

pub fn Blocks.new() -> Blocks { Blocks {} }

// Returns the whole report.
pub fn Blocks.joined(self) -> List<Symbol> {
  var all = List<Symbol>()
  all.reserve(@order.sum(id => @size_of(id)))
  for id in @order { @append_block(id, edit all) }
  all
}

// Replaces the symbols in from..to.
pub fn Blocks.replace(edit self, from: Size, to: Size, replacement: [Symbol]) {
  require from <= to

  var first = 0, start = 0
  while first < @order.size and start + @size_of(@order[first]) < from {
    start += @size_of(@order[first])
    first += 1
  }

  // Take in a further block if little would be left, so that deletions don't leave tiny blocks.
  var last = first, symbols = List<Symbol>()
  needed = max(to - start, to - from - replacement.size + max_block_size / 2)
  while last < @order.size and symbols.size < needed {
    @append_block(@order[last], edit symbols)
    last += 1
  }

  @rewrite(first, last, symbols[..from - start] + replacement + symbols[to - start..])
}

// Replaces the blocks at first..last with blocks of even size that hold these symbols. Their ids
// are used again, so that most edits leave `order` as it was.
fn Blocks.rewrite(edit self, first: Int, last: Int, symbols: [Symbol]) {
  count = symbols.size.ceil_div(max_block_size)
  var ids = copy @order[first..last]
  while ids.size > count and ids.pop() is some(id) { @rows.remove(id) }
  while ids.size < count {
    ids.push(@next_id)
    @next_id += 1
  }

  for index, id in ids {
    share = symbols[symbols.size * index / count..symbols.size * (index + 1) / count]
    @rows.put(id, Block { symbols: share })
  }

  if count != last - first { @order = @order[..first] + ids + @order[last..] }
}

fn Blocks.size_of(self, id: BlockId) -> Size {
  @rows.read(id, block => block.symbols.size) else panic("every block in the order has a row")
}

fn Blocks.append_block(self, id: BlockId, edit symbols: List<Symbol>) {
  @rows.read(id, block => symbols.extend(block.symbols))
    else panic("every block in the order has a row")
}
