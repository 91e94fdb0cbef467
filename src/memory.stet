// How much memory the feeds may spend on recent changes. Those only spare clients a whole view or
// a `stale`, and they include deleted text, so by rule 15 they give way to everything else.
import runtime

pub const symbol_bytes = 8

// The process's memory, in bytes.
pub data Memory { limit: Int, used: Int }

// Stands in where there's no limit, as in a simulated process.
pub const plenty: Memory = Memory { limit: 1 << 48, used: 0 }

pub fn measure() -> Memory {
  limit = runtime.read(:memory_limit) else return plenty
  used = runtime.read(:memory) else return plenty
  Memory { limit, used }
}

// Changes get what's spare in the first half of memory, once a copy of the report is set aside,
// since each edit and view makes one. The second half is for the rest of the work.
//
// The room is half of what's spare, because the feeds may keep twice the room (see
// `Feeds.publish`). `used` includes what they keep, so with a small report they stop growing when
// kept = (limit / 2 - kept) / 2, which is at a sixth of the limit.
pub fn Memory.room_for_changes(self, report_size: Int) -> Size {
  spare = @limit / 2 - @used - symbol_bytes * report_size
  least = @limit / 256  // This lets typing in a huge report go on as usual.
  max(spare / 2, least)
}
