// How much memory the feeds may spend on recent changes. Those only spare clients a whole view or
// a `stale`, and they include deleted text, so they give way to everything else.
import runtime

pub const symbol_bytes = 8

// The process's memory, in bytes.
pub data Memory { limit: Int, used: Int }

pub const plenty: Memory = Memory { limit: 1 << 48, used: 0 }

// A simulated process has no limit.
pub fn measure() -> Memory {
  limit = runtime.read(:memory_limit) else return plenty
  used = runtime.read(:memory) else return plenty
  Memory { limit, used }
}

// Each edit and view copies the whole report. Changes get some of what that leaves of the first
// half of memory, and the second half is for the rest of the work. They always get a little, so
// that typing in a huge report goes on as usual.
pub fn Memory.room_for_changes(self, report_size: Int) -> Size {
  spare = @limit / 2 - @used - symbol_bytes * report_size
  max(spare / 2, @limit / 256)
}
