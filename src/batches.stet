// How many jobs one change handles, when there are many to record, expire or forget.
import runtime
import ./memory

pub const full_size = 200
const bytes_per_job = 16 << 10  // The most that a change takes for each, until it's saved.

// How many jobs one change may handle now. The runtime stops a task that takes over an eighth of
// what's left below seven eighths of the limit, and would stop the same batch every time.
pub fn size() -> Size {
  limit = runtime.read(:memory_limit) else return full_size
  total = runtime.read(:memory) else return full_size
  ((limit / 8 * 7 - total) / 8 / bytes_per_job).clamp(1, full_size)
}

// Whether there may not be room for many requests to handle a batch each.
pub fn is_memory_short() -> Bool {
  gauge = memory.read_gauge() else return false
  gauge.limit - gauge.in_use < max(gauge.limit / 2, 128 << 20)
}
