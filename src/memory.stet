// Decides what there's memory for. The store refuses new data once three quarters of the limit is
// in use, and refuses workers too a few percent later. So the server has to stop accepting work
// while there's still room to finish it.
import runtime

// Estimates of the memory that accounts need, in bytes. All but the first are on top of what's in
// use.
pub data Needs {
  most: Int = 0,  // The most that their rows and index entries take, with the jobs that they have.
  backlog: Int = 0,  // What those jobs could still add to their rows and entries.
  reads: Int = 0,  // What finishing those jobs reads from the disk.
  unused: Int = 0,  // What the rows of those that have no job, and have run none, will gain.
}

pub fn Needs.plus(self, other: Needs, times: Int = 1) -> Needs {
  Needs {
    most: @most + times * other.most,
    backlog: @backlog + times * other.backlog,
    reads: @reads + times * other.reads,
    unused: @unused + times * other.unused,
  }
}

pub fn Needs.minus(self, other: Needs) -> Needs { @plus(other, times: -1) }

pub data Gauge { limit: Size, in_use: Size }

// Returns none if the memory has no limit.
pub fn read_gauge() -> Gauge? {
  Gauge { limit: try runtime.read(:memory_limit), in_use: try runtime.read(:memory_long_lived) }
}

// Whether workers could finish every job that has been accepted. A request stops sooner the more
// unfinished jobs its own customer has, or if it opens an account, so as to leave room for others.
pub fn Gauge.has_room_for(self, needs: Needs, own_jobs: Size, opens_account: Bool) -> Bool {
  // Unless the accounts are few, there's room for the jobs and for the store's cache of rows.
  claim if result and needs.most > @limit / 5 and needs.reads >= 0 {
    4 * (@in_use + needs.backlog + min(needs.reads, @limit / 8)) <= 3 * @limit
  }

  // Once the backlog has drained, this refuses no known user that the store would accept.
  claim if needs.backlog == 0 and needs.reads == 0 and own_jobs == 0 and not opens_account {
    result or 4 * @in_use > 3 * @limit
  }

  // However long the backlog is, the store's caches and buffers stay under half of the limit.
  if needs.most <= @limit / 5 { return true }

  // The store doesn't say how full they are, so this takes them to be empty. What's read fills the
  // cache of rows, and the buffers that go with it. At a small limit, the program's code takes some
  // of their room too. Merging the files of a long backlog takes more for a while.
  caches = min(needs.reads, max(@limit / 8, 8 << 20) + @limit / 24)
  merges = min(needs.reads / 256, @limit / 12)
  for_others = min(own_jobs * 512, @limit / 10) + if opens_account { @limit / 32 } else { 0 }
  @in_use + needs.backlog + caches + merges + for_others <= @limit * 3 / 4
}
