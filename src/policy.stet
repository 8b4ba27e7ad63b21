// What the operator chooses on the command line.

pub const min_lease = 1s
pub const default_lease = 30s

pub type Lease = Duration where min_lease <= it <= 24h

pub data Policy {
  // How long a worker may go without a word about a job that it holds.
  lease: Lease = default_lease,
}
