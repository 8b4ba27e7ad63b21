// What the operator chooses on the command line.

pub const min_lease = 1s
pub const default_lease = 30s
pub const default_history = 168h
pub const default_backlog_mb = 4_096
pub const default_max_users = 1_000_000

pub type Lease = Duration where min_lease <= it <= 24h
pub type History = Duration where it >= 1s
pub type Quota = Int where 1 <= it <= 1_000_000_000
pub type MaxRunning = Int where 1 <= it <= 1_000_000

pub data Policy {
  lease: Lease = default_lease,
  history: History = default_history,  // How long a finished job and its attempts are kept.

  // These are for each customer, so that one can't take the room that the others need.
  backlog_mb: Quota = default_backlog_mb,
  max_users: Quota = default_max_users,
  max_running: MaxRunning? = none,  // This is only for those with no limit of their own.
}
