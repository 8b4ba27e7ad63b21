// Decides which requests are refused for want of memory. The store refuses new data once three
// quarters of the limit is in use, and refuses workers too a few percent later. So the server has
// to stop accepting work while there's still room to finish it.
import runtime
import ./accounts { Account }
import ./protocol { Command }
import ./rejection { Rejection }
import ./roster { AccountId, Roster }
import ./state { State }

// Refuses a command that there's no memory for.
pub fn check_room(state: State, command: Command) {
  if is_essential(state, command) { return }
  gauge = read_gauge() else return
  if not gauge.admits(state, command, Uncounted.needs()) { fail Rejection.unavailable }
}

// Whether a command has to work even when the disk or the memory is nearly full. Workers' commands
// and CANCEL do, since they're how the queue empties. So does a known account's LIMIT, or a paused
// backlog could never drain.
pub fn is_essential(state: State, command: Command) -> Bool {
  match command {
    :end(..) | :touch(_) | :cancel(_) => true
    :set_customer_limit(..) | :set_user_limit(..) => account_opened_by(state, command) is none
    :put(..) | :set_customer_weight(..) | :set_user_weight(..) => false
  }
}

pub data Gauge { limit: Size, in_use: Size }

// Returns none if the memory has no limit.
pub fn read_gauge() -> Gauge? {
  Gauge { limit: try runtime.read(:memory_limit), in_use: try runtime.read(:memory_long_lived) }
}

// Whether there's room for the backlog, and for any account that the command opens.
fn Gauge.admits(self, state: State, command: Command, uncounted: Needs) -> Bool {
  needs = state.customers.needs.plus(state.users.needs).plus(uncounted)
  own_jobs = backlog_of_customer(state, command)
  opened = account_opened_by(state, command)
  if not @has_room_for_backlog(needs, own_jobs, opens_account: opened is not none) { return false }
  @has_room_for_account(opened else return true, needs, state.users.room_needed)
}

// Whether workers could finish every job that has been accepted. A request stops sooner the more
// unfinished jobs its own customer has, or if it opens an account, so as to leave room for others.
fn Gauge.has_room_for_backlog(self, needs: Needs, own_jobs: Size, opens_account: Bool) -> Bool {
  // Unless the accounts are few, there's room for the jobs and for the store's cache of rows.
  claim if result and needs.most > @limit / 5 and needs.reads >= 0 {
    4 * (@in_use + needs.backlog + min(needs.reads, @limit / 8)) <= 3 * @limit
  }

  // Once the backlog has drained, this refuses no known user that the store would accept.
  claim if needs.backlog == 0 and needs.reads == 0 and own_jobs == 0 and not opens_account {
    result or 4 * @in_use > 3 * @limit
  }

  // However long the backlog is, the store's caches and buffers stay under half of the limit.
  if needs.most <= @limit / 5 { return true }

  // The store doesn't say how full they are, so this takes them to be empty. What's read fills the
  // cache of rows, and the buffers that go with it. At a small limit, the program's code takes some
  // of their room too. Merging the files of a long backlog takes more for a while.
  caches = min(needs.reads, max(@limit / 8, 8 << 20) + @limit / 24)
  merges = min(needs.reads / 256, @limit / 12)
  for_others = min(own_jobs * 512, @limit / 10) + if opens_account { @limit / 32 } else { 0 }
  @in_use + needs.backlog + caches + merges + for_others <= @limit * 3 / 4
}

// Accounts stay in memory for good. If they grew until the store refused them, the tables on disk
// would have no room for their caches, and workers couldn't take jobs. So they stop where they'd
// take about half of the limit once they had all run a job.
//
// Large customers' users stop a twentieth sooner, to leave room for the rest. That counts
// `room_for_users`, which known users would need if they all had a weight and a job ready.
fn Gauge.has_room_for_account(
  self,
  account: NewAccount,
  needs: Needs,
  room_for_users: Int,
) -> Bool {
  set_aside = match account {
    :ordinary => @limit / 5 + needs.unused
    :user_of_large_customer => @limit / 4 + max(room_for_users, 0)
  }

  // This is 70%, which is where the server library would have any state stop growing.
  @in_use + set_aside < @limit / 1_000 * 700
}

// ## What a command asks for

// A customer with this many users is the first to be refused more, as memory runs short.
const many_users = 1_000

type NewAccount = ordinary | user_of_large_customer

// Returns none unless a command names a customer or a user that has no account yet.
fn account_opened_by(state: State, command: Command) -> NewAccount? {
  match command {
    :put(owner, _) | :set_user_weight(owner, _) | :set_user_limit(owner, _) => {
      if state.users.accounts.has(roster.user_id(owner)) { return none }
      is_large = state.users.accounts.count_under(owner.customer) >= many_users
      if is_large { :user_of_large_customer } else { :ordinary }
    }
    :set_customer_weight(customer, _) | :set_customer_limit(customer, _) => {
      if state.has_customer(customer) { return none }
      :ordinary
    }
    :end(..) | :touch(_) | :cancel(_) => none
  }
}

// How many unfinished jobs belong to the customer that a command names, if it names one.
fn backlog_of_customer(state: State, command: Command) -> Size {
  customer = match command {
    :put(owner, _) | :set_user_weight(owner, _) | :set_user_limit(owner, _) => owner.customer
    :set_customer_weight(name, _) | :set_customer_limit(name, _) => name
    :end(..) | :touch(_) | :cancel(_) => return 0
  }

  state.customers.accounts.get((roster.all_customers, customer))?.totals.unfinished() else 0
}

// ## What accounts need
//
// Each roster saves the sums of two estimates, which answer different questions.
// - `needs_of` is for the jobs that an account has now, which workers have to be able to finish.
// - `room_needed` is for a job and a weight that it may be given later, so it counts even for an
//   idle account. It only decides whether a large customer gets more users.
//
// Data from before either sum was kept starts it at 0, and so leaves it short for good. `Uncounted`
// makes up the first, since an old backlog has to be finished too. The second stays short, and can
// fall below 0, so it only counts what has been added since. Making it up would move the point at
// which such data's large customers are refused.

// Estimates of the memory that accounts need, in bytes. All but the first are on top of what's in
// use.
pub data Needs {
  most: Int = 0,  // The most that their rows and index entries take, with the jobs that they have.
  backlog: Int = 0,  // What those jobs could still add to their rows and entries.
  reads: Int = 0,  // What finishing those jobs reads from the disk.
  unused: Int = 0,  // What the rows of those that have no job, and have run none, will gain.
}

pub fn Needs.plus(self, other: Needs, times: Int = 1) -> Needs {
  Needs {
    most: @most + times * other.most,
    backlog: @backlog + times * other.backlog,
    reads: @reads + times * other.reads,
    unused: @unused + times * other.unused,
  }
}

pub fn Needs.minus(self, other: Needs) -> Needs { @plus(other, times: -1) }

// An index entry holds the group's name twice, in a block that may be half empty.
fn entry_bytes(id: AccountId) -> Int { 2 * (2 * id.0.size + id.1.size + 24) }

// These were measured, in bytes. A row's numbers take more room as they grow from zero.
const new_row_size = 80
const first_job_growth = 36
const lifetime_growth = 72
const reads_per_job = 4_096

pub fn needs_of(id: AccountId, account: Account) -> Needs {
  // A customer also has the row for its users' group, which may hold a kept place.
  is_customer = id.0 == roster.all_customers
  rows = if is_customer { 3 } else { 1 }
  new_rows = if account.totals.used == 0 { rows } else { 0 }
  most_for_rows = rows * (id.0.size + id.1.size + new_row_size + lifetime_growth)
  jobs = account.totals.unfinished()
  if jobs == 0 {
    return Needs { most: most_for_rows, unused: new_rows * lifetime_growth }
  }

  // Any job may yet be ready or running, by a retry or the end of a pause.
  own_entries = if jobs > 1 { 3 } else if account.weight > 1 { 2 } else { 1 }
  most_entries = own_entries + if is_customer { 1 } else { 0 }  // That's the total in `holding`.
  Needs {
    most: most_for_rows + most_entries * entry_bytes(id),
    backlog: new_rows * first_job_growth
      + (most_entries - roster.entry_count(account)) * entry_bytes(id),
    reads: if is_customer { jobs * reads_per_job + account.totals.backlog } else { 0 },
  }
}

// The most memory, in bytes, that joining the line and getting a weight could add for an account.
pub fn room_needed(id: AccountId, account: Account) -> Int {
  entries = if not account.is_waiting() { 2 } else if account.weight == 1 { 1 } else { 0 }
  entries * entry_bytes(id)
}

// What the rosters' `needs` leave out. No change alters it, so it's measured once, at the start.
pub shared port Uncounted = Shortfall { needs }

pub type Shortfall { amount: Needs }

pub fn Shortfall.new(state: State) -> Shortfall {
  Shortfall { amount: uncounted_in(state.customers).plus(uncounted_in(state.users)) }
}

fn Shortfall.needs(self) -> Needs { @amount }

// This visits every account.
pub fn uncounted_in(level: Roster) -> Needs {
  var total = Needs {}
  for row in level.accounts.all() { total = total.plus(needs_of(row.key(), row.value())) }
  total.minus(level.needs)
}
