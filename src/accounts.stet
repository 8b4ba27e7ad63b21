// What one customer or one user has been charged, and where that puts it in line for a worker.
import server/store
import ./attempts { Ms }

pub type Weight = Int where 1 <= it <= 1_000

// Worker time divided by weight, in microseconds. Among the accounts of a group, less means less
// served. Even at the greatest weight, a millisecond makes a difference.
pub type Service = Int

const micros_per_ms = 1_000

pub data Totals {
  ready: Size = 0,    // The number of jobs that are ready.
  running: Size = 0,  // The number of jobs that workers hold.
  delayed: Size = 0,  // The number of jobs that are waiting to be tried again.
  used: Ms = 0,       // The time recorded for attempts.
  reserved: Ms = 0,   // What running attempts have been charged beyond that, by estimate.
}

// How one event in a job's life changes its owner's totals.
pub data Change {
  ready: Int = 0,
  running: Int = 0,
  delayed: Int = 0,
  used: Ms = 0,
  reserved: Int = 0,
  duration: Ms? = none,  // How long the attempt took in all, if one has just ended.
}

pub type Account {
  pub readonly weight: Weight = 1,
  pub readonly totals: Totals = Totals {},
  pub readonly estimate: Ms? = none,  // How long its attempts tend to take, once one has ended.

  // The service that's settled. Estimates are left out, so a refund never moves this back.
  pub readonly position: Service = 0,
  remainder: Size = 0,  // What was left over from dividing by the weight, to carry into the next.
  ticket: Int = 0,      // When it last joined the line, which breaks a tie.
}

pub Account is store.Row

pub fn Account.new() -> Account { Account {} }

pub fn Account.is_waiting(self) -> Bool { @totals.ready > 0 }

// The service that it has been charged for, including estimates.
pub fn Account.service(self) -> Service {
  @position + (@remainder + @totals.reserved * micros_per_ms) / @weight
}

// The waiting account with the lowest place is served next.
pub fn Account.place_in_line(self) -> (Service, Int) { (@service(), @ticket) }

fn Account.apply(edit self, change: Change) {
  @totals = Totals {
    ready: @totals.ready + change.ready,
    running: @totals.running + change.running,
    delayed: @totals.delayed + change.delayed,
    used: @totals.used + change.used,
    reserved: @totals.reserved + change.reserved,
  }

  micros = @remainder + change.used * micros_per_ms
  @position += micros / @weight
  @remainder = micros % @weight

  if change.duration is some(duration) { @estimate = corrected(@estimate, duration) }
}

// Moves an estimate a quarter of the way to the true duration. The step is rounded up, so that the
// estimate reaches a duration that keeps recurring.
fn corrected(estimate: Ms?, duration: Ms) -> Ms {
  guess = estimate else return duration
  step = (duration - guess).abs().ceil_div(4)
  if duration > guess { guess + step } else { guess - step }
}

// ## Groups

// What the accounts that compete with each other have in common.
pub type Group {
  // The lowest position at which an account can join the line. It keeps up with those who are being
  // served, so an account gains nothing by staying idle.
  pub readonly floor: Service = 0,
  highest: Service = 0,  // The highest position of any account.
  tickets_issued: Int = 0,
}

pub Group is store.Row

pub fn Group.new() -> Group { Group {} }

// Applies a change to one of the group's accounts.
pub fn Group.book(edit self, edit account: Account, change: Change) {
  was_waiting = account.is_waiting()
  account.apply(change)
  if account.is_waiting() and not was_waiting { @add_to_line(edit account) }
  @highest = max(@highest, account.position)
}

// Raises the floor to whoever is first in line. If nobody is waiting then nobody is being kept from
// anything, so everyone starts level again.
//
// This goes by position, which leaves out estimates. If it included them, a refund could drop an
// account far below the floor, and it would then crowd out everyone who joined later.
pub fn Group.raise_floor(edit self, first_in_line: Account?) {
  @floor = max(@floor, first_in_line?.position else @highest)
}

// The new weight applies to time that's recorded from now on. The account keeps its position.
pub fn Group.set_weight(edit self, edit account: Account, weight: Weight) {
  if weight == account.weight { return }
  account.weight = weight
  account.remainder = 0
}

fn Group.add_to_line(edit self, edit account: Account) {
  @tickets_issued += 1
  account.ticket = @tickets_issued
  if account.position < @floor {
    account.position = @floor
    account.remainder = 0
  }
}
