// What one customer or one user has been charged, and where that puts it in line for a worker.
import server/store
import ./attempts { Ms }

pub type Weight = Int where 1 <= it <= 1_000

// Worker time divided by weight, in microseconds. Among the accounts of a group, less means less
// served. Even at the greatest weight, a millisecond makes a difference.
pub type Service = Int

const micros_per_ms = 1_000

// Worker time in units so small that dividing it among a group loses nothing that a report shows.
type FineTime = i128

const fine_per_ms: FineTime = 1_000_000_000_000_000

pub data Totals {
  ready: Size = 0,    // The number of jobs that are ready.
  running: Size = 0,  // The number of jobs that workers hold.
  delayed: Size = 0,  // The number of jobs that are waiting to be tried again.
  backlog: Size = 0,  // The bytes that all of those jobs count for.
  used: Ms = 0,       // The time recorded for attempts.
  forgotten: Ms = 0,  // The part of that whose attempts are too old to be kept.
  reserved: Ms = 0,   // What running attempts have been charged beyond their time so far.
}

// How one event in a job's life changes its owner's totals.
pub data Change {
  ready: Int = 0,
  running: Int = 0,
  delayed: Int = 0,
  backlog: Int = 0,
  used: Ms = 0,
  forgotten: Ms = 0,
  reserved: Int = 0,
  duration: Ms? = none,  // How long the attempt took in all, if one has just ended.
}

pub spec fn Totals.is_after(self, before: Totals, change: Change) -> Bool {
  @ready == before.ready + change.ready
    and @used == before.used + change.used
    and @forgotten == before.forgotten + change.forgotten
    and @reserved == before.reserved + change.reserved
}

pub type Account {
  pub readonly weight: Weight = 1,
  pub readonly totals: Totals = Totals {},
  pub readonly estimate: Ms? = none,  // How long its attempts tend to take, once one has ended.

  // The service that's settled. Estimates are left out, so a refund never moves this back.
  pub readonly position: Service = 0,
  remainder: Size = 0,  // What was left over from dividing by the weight, to carry into the next.
  ticket: Int = 0,      // When it last joined the line, which breaks a tie.

  // Its share of the group's time, up to when the group's `share_per_weight` was `share_mark`.
  share: FineTime = 0,
  share_mark: FineTime = 0,
}

pub Account is store.Row

pub fn Account.new() -> Account { Account {} }

pub fn Account.is_waiting(self) -> Bool { @totals.ready > 0 }

// Its weight in dividing up time for the report. An idle account isn't owed any.
fn Account.active_weight(self) -> Int {
  if @totals.ready > 0 or @totals.running > 0 { @weight } else { 0 }
}

// The service that it has been charged for, including estimates.
pub fn Account.service(self) -> Service {
  // It's the position plus the estimates for the account's weight, rounded down.
  claim 0 <= @remainder + @totals.reserved * 1_000 - (result - @position) * @weight < @weight

  @position + (@remainder + @totals.reserved * micros_per_ms) / @weight
}

// The waiting account with the lowest place is served next.
pub fn Account.place_in_line(self) -> (Service, Int) { (@service(), @ticket) }

fn Account.apply(edit self, change: Change) {
  @totals = Totals {
    ready: @totals.ready + change.ready,
    running: @totals.running + change.running,
    delayed: @totals.delayed + change.delayed,
    backlog: @totals.backlog + change.backlog,
    used: @totals.used + change.used,
    forgotten: @totals.forgotten + change.forgotten,
    reserved: @totals.reserved + change.reserved,
  }

  micros = @remainder + change.used * micros_per_ms
  @position += micros / @weight
  @remainder = micros % @weight

  if change.duration is some(duration) { @estimate = corrected(@estimate, duration) }
}

// Moves an estimate a quarter of the way to the true duration. The step is rounded up, so that the
// estimate reaches a duration that keeps recurring.
fn corrected(estimate: Ms?, duration: Ms) -> Ms {
  // It gets closer, and doesn't overshoot.
  claim if estimate is some(before) and before != duration {
    before < result <= duration or duration <= result < before
  } else {
    result == duration
  }

  guess = estimate else return duration
  step = (duration - guess).abs().ceil_div(4)
  if duration > guess { guess + step } else { guess - step }
}

// ## Groups

// What the accounts that compete with each other have in common.
pub type Group {
  // The lowest position at which an account can join the line. It keeps up with those who are being
  // served, so an account gains nothing by staying idle.
  pub readonly floor: Service = 0,
  highest: Service = 0,  // The highest position of any account.
  tickets_issued: Int = 0,
  active_weight: Size = 0,  // The sum of the accounts' active weights.

  // The share that an account of weight 1 would have if it had always been active. With this,
  // sharing out time doesn't have to visit every account.
  share_per_weight: FineTime = 0,
}

pub Group is store.Row

pub fn Group.new() -> Group { Group {} }

// Applies a change to one of the group's accounts.
pub fn Group.book(edit self, edit account: Account, change: Change) {
  spec joins = (old account).totals.ready == 0 and change.ready > 0

  // **No saved credit.** However long an account was idle, it joins the line at the floor or above.
  claim if joins { account.position >= @floor }
  claim @floor == old @floor and account.position >= old account.position

  // Otherwise it moves by exactly the time that it used, divided by its weight.
  claim if not joins {
    (account.position - old account.position) * account.weight + account.remainder
      == old account.remainder + change.used * 1_000
  }

  was_waiting = account.is_waiting()

  // Time is only recorded for an account with a running job, so there's some weight to divide by.
  if change.used > 0 {
    @share_per_weight += change.used * fine_per_ms / @active_weight
  }

  @edit_account(edit account, each => each.apply(change))
  if account.is_waiting() and not was_waiting { @add_to_line(edit account) }
  @highest = max(@highest, account.position)
}

// Raises the floor to whoever is first in line. If nobody is waiting then nobody is being kept from
// anything, so everyone starts level again.
//
// This goes by position, which leaves out estimates. If it included them, a refund could drop an
// account far below the floor, and it would then crowd out everyone who joined later.
pub fn Group.raise_floor(edit self, first_in_line: Account?) {
  claim @floor >= old @floor
  claim if first_in_line is some(first) { @floor >= first.position }

  @floor = max(@floor, first_in_line?.position else @highest)
}

// The new weight applies to time that's recorded from now on. The account keeps its position.
pub fn Group.set_weight(edit self, edit account: Account, weight: Weight) {
  if weight == account.weight { return }
  @edit_account(edit account, each => {
    each.weight = weight
    each.remainder = 0
  })
}

// An account's weighted share of the time recorded while it was active, to the nearest millisecond.
pub fn Group.share_of(self, account: Account) -> Ms {
  Ms((@fine_share_of(account) + fine_per_ms / 2) / fine_per_ms)
}

fn Group.fine_share_of(self, account: Account) -> FineTime {
  account.share + (@share_per_weight - account.share_mark) * account.active_weight()
}

// Brings an account's share up to date, and then makes an edit that may change its active weight.
fn Group.edit_account(edit self, edit account: Account, make_edit: fn(edit Account)) {
  account.share = @fine_share_of(account)
  account.share_mark = @share_per_weight
  @active_weight -= account.active_weight()
  make_edit(edit account)
  @active_weight += account.active_weight()
}

fn Group.add_to_line(edit self, edit account: Account) {
  @tickets_issued += 1
  account.ticket = @tickets_issued
  if account.position < @floor {
    account.position = @floor
    account.remainder = 0
  }
}
