// What one customer or one user has been charged, and where that puts it in line for a worker.
part figures, floors

import server/store
import ./attempts { least_allowed_lag, Ms }

pub type Weight = Int where 1 <= it <= 1_000

// The most jobs that an account may have running. Zero pauses it.
pub type Limit = Int where 0 <= it <= 1_000_000

pub data Limits {
  own: Limit? = none,

  // A customer's copy of `--max-running`, since its row alone has to say whether it's in line. Each
  // start and each PUT renews this, so it's only out of date while it makes no difference.
  by_default: Limit? = none,
}

// Worker time divided by weight, in microseconds. Among the accounts of a group, less means less
// served. Even at the greatest weight, a millisecond makes a difference.
pub type Service = Int

const micros_per_ms = 1_000

// How much more of each rival's work a newcomer may wait for, so that newcomers can't starve it.
const max_extra_wait: Ms = 1_000

// Worker time in units so small that dividing it among a group loses nothing that a report shows.
type FineTime = i128

const fine_per_ms: FineTime = 1_000_000_000_000_000
const fine_per_micro = 1_000_000_000_000

type Fraction = Int where 0 <= it < fine_per_micro

pub data Totals {
  ready: Size = 0,    // The number of jobs that are ready.
  running: Size = 0,  // The number of jobs that workers hold.
  delayed: Size = 0,  // The number of jobs that are waiting to be tried again.
  backlog: Size = 0,  // The bytes that all of those jobs count for.
  used: Ms = 0,       // The time recorded for attempts.
  forgotten: Ms = 0,  // The part of that whose attempts are too old to be kept.
  reserved: Ms = 0,   // What running attempts have been charged beyond their time so far.

  // How many of a customer's ready jobs can't start yet because of its users' limits.
  held_by_users: Size = 0,
}

pub fn Totals.unfinished(self) -> Size { @ready + @running + @delayed }

// How one event in a job's life, or a new limit, changes an account.
pub data Change {
  ready: Int = 0,
  running: Int = 0,
  delayed: Int = 0,
  backlog: Int = 0,
  used: Ms = 0,
  forgotten: Ms = 0,
  reserved: Int = 0,
  held_by_users: Int = 0,
  limits: Limits? = none,      // What replaces the account's limits, if anything does.
  duration: Ms? = none,        // How long the attempt took in all, if one has just ended.
  used_until: Moment? = none,  // When the time in `used` ended.
  delivered: Moment? = none,   // When the attempt started, if one just has.
  withdrawn: Moment? = none,   // When a ready job was cancelled, if one just was.
}

// Only a delivery or a CANCEL takes away a ready job, and no time is recorded as one comes or goes.
pub spec fn Change.is_one_event(self) -> Bool {
  if @withdrawn is not none {
    @ready == -1 and @running == 0 and @used == 0 and @delivered is none
  } else if @delivered is none {
    @ready == 0 or (@ready == 1 and @running == 0 and @used == 0)
  } else {
    @ready == -1 and @running == 1 and @used == 0
  }
}

pub spec fn Totals.is_after(self, before: Totals, change: Change) -> Bool {
  @ready == before.ready + change.ready
    and @running == before.running + change.running
    and @used == before.used + change.used
    and @forgotten == before.forgotten + change.forgotten
    and @reserved == before.reserved + change.reserved
    and @held_by_users == before.held_by_users + change.held_by_users
}

pub type Account {
  pub readonly weight: Weight = 1,
  pub readonly limits: Limits = Limits {},
  pub readonly totals: Totals = Totals {},
  pub readonly estimate: Ms? = none,  // How long its attempts tend to take, once one has ended.

  // The service that's settled. Estimates are left out, so a refund never moves this back.
  pub readonly position: Service = 0,
  remainder: Size = 0,  // What was left over from dividing by the weight, to carry into the next.
  ticket: Int = 0,      // When it last joined the line, which breaks a tie.

  // Whether it joined below the floor, level with a kept place, and hasn't been served since.
  is_provisional: Bool = false,
  floor_on_joining: Service? = none,  // Earlier versions didn't save this.

  // Where the next in line was, if its last delivery left it held back by a limit.
  owed_until: Service? = none,

  // Its share of the group's time, up to when the group's `share_per_weight` was `share_mark`.
  share: FineTime = 0,
  share_mark: FineTime = 0,
}
  claim @remainder < @weight

pub Account is store.Row

pub fn Account.new() -> Account { Account {} }

// How many of its jobs could start now, one after another. For a user, this leaves aside its
// customer's limit, which favors none of that customer's users.
fn Account.startable(self) -> Int {
  offered = @totals.ready - @totals.held_by_users
  limit = @limits.own else @limits.by_default else return offered
  min(offered, max(limit - @totals.running, 0))
}

// How many of its ready jobs couldn't.
pub fn Account.held_back(self) -> Size {
  claim result == @totals.ready - @jobs_that_can_start()

  @totals.ready - @startable()
}

// Whether it's in line for a worker.
pub fn Account.is_waiting(self) -> Bool {
  claim result == @has_eligible_job()

  @startable() > 0
}

// Whether it's only out of line because of a limit.
pub fn Account.is_held(self) -> Bool { @totals.ready > 0 and not @is_waiting() }

// Its weight in dividing up time for the report. An idle account isn't owed any.
fn Account.active_weight(self) -> Int {
  if @is_waiting() or @totals.running > 0 { @weight } else { 0 }
}

// The service that it has been charged for, including estimates.
pub fn Account.service(self) -> Service {
  // It's the position plus the estimates for the account's weight, rounded down.
  claim 0 <= @remainder + @totals.reserved * 1_000 - (result - @position) * @weight < @weight

  @position + (@remainder + @totals.reserved * micros_per_ms) / @weight
}

// The waiting account with the lowest place is served next.
pub fn Account.place_in_line(self) -> (Service, Int) { (@service(), @ticket) }

// How high the tide may rise while the account waits.
pub fn Account.tide_limit(self) -> Service { extra_wait_past(@position, @weight) }

fn extra_wait_past(position: Service, weight: Weight) -> Service {
  position + max_extra_wait * micros_per_ms / weight
}

// The worker time that its position stands for, in microseconds.
spec fn Account.settled_time(self) -> Int {
  opaque
  @position * @weight + @remainder
}

// Whether its position has moved by exactly the time that it has used, for its weight. It can move
// further only by joining the line, or by being served for the first time after joining below the
// floor. A new weight doesn't move it.
pub spec fn Account.place_follows(self, before: Account) -> Bool {
  moved = @settled_time() - before.settled_time()
  used = (@totals.used - before.totals.used) * 1_000
  joined = not before.has_eligible_job() and @has_eligible_job()
  first_served = before.is_provisional
    and @totals.ready < before.totals.ready
    and @totals.running > before.totals.running

  if @weight != before.weight { return used == 0 and @position == before.position }
  if joined or first_served { moved >= used } else { moved == used }
}

fn Account.apply(edit self, change: Change) {
  @totals = Totals {
    ready: @totals.ready + change.ready,
    running: @totals.running + change.running,
    delayed: @totals.delayed + change.delayed,
    backlog: @totals.backlog + change.backlog,
    used: @totals.used + change.used,
    forgotten: @totals.forgotten + change.forgotten,
    reserved: @totals.reserved + change.reserved,
    held_by_users: @totals.held_by_users + change.held_by_users,
  }

  if change.limits is some(limits) { @limits = limits }

  micros = @remainder + change.used * micros_per_ms
  @position += micros / @weight
  @remainder = micros % @weight

  if change.duration is some(duration) { @estimate = corrected(@estimate, duration) }
}

fn Account.lift_to(edit self, floor: Service) {
  if @position < floor {
    @position = floor
    @remainder = 0
  }
}

// Moves an estimate a quarter of the way to the true duration. The step is rounded up, so that the
// estimate reaches a duration that keeps recurring.
fn corrected(estimate: Ms?, duration: Ms) -> Ms {
  // It gets closer, and doesn't overshoot.
  claim if estimate is some(before) and before != duration {
    before < result <= duration or duration <= result < before
  } else {
    result == duration
  }

  guess = estimate else return duration
  step = (duration - guess).abs().ceil_div(4)
  if duration > guess { guess + step } else { guess - step }
}

// ## Touching a limit

// How much work an account may start below the floor by, when it comes back from a limit.
const lead_after_limit: Ms = 1_000

// The rest of a group, as an account that reaches a limit or comes back from one finds it.
pub data Rivalry {
  first: Account? = none,  // The first in line, apart from that account.
  running_jobs: Size = 0,  // The group's, counted at least as far as makes a difference.
}

// Whether a change may take it to a limit or bring it back, in which case its rivals matter.
pub fn Account.may_touch_limit(self, change: Change) -> Bool {
  change.running != 0 and @held_back() > 0 and @startable() <= 1
}

// The floor that it has to meet when the end of an attempt brings it back from a limit, which is a
// little below the group's. Returns none if nobody is waiting, since everyone then starts level.
//
// The floor moves a whole job at a time. An account that had to meet it after every job would lose
// the turns that it was about to get, and fall well short of its share. None of this can pile up,
// since it's measured from the floor each time.
fn Account.floor_after_limit(self, floor: Service, rivalry: Rivalry) -> Service? {
  claim if result is some(own) { own >= @lowest_floor(floor, rivalry.first) }

  rival = try rivalry.first
  lead = lead_after_limit * micros_per_ms
  allowance = min(lead / rival.weight, rivalry.running_jobs * lead / @weight)
  still_owed = (@owed_until else @position) - @position
  rivals_job = (rival.estimate else 0) * micros_per_ms / rival.weight

  // The rival may be below the floor for the same reason.
  min(floor - max(allowance, min(still_owed, rivals_job)), rival.position)
}

// ## Kept places

// For this long after it leaves the line, an account whose place is kept still counts as waiting.
const short_absence = 1s

// An account leaves the line when its last eligible job is delivered or cancelled. Its place is
// kept until it goes idle or the group's next job is delivered, since until then it hasn't missed a
// turn.
data KeptPlace {
  ticket: Int,  // Whose place it is.
  since: Moment,
  position: Service,       // Where the account is now.
  weight: Weight = 1_000,  // Earlier versions didn't save this. The greatest is the safest guess.
  is_held: Bool = false,   // Whether the account has jobs that a limit is holding back.

  // The lowest position at which it can return. This starts where the account was, and rises with
  // the group's pace, so the account keeps what it was owed and doesn't add to it.
  floor: Service,
}

// Where the account would be if it returned now.
fn KeptPlace.level(self) -> Service { max(@floor, @position) }

// How much of a change's time passed while the account was out of line. The rest was recorded late.
//
// If others are waiting, a short absence doesn't count, so that putting a job just in time is as
// good as queuing it. If nobody is, a second more counts, since that much may be left unrecorded
// from the account's last absence.
//
// For one that's held back, it all counts. Otherwise a run of short jobs at its limit would earn it
// all the time that its rivals' long jobs took meanwhile.
fn KeptPlace.time_absent(self, change: Change, others_wait: Bool) -> Ms {
  if @is_held { return change.used }
  until = change.used_until else return 0
  left = if others_wait { @since + short_absence } else { @since - least_allowed_lag }
  (until - left).ms().clamp(0, change.used)
}

// ## Groups

// What the accounts that compete with each other have in common.
pub type Group {
  // The lowest position at which an account can join the line. It keeps up with those who are being
  // served, so an account gains nothing by staying idle. It only falls when one returns to a place
  // that was kept for it.
  pub readonly floor: Service = 0,

  // No idle account joins below this either. It rises with all the time that's used, since a stream
  // of newcomers that each started at the floor would hold the floor still.
  pub readonly tide: Service = 0,
  // What was left over from its rises, to carry into the next.
  pub readonly tide_fraction: Fraction = 0,
  pub readonly newcomer_weight: Weight = 1_000,  // That of the last account to join from idleness.
  kept: KeptPlace? = none,
  floor_on_return: Service? = none,  // From a return to a kept place, until the next is kept.
  highest: Service = 0,              // The highest position of any account.
  tickets_issued: Int = 0,
  pub readonly active_weight: Size = 0,  // The sum of the accounts' active weights.

  // The share that an account of weight 1 would have if it had always been active. With this,
  // sharing out time doesn't have to visit every account.
  share_per_weight: FineTime = 0,
}

pub Group is store.Row

pub fn Group.new() -> Group { Group {} }

// Applies a change to one of the group's accounts.
pub fn Group.book(edit self, edit account: Account, change: Change, rivalry: Rivalry) {
  proved require change.is_one_event()
  proved require change.delivered is none or account.has_eligible_job()
  spec joins = (old account).joins_by(change)
  spec charged = (old account).position_after(change)
  spec ends_provisional = (old account).is_provisional and change.delivered is not none

  claim joins == (account.has_eligible_job() and not (old account).has_eligible_job())

  // **No saved credit.** However long an account was idle, it joins the line at the floor or above.
  // Or it joins level with a kept place or above, and meets its deferred floor when first served.
  claim if joins and change.running >= 0 and account.position < @floor {
    account.is_provisional and @kept is some(kept) and account.position >= kept.position
  }

  // If the end of an attempt brings it back from a limit, its floor is only a little lower.
  claim if joins {
    Booking { old_group: old self, was: old account, change, group: self, account }.starts_close(
      rivalry.first
    )
  }

  claim if (old account).is_provisional and not joins {
    if ends_provisional {
      account.position >= (old self).deferred_floor(account)
    } else {
      account.is_provisional
    }
  }

  claim account.position >= old account.position

  // **Not put behind.** Joining never lifts an account past one whose place is kept, except that
  // an idle one meets the tide.
  claim if joins and @kept is some(kept) {
    account.position <= max(charged, max(kept.floor, kept.position))
      or ((old account).totals.running == 0 and account.position == @tide)
  }

  // **No lost credit.** One that returns to its kept place only has to meet that place's floor.
  claim if joins and (old self).place_kept_for(old account) is some(kept) {
    account.ticket == kept.ticket
      and @floor == kept.floor
      and account.position <= max(charged, kept.floor)
      and if change.running >= 0 { account.position == max(charged, kept.floor) }
  } else {
    @floor == old @floor
  }

  // Otherwise it moves by exactly the time that it used, divided by its weight.
  claim if not joins and not ends_provisional {
    (account.position - old account.position) * account.weight + account.remainder
      == old account.remainder + change.used * 1_000
  }

  claim account.weight == old account.weight and account.place_follows(old account)

  // These spare the Roster's proofs from reading this function.
  claim account.totals.is_after((old account).totals, change) and @has_tide_of(old self)
  claim account.limits == (change.limits else old account.limits)
  claim {
    booking = Booking { old_group: old self, was: old account, change, group: self, account }
    booking.shares_follow() and if booking.began_right() { booking.is_right() }
  }

  (was_waiting, was_idle) = (account.is_waiting(), account.totals.running == 0)

  // Time is only recorded for an account with a running job, so there's some weight to divide by.
  if change.used > 0 {
    @share_per_weight += change.used * fine_per_ms / @active_weight
  }

  @edit_account(edit account, each => each.apply(change))
  if account.is_waiting() and not was_waiting {
    own_floor = if change.running < 0 { account.floor_after_limit(@floor, rivalry) } else { none }
    @add_to_line(edit account, was_idle, own_floor)
  } else if change.delivered is some(now) {
    @serve(edit account, now)
    account.owed_until = rivalry.first?.position
  } else if change.withdrawn is some(now) and was_waiting and not account.is_waiting() {
    // A group keeps one place at a time, and a provisional account has none of its own yet.
    if not was_idle and @kept is none and not account.is_provisional {
      @keep_place(account, now, floor: min(account.position, @floor))
    }
  } else if @place_kept_for(account) is some(kept) {
    is_idle = account.totals.running == 0
    @kept = if is_idle {
      none
    } else {
      KeptPlace { ..kept, position: account.position, is_held: account.is_held() }
    }
  }

  @highest = max(@highest, account.position)
}

// Raises the floor to whoever is first in line, after a change to an account. If nobody is waiting
// then nobody is being kept from anything, so everyone starts level again.
//
// This goes by position, which leaves out estimates. If it included them, a refund could drop an
// account far below the floor, and it would then crowd out everyone who joined later.
pub fn Group.raise_floor(edit self, first_in_line: Account?) {
  claim @floor >= old @floor
  claim if first_in_line is some(first) { @floor >= first.position }

  @floor = max(@floor, first_in_line?.position else @highest)
}

// Raises a kept place's floor by as much as a change has advanced the pace, which is the position
// of whoever is first in line, or else of the highest account that has a job running.
//
// The group's floor won't do for this, since it can stand still above everyone who has work.
pub fn Group.keep_pace(
  edit self,
  old_pace: Service,
  first_in_line: Account?,
  changed: Account,
  change: Change,
) {
  // It only rises when time is recorded, and never past the group's floor.
  claim if (old @kept) is some(was) {
    @kept is some(kept)
      and was.floor <= kept.floor <= max(was.floor, @floor)
      and if change.used == 0 { kept.floor == was.floor }
  }

  // Nothing else changes.
  claim identical(self, Group { ..old self, kept: @kept })
  claim if @kept is some(kept) {
    (old @kept) is some(was) and kept == KeptPlace { ..was, floor: kept.floor }
  }

  claim if (old self).is_valid() {
    Booking { old_group: old self, was: changed, change, group: self, account: changed }.keeps_pace(
      (first_in_line?.position else changed.position) - old_pace,
      others_wait: first_in_line is not none,
    )
  }

  if edit @kept is some(kept) {
    advance = (first_in_line?.position else changed.position) - old_pace
    absent = kept.time_absent(change, others_wait: first_in_line is not none)
    kept.floor += min(advance, @floor - kept.floor)
      .clamp(0, absent * micros_per_ms / changed.weight)
  }
}

// Raises the tide by time that was used among this much weight, and to where accounts join, but
// holds it back for a kept place and for the lowest limit of those in line. If there's nobody in
// line, then nobody can be starved.
pub fn Group.move_tide(edit self, used: Ms, weight: Size, line_limit: Service?) {
  claim identical(self, Group { ..old self, tide: @tide, tide_fraction: @tide_fraction })
  claim @carries_fraction(old self, used, weight)
  spec free = (old self).free_tide(old self, used, weight, anyone_waits: line_limit is not none)
  claim @tide == min(free, min(line_limit else free, @kept_a_second_on() else free))

  // A short job among great weights is far less than a microsecond of service. The least part is
  // rounded up, so that three thirds make a whole.
  if used > 0 {
    fine = @tide_fraction + (used * fine_per_ms + weight - 1) / weight
    @tide += Int(fine / fine_per_micro)
    @tide_fraction = Int(fine % fine_per_micro)
  }

  level = @level_to_join()
  @tide = if line_limit is some(limit) { min(max(@tide, level), limit) } else { level }
  if @kept is some(kept) {
    @tide = min(@tide, extra_wait_past(kept.level(), kept.weight))
  }
}

// The new weight applies to time that's recorded from now on. The account keeps its position.
pub fn Group.set_weight(edit self, edit account: Account, weight: Weight) {
  if weight == account.weight { return }
  @edit_account(edit account, each => {
    each.weight = weight
    each.remainder = 0
  })

  if @place_kept_for(account) is some(kept) { @kept = KeptPlace { ..kept, weight } }
}

// An account's weighted share of the time recorded while it was active, to the nearest millisecond.
pub fn Group.share_of(self, account: Account) -> Ms {
  claim if @exact_share(account) >= 0 { result == @rounded_share(account) }

  Ms((@fine_share_of(account) + fine_per_ms / 2) / fine_per_ms)
}

fn Group.fine_share_of(self, account: Account) -> FineTime {
  account.share + (@share_per_weight - account.share_mark) * account.active_weight()
}

// Brings an account's share up to date, and then makes an edit that may change its active weight.
fn Group.edit_account(edit self, edit account: Account, make_edit: fn(edit Account)) {
  account.share = @fine_share_of(account)
  account.share_mark = @share_per_weight
  @active_weight -= account.active_weight()
  make_edit(edit account)
  @active_weight += account.active_weight()
}

fn Group.place_kept_for(self, account: Account) -> KeptPlace? {
  if @kept is some(kept) and kept.ticket == account.ticket { kept } else { none }
}

fn Group.add_to_line(edit self, edit account: Account, was_idle: Bool, own_floor: Service?) {
  if @place_kept_for(account) is some(kept) {
    @floor = kept.floor  // It wouldn't have passed the account, had that stayed in line.
    @floor_on_return = kept.floor
    @kept = none
  } else {
    @tickets_issued += 1
    account.ticket = @tickets_issued
    if was_idle {
      account.lift_to(@tide)
      @newcomer_weight = account.weight
    }
  }

  floor = min(@floor, own_floor else @floor)
  account.lift_to(min(floor, @level_to_join()))
  account.is_provisional = account.position < floor
  account.floor_on_joining = floor
}

// While a place is kept, nobody knows whether its account will return. So another starts level
// with it, in case it does, and is lifted to the floor at its first delivery, in case it didn't.
fn Group.level_to_join(self) -> Service {
  if @kept is some(kept) { min(@floor, kept.level()) } else { @floor }
}

// The floor that a provisional account has to meet at its first delivery. The group's may have
// risen only because estimates were holding back this account, or the one that returned.
fn Group.deferred_floor(self, account: Account) -> Service {
  min(account.floor_on_joining else @floor, @floor_on_return else @floor)
}

fn Group.serve(edit self, edit account: Account, now: Moment) {
  if account.is_provisional { account.lift_to(@deferred_floor(account)) }
  account.is_provisional = false

  if account.is_waiting() { @kept = none } else { @keep_place(account, now, account.position) }
}

fn Group.keep_place(edit self, account: Account, since: Moment, floor: Service) {
  (ticket, position, is_held) = (account.ticket, account.position, account.is_held())
  @kept = KeptPlace { ticket, since, position, weight: account.weight, is_held, floor }
  @floor_on_return = none
}
