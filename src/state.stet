// The stored data, and the steps in a job's life.
part deadlines, history, holders, recording, rules

import server/saved_state
import server/store
import ./accounts { Account, Change, Limit, Limits, Totals, Weight }
import ./attempts { allowed_lag, Attempt, least_allowed_lag, Ms, Outcome }
import ./jobs { AttemptId, AttemptIndexes, Job, JobId, JobIndexes, Stage }
import ./labels { Name, Owner, Payload }
import ./policy { Lease, Policy }
import ./protocol { Command }
import ./rejection { Rejection }
import ./roster { AccountId, all_customers, customer_id, Edit, Roster, user_id }

const first_estimate: Ms = 1_000  // For a customer none of whose attempts has ended yet.

// Whatever grows with the number of jobs is on disk, so that an enormous import can't fill memory.
pub type State {
  jobs: store.Table<JobId, Job, store.OnDisk, JobIndexes> = store.Table(),

  // These are apart from the jobs, so that a change to a job doesn't write its payload again.
  payloads: store.Table<JobId, Payload, store.OnDisk> = store.Table(),
  attempts: store.Table<AttemptId, Attempt, store.OnDisk, AttemptIndexes> = store.Table(),
  pub readonly customers: Roster = Roster(),
  pub readonly users: Roster = Roster(),
  pub readonly ready_jobs: Size = 0,
  jobs_accepted: Size = 0,

  // Every running attempt is recorded at least this far. It saves most PUTs a search of the disk.
  recorded_until: Moment = Moment.epoch(),
}

pub State is store.Tables

pub const database = saved_state.Database<State>.new()

pub fn State.new() -> State { State {} }

pub fn State.has_customer(self, customer: Name) -> Bool {
  @customers.accounts.has((all_customers, customer))
}

// How many workers could be given a job now.
pub fn State.startable_jobs(self) -> Size {
  claim if @offers_add_up() { roster.offers_add_up(@customers, @users, result) }

  @ready_jobs - @customers.held_back
}

pub fn State.job(self, id: JobId) -> Job { @jobs.get(id) else fail Rejection.missing }

// Returns a job whose id came from the State itself, and not from a client.
fn State.stored_job(self, id: JobId) -> Job {
  @jobs.get(id) else panic("indexes and attempts only name jobs that exist")
}

pub fn State.attempt(self, id: AttemptId) -> Attempt {
  @attempts.get(id) else fail Rejection.missing
}

fn State.stored_attempt(self, id: AttemptId) -> Attempt {
  @attempts.get(id) else panic("a job's attempts are kept as long as it is")
}

pub fn State.put(edit self, owner: Owner, payload: Payload, policy: Policy) -> JobId {
  claim if succeeds { @keeps_books(old self) and @keeps_history(old self) }
  claim if succeeds { @stays_valid(old self) and @places_follow(old self) }
  claim if succeeds {
    @jobs.differs_only_at(old @jobs, result) and @finishes_none(old self)
  }

  // A job that's accepted has an id of its own, and is ready, just as it was given.
  claim if succeeds {
    (old @jobs).row(result) is none
      and @jobs.row(result) is some(added)
      and added.owner == owner
      and added.stage is :ready
      and @payloads.row(result) == payload
  }

  job = Job(owner, payload)
  if not @has_quota_for(job, policy) { fail Rejection.quota }

  @jobs_accepted += 1
  id = JobId(@jobs_accepted)
  @jobs.insert(id, job)
  @payloads.insert(id, payload)
  own = @customers.accounts.get(customer_id(owner))?.limits.own
  limits = Limits { own, by_default: policy.max_running }
  @book(owner, Change { ready: 1, backlog: job.size }, customer_limits: limits)
  id
}

fn State.has_quota_for(self, job: Job, policy: Policy) -> Bool {
  backlog = @customers.accounts.get(customer_id(job.owner))?.totals.backlog else 0
  @has_quota_for_user(job.owner, policy) and backlog + job.size <= (policy.backlog_mb << 20)
}

fn State.has_quota_for_user(self, owner: Owner, policy: Policy) -> Bool {
  @users.accounts.has(user_id(owner))
    or @users.accounts.count_under(owner.customer) < policy.max_users
}

pub data Delivery { id: AttemptId, owner: Owner, payload: Payload }

// Returns the least served customer with an eligible job, and its least served user that has one.
fn State.least_served(self) -> Owner? {
  (_, customer) = try @customers.first_in_line(all_customers)
  (_, user) = @users.first_in_line(customer) else panic("each of a customer's jobs is some user's")
  Owner { customer, user }
}

fn State.oldest_ready_job(self, owner: Owner) -> JobId {
  ids = @jobs.all_by(it => it.ready).under((owner.customer, owner.user)).limit(1).keys()
  ids.first() else panic("a user that's in line has a job ready")
}

// Starts an attempt at the job that should run next. Returns none if no job is eligible.
pub fn State.deliver(edit self, now: Moment, lease: Lease) -> Delivery? {
  claim (result is none) == not (old @customers).has_waiting(all_customers)
  claim if result is some(delivery) {
    (old @customers).is_least_served(all_customers, customer_id(delivery.owner))
      and (old @users).is_least_served(delivery.owner.customer, user_id(delivery.owner))
  }

  // **Never past a limit.** Both owners' limits allow all that they now have running.
  claim if result is some(Delivery { owner, .. }) {
    (customer, user) = (customer_id(owner), user_id(owner))
    (old @customers).account(customer).limits.allow(@customers.totals_of(customer).running)
      and (old @users).account(user).limits.allow(@users.totals_of(user).running)
  }

  // The job was ready, so nobody held it. The worker gets its payload, a new attempt and a lease.
  claim if result is some(Delivery { id, owner, payload }) {
    (old @jobs).row(id.0) is some(was)
      and was.stage is :ready
      and was.owner == owner
      and (old @payloads).row(id.0) == payload
      and (old @attempts).row(id) is none
      and @is_held_until(id, now + lease)
  }

  claim @keeps_books(old self) and @keeps_history(old self)
  claim @stays_valid(old self) and @places_follow(old self)
  claim @finishes_none(old self)

  owner = try @least_served()
  id = @oldest_ready_job(owner)
  var job = @stored_job(id)
  if job.owner != owner or job.stage is not :ready { panic("the index of ready jobs is wrong") }
  job.stage = :running(now + lease)
  job.attempts += 1
  @jobs.put(id, job)

  attempt = Attempt(job.owner, now, @estimate_for(job.owner))
  @attempts.insert((id, job.attempts), attempt)
  @recorded_until = min(@recorded_until, now)  // The clock may have been set back.
  @book(job.owner, Change { ready: -1, running: 1, reserved: attempt.reserved(), delivered: now })

  payload = @payloads.get(id) else panic("a job keeps its payload until it's finished")
  Delivery { id: (id, job.attempts), owner: job.owner, payload }
}

// Renews a lease, and records the time so far, so that a long job counts against its owner while it
// runs. Returns that time.
pub fn State.touch(edit self, id: AttemptId, now: Moment, lease: Lease) -> Ms {
  claim if succeeds { @keeps_books(old self) and @keeps_history(old self) }
  claim if succeeds { @stays_valid(old self) and @places_follow(old self) }
  claim succeeds == (old self).is_held_at(id, now)
  claim if succeeds { @is_held_until(id, now + lease) and @finishes_none(old self) }

  recorded = @record(id, @held_attempt(id, now), now)
  @jobs.put(id.0, Job { ..@stored_job(id.0), stage: :running(now + lease) })
  recorded
}

// Records a running attempt's time so far, and returns it.
fn State.record(edit self, id: AttemptId, before: Attempt, now: Moment) -> Ms {
  var attempt = before
  attempt.record_until(now)
  @attempts.put(id, attempt)
  @book(attempt.owner, settlement(before, attempt))
  attempt.recorded
}

// Returns the time recorded. A repeat changes nothing, so a worker that got no reply can ask again.
pub fn State.end_attempt(edit self, id: AttemptId, outcome: Outcome, now: Moment) -> Ms {
  claim if succeeds { @keeps_books(old self) and @keeps_history(old self) }
  claim if succeeds { @stays_valid(old self) and @only_charges(old self) }

  // The worker that holds a job can end its attempt, and nobody else can.
  claim succeeds == ((old self).is_held_at(id, now) or (old @attempts).row(id)?.outcome == outcome)
  claim if succeeds { @attempts.row(id)?.outcome == outcome }
  claim @jobs.differs_only_at(old @jobs, id.0)
  claim outcome is :cancelled or @is_cancelled(id.0) == (old self).is_cancelled(id.0)

  attempt = @attempt(id)
  if attempt.outcome == outcome { return attempt.recorded }
  @settle(id, @held_attempt(id, now), outcome, now)
}

// Returns an attempt that a worker may still act on. A lease ends at its deadline, whether or not
// the timer has noticed.
fn State.held_attempt(self, id: AttemptId, now: Moment) -> Attempt {
  attempt = @attempt(id)
  if attempt.outcome is not none { fail Rejection.ended }
  if now >= @deadline_of(id) { fail Rejection.ended }
  attempt
}

fn State.deadline_of(self, id: AttemptId) -> Moment {
  :running(deadline) = @stored_job(id.0).stage else panic("a running attempt's job is running")
  deadline
}

// Ends a running attempt, replaces its estimate with its true time, and moves its job on.
fn State.settle(edit self, id: AttemptId, before: Attempt, outcome: Outcome, ended: Moment) -> Ms {
  var attempt = before, job = @stored_job(id.0)
  attempt.end(outcome, ended)
  job.stage = job.stage_after(outcome, ended)
  @attempts.put(id, attempt)
  @jobs.put(id.0, job)

  var change = Change { ..settlement(before, attempt), running: -1, duration: attempt.recorded }
  if job.stage is :delayed(_) {
    change.delayed = 1
  } else {
    change.backlog = -job.size
    @payloads.remove(id.0)
  }

  @book(attempt.owner, change)
  attempt.recorded
}

// Finishes a job that's no longer wanted. A repeat changes nothing.
pub fn State.cancel(edit self, id: JobId, now: Moment) {
  claim if succeeds { @keeps_books(old self) and @keeps_history(old self) }
  claim if succeeds { @stays_valid(old self) and @places_follow(old self) }
  claim @jobs.differs_only_at(old @jobs, id)

  // Any job that isn't finished can be cancelled.
  spec stage = (old @jobs).row(id)?.stage
  claim succeeds == (stage is some(:ready | :running(_) | :delayed(_) | :cancelled(_)))
  claim if fails or (old self).is_cancelled(id) {
    identical(self, old self)
  } else {
    @jobs.row(id)?.stage == Stage.cancelled(now) and @payloads.row(id) is none
  }

  job = @job(id)
  latest = (id, job.attempts)
  match job.stage {
    :ready | :delayed(_) => @withdraw(id, now)
    :running(deadline) if now < deadline =>
      _ = @settle(latest, @stored_attempt(latest), :cancelled, now)
    :running(deadline) => {
      // The lease has ended, though the timer hasn't noticed.
      @expire(latest, deadline)
      @withdraw(id, now)
    }
    :cancelled(_) => {}
    :done(_) | :dropped(_) => fail Rejection.ended
  }
}

// Cancels a job that no worker holds.
fn State.withdraw(edit self, id: JobId, now: Moment) {
  proved require @jobs.row(id)?.stage is some(:ready | :delayed(_))

  job = @stored_job(id)
  change = if job.stage is :ready {
    Change { ready: -1, withdrawn: now }
  } else {
    Change { delayed: -1 }
  }

  @jobs.put(id, Job { ..job, stage: :cancelled(now) })
  @payloads.remove(id)
  @book(job.owner, Change { ..change, backlog: -job.size })
}

// ## Weights and limits

pub fn State.set_customer_weight(edit self, customer: Name, weight: Weight) {
  claim @keeps_books(old self)
  claim @stays_valid(old self) and @places_follow(old self)
  claim if (old self).offers_add_up() { @offers_add_up() } by {
    offers_follow(old self, self, Owner { customer, user: customer })  // Any user will do.
  }

  @customers.set_weight((all_customers, customer), weight)
}

pub fn State.set_user_weight(edit self, owner: Owner, weight: Weight, policy: Policy) {
  claim if succeeds { @keeps_books(old self) }
  claim if succeeds { @stays_valid(old self) and @places_follow(old self) }
  claim if (old self).offers_add_up() { @offers_add_up() } by {
    offers_follow(old self, self, owner)
  }

  if not @has_quota_for_user(owner, policy) { fail Rejection.quota }
  @customers.book(customer_id(owner), Change {})  // Reports find a user through its customer.
  @users.set_weight(user_id(owner), weight)
}

pub fn State.set_customer_limit(edit self, customer: Name, limit: Limit?, policy: Policy) {
  claim @customers.account((all_customers, customer)).limits
    == Limits { own: limit, by_default: policy.max_running }
  claim @keeps_books(old self)
  claim @stays_valid(old self) and @places_follow(old self)
  claim if (old self).offers_add_up() { @offers_add_up() } by {
    offers_follow(old self, self, Owner { customer, user: customer })  // Any user will do.
  }

  limits = Limits { own: limit, by_default: policy.max_running }
  @customers.book((all_customers, customer), Change { limits })
}

pub fn State.set_user_limit(edit self, owner: Owner, limit: Limit?, policy: Policy) {
  claim if succeeds {
    @users.account(user_id(owner)).limits == Limits { own: limit }
  }

  claim if succeeds { @keeps_books(old self) }
  claim if succeeds { @stays_valid(old self) and @places_follow(old self) }

  if not @has_quota_for_user(owner, policy) { fail Rejection.quota }
  @book(owner, Change {}, user_limits: Limits { own: limit })
}

// Returns the next batch of the customers whose jobs are still under an earlier `--max-running`.
pub fn State.customers_with_old_default(
  self,
  after: Text,
  policy: Policy,
  batch: Size,
) -> List<Name> {
  var names = List<Name>()
  for row in @customers.accounts.all().after((all_customers, after)) {
    Account { limits, totals, .. } = row.value()
    if limits.own is none and limits.by_default != policy.max_running and totals.backlog > 0 {
      names.push(row.key().1)
      if names.size == batch { break }
    }
  }

  names
}

// ## Charges

// A user that hasn't been timed yet is assumed to be like the rest of its customer's.
fn State.estimate_for(self, owner: Owner) -> Ms {
  @users.accounts.get(user_id(owner))?.estimate
    else @customers.accounts.get(customer_id(owner))?.estimate
    else first_estimate
}

// The difference between what an attempt was charged before an edit and what it costs after.
fn settlement(before: Attempt, after: Attempt) -> Change {
  Change {
    used: after.recorded - before.recorded,
    used_until: after.recorded_until(),
    reserved: after.reserved() - before.reserved(),
  }
}

fn State.book(
  edit self,
  owner: Owner,
  change: Change,
  customer_limits: Limits? = none,
  user_limits: Limits? = none,
) {
  proved require change.is_one_event() and change.held_by_users == 0
  proved require if change.delivered is not none {
    @customers.is_first(customer_id(owner)) and @users.is_first(user_id(owner))
  }

  claim if (old self).offers_add_up() { @offers_add_up() } by {
    offers_follow(old self, self, owner)
  }

  @ready_jobs += change.ready
  held_before = @users.held_back
  @users.book(user_id(owner), Change { ..change, limits: user_limits })
  held_by_users = @users.held_back - held_before
  @customers.book(customer_id(owner), Change { ..change, held_by_users, limits: customer_limits })
}
