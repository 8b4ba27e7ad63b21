// Records running jobs' time before a change to who is in line, or to a weight or a limit. The
// floor and the shares only follow recorded time, so that change would otherwise apply to the past.
part of state

// A worker isn't kept waiting for the recording in this last part of its lease.
const lease_margin = 1s

// Whether a job that's ready at `time` would bring its owner into line while too much of the time
// before that is unrecorded. The floor and the shares only follow recorded time, so the owner would
// be paid for it.
fn State.must_record_before_joining(edit self, owner: Owner, time: Moment) -> Bool {
  // A job that's behind another of its user's brings nobody into line.
  if (@users.accounts.get(user_id(owner))?.totals.ready else 0) > 0 { return false }
  @recording_lags(time)
}

// The same, for an attempt that ends at `time`. That may bring its owner back from a limit, or
// leave it idle, in which case it would lose its share of what's unrecorded.
fn State.must_record_before_ending(edit self, owner: Owner, time: Moment) -> Bool {
  user = @users.accounts.get(user_id(owner)) else panic("an attempt's owner has an account")
  customer = @customers.accounts.get(customer_id(owner)) else panic("so does its customer")
  has_more_work = user.is_waiting() or user.totals.running > 1
  if has_more_work and not user.is_held() and not customer.is_held() { return false }
  @recording_lags(time)
}

// The same, for a ready job that's cancelled at `time`. Only a user's last takes anyone out of
// line.
fn State.must_record_before_leaving(edit self, owner: Owner, time: Moment) -> Bool {
  user = @users.accounts.get(user_id(owner)) else panic("a job's owner has an account")
  user.totals.ready == 1 and @recording_lags(time)
}

// Whether any running attempt has too much of its time before `time` unrecorded.
fn State.recording_lags(edit self, time: Moment) -> Bool {
  if time - @recorded_until < least_allowed_lag { return false }  // This saves counting them.
  allowance = allowed_lag(@attempts.all_by(it => it.running).count())
  if time - @recorded_until < allowance { return false }

  furthest_behind = @attempts.all_by(it => it.running).limit(1).keys().first()
  @recorded_until = furthest_behind.map(id => @stored_attempt(id).recorded_until()) else time
  time - @recorded_until >= allowance
}

// Records a batch of running time, if ending this attempt calls for it. Returns false if there's
// more to record first.
pub fn State.prepare_to_end(
  edit self,
  id: AttemptId,
  arrived: Moment,
  now: Moment,
  batch: Size,
) -> Bool {
  claim @keeps_books(old self) and @keeps_history(old self)
  claim @stays_valid(old self) and @only_charges(old self)
  claim @keeps_leases(old self, now) and @finishes_none(old self)

  // A worker isn't kept waiting when that could cost it its lease.
  claim result or (old self).is_held_at(id, now + 1s)

  attempt = @held_attempt(id, now) catch _ { return true }  // There's nothing to end.
  time = min(arrived, now)
  if not @must_record_before_ending(attempt.owner, time) { return true }

  can_wait = now + lease_margin < @deadline_of(id)
  @record_running(now, batch)
  not (can_wait and @recording_lags(time))
}

// Records a batch of running time, if cancelling this job calls for it. Returns false if the CANCEL
// has to wait for a later change.
pub fn State.prepare_to_cancel(
  edit self,
  id: JobId,
  arrived: Moment,
  now: Moment,
  batch: Size,
) -> Bool {
  claim @keeps_books(old self) and @keeps_history(old self)
  claim @stays_valid(old self) and @only_charges(old self)
  claim @keeps_leases(old self, now) and @finishes_none(old self)
  claim if result {
    identical(@customers, old @customers) and identical(@users, old @users)
  }

  job = @jobs.get(id) else return true
  time = min(arrived, now)
  must_record = match job.stage {
    :ready => @must_record_before_leaving(job.owner, time)
    :running(_) => @must_record_before_ending(job.owner, time)
    :delayed(_) | :done(_) | :dropped(_) | :cancelled(_) => false
  }

  if must_record { @record_running(now, batch) }
  not must_record
}

// Records a batch of running time, so that a new weight or limit won't apply to it. Returns false
// if that setting has to wait for a later change.
pub fn State.prepare_for_setting(edit self, arrived: Moment, now: Moment, batch: Size) -> Bool {
  claim @keeps_books(old self) and @keeps_history(old self)
  claim @stays_valid(old self) and @only_charges(old self)
  claim @keeps_leases(old self, now) and @finishes_none(old self)
  claim if result {
    identical(@customers, old @customers) and identical(@users, old @users)
  }

  if not @recording_lags(min(arrived, now)) { return true }
  @record_running(now, batch)
  false
}

// Records the time so far of one batch of running attempts, starting with those that lag most. It
// renews no lease.
fn State.record_running(edit self, now: Moment, batch: Size) {
  claim @keeps_books(old self) and @keeps_history(old self)
  claim @stays_valid(old self) and @only_charges(old self)
  claim @keeps_leases(old self, now) and @finishes_none(old self)

  for id in @attempts.all_by(it => it.running).before(now).limit(batch).keys() {
    @record_or_expire(id, now)
  }
}

fn State.record_or_expire(edit self, id: AttemptId, now: Moment) {
  claim @keeps_books(old self) and @keeps_history(old self)
  claim @stays_valid(old self) and @only_charges(old self)
  claim @keeps_leases(old self, now) and @finishes_none(old self)

  deadline = @deadline_of(id)
  if now > deadline { @expire(id, deadline) } else { _ = @record(id, @stored_attempt(id), now) }
}
