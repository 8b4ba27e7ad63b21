// Records running jobs' time before a change to who is in line, or to a weight or a limit. The
// floor and the shares only follow recorded time, so that change would otherwise apply to the past.
part of state

// A worker isn't kept waiting for the recording in this last part of its lease.
const lease_margin = 1s

// Records a batch of running time, if this command calls for it. Returns false if the command has
// to be tried again in a later change, with the same time of arrival.
pub fn State.prepare_for(
  edit self,
  command: Command,
  arrived: Moment,
  now: Moment,
  policy: Policy,
  batch: Size,
) -> Bool {
  claim @keeps_books(old self) and @keeps_history(old self)
  claim @stays_valid(old self) and @only_charges(old self)
  claim @keeps_leases(old self, now) and @finishes_none(old self)

  // A worker isn't kept waiting when that could cost it its lease.
  claim if command is :end(id, _) { result or (old self).is_held_at(id, now + 1s) }

  // No other command shares its change with any recording.
  claim if result and command is not :end(..) {
    identical(@customers, old @customers) and identical(@users, old @users)
  }

  time = min(arrived, now)  // The clock may have been set back since it arrived.
  if @is_recorded_near(time) { return true }
  if not (@calls_for_recording(command, now, policy) and @recording_lags(time)) { return true }

  :end(id, _) = command else {
    @record_running(now, batch)
    return false
  }

  can_wait = now + lease_margin < @deadline_of(id)
  @record_running(now, batch)
  not (can_wait and @recording_lags(time))
}

// Whether running time has to be up to date before this command is carried out.
fn State.calls_for_recording(self, command: Command, now: Moment, policy: Policy) -> Bool {
  claim if result and command is :end(id, _) { @is_held_at(id, now) }

  match command {
    :put(owner, payload) => @may_join(owner) and @has_quota_for(Job(owner, payload), policy)
    :end(id, _) => {
      attempt = @held_attempt(id, now) catch _ { return false }  // There's nothing to end.
      @may_leave_or_return(attempt.owner)
    }
    :cancel(id) => {
      job = @jobs.get(id) else return false
      match job.stage {
        :ready => @has_one_job_ready(job.owner)
        :running(_) => @may_leave_or_return(job.owner)
        :delayed(_) | :done(_) | :dropped(_) | :cancelled(_) => false
      }
    }
    :touch(_) => false
    :set_customer_weight(..) | :set_user_weight(..) => true
    :set_customer_limit(..) | :set_user_limit(..) => true
  }
}

// Whether a job that becomes ready may bring its owner into line, which would then be paid for
// what's unrecorded. One that's behind another of its user's brings nobody.
fn State.may_join(self, owner: Owner) -> Bool {
  (@users.accounts.get(user_id(owner))?.totals.ready else 0) == 0
}

// Whether the end of an attempt may bring its owner back from a limit, or leave it idle, in which
// case it would lose its share of what's unrecorded.
fn State.may_leave_or_return(self, owner: Owner) -> Bool {
  user = @users.accounts.get(user_id(owner)) else panic("an attempt's owner has an account")
  customer = @customers.accounts.get(customer_id(owner)) else panic("so does its customer")
  has_more_work = user.is_waiting() or user.totals.running > 1
  not has_more_work or user.is_held() or customer.is_held()
}

// Cancelling a ready job only takes anyone out of line if it's its user's last.
fn State.has_one_job_ready(self, owner: Owner) -> Bool {
  user = @users.accounts.get(user_id(owner)) else panic("a job's owner has an account")
  user.totals.ready == 1
}

// Whether nothing can be lagging at `time`. This is usually so, and needs no lookup in any table.
fn State.is_recorded_near(self, time: Moment) -> Bool { time - @recorded_until < least_allowed_lag }

// Whether any running attempt has too much of its time before `time` unrecorded.
fn State.recording_lags(edit self, time: Moment) -> Bool {
  if @is_recorded_near(time) { return false }
  allowance = allowed_lag(@attempts.all_by(it => it.running).count())
  if time - @recorded_until < allowance { return false }

  furthest_behind = @attempts.all_by(it => it.running).limit(1).keys().first()
  @recorded_until = furthest_behind.map(id => @stored_attempt(id).recorded_until()) else time
  time - @recorded_until >= allowance
}

// Records the time so far of one batch of running attempts, starting with those that lag most. It
// renews no lease.
fn State.record_running(edit self, now: Moment, batch: Size) {
  claim @keeps_books(old self) and @keeps_history(old self)
  claim @stays_valid(old self) and @only_charges(old self)
  claim @keeps_leases(old self, now) and @finishes_none(old self)

  for id in @attempts.all_by(it => it.running).before(now).limit(batch).keys() {
    @record_or_expire(id, now)
  }
}

fn State.record_or_expire(edit self, id: AttemptId, now: Moment) {
  claim @keeps_books(old self) and @keeps_history(old self)
  claim @stays_valid(old self) and @only_charges(old self)
  claim @keeps_leases(old self, now) and @finishes_none(old self)

  deadline = @deadline_of(id)
  if now > deadline { @expire(id, deadline) } else { _ = @record(id, @stored_attempt(id), now) }
}
