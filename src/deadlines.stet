// Ends the leases and the delays that have run out.
part of state

// A lease that's found to have run out this long ago is ended without recording the others first.
const max_timer_delay = 1s

// Returns when `catch_up` will next have something to do.
pub fn State.next_due(self) -> Moment? {
  id = try @jobs.all_by(it => it.due).limit(1).keys().first()
  @stored_job(id).due()
}

// Ends the attempts whose leases have run out, and makes the jobs whose delays are over ready. It
// handles one batch, so that other changes don't wait for long.
pub fn State.catch_up(edit self, now: Moment, batch: Size) {
  claim @keeps_books(old self)
  claim @stays_valid(old self) and @only_charges(old self)
  claim @keeps_leases(old self, now) and @finishes_none(old self)

  for id in @jobs.all_by(it => it.due).through(now).limit(batch).keys() {
    job = @stored_job(id)
    if job.due() is some(due) and due > now { panic("the index of due jobs is wrong") }
    match job.stage {
      :running(deadline) => {
        // After an outage, this would record every attempt once for each second that was missed.
        is_on_time = now - deadline < max_timer_delay
        if is_on_time and @may_leave_or_return(job.owner) and @recording_lags(deadline) {
          return @record_running(deadline, batch)
        }

        @expire((id, job.attempts), deadline)
      }
      :delayed(until) => {
        if @may_join(job.owner) and @recording_lags(until) { return @record_running(now, batch) }
        @end_delay(id, job)
      }
      :ready | :done(_) | :dropped(_) | :cancelled(_) => panic("such a job is never due")
    }
  }
}

fn State.end_delay(edit self, id: JobId, job: Job) {
  proved require @jobs.row(id) == job and job.stage is :delayed(_)
  claim @keeps_books(old self)
  claim @stays_valid(old self) and @only_charges(old self)
  claim @jobs.differs_only_at(old @jobs, id) and @finishes_none(old self)

  @jobs.put(id, Job { ..job, stage: :ready })
  @book(job.owner, Change { delayed: -1, ready: 1 })
}

// The attempt is timed to its deadline and not to now, so an outage costs one lease at most.
fn State.expire(edit self, id: AttemptId, deadline: Moment) {
  proved require @jobs.row(id.0)?.stage is some(:running(_))
  claim @keeps_books(old self) and @keeps_history(old self)
  claim @stays_valid(old self) and @only_charges(old self)
  claim @jobs.differs_only_at(old @jobs, id.0) and @finishes_none(old self)

  _ = @settle(id, @stored_attempt(id), :expired, deadline)
}
