// Forgets jobs that were finished long enough ago.
part of state

// Returns one batch of the jobs that were finished by this time.
pub fn State.finished_by(self, time: Moment, batch: Size) -> List<JobId> {
  @jobs.all_by(it => it.finished).through(time).limit(batch).keys()
}

// Removes one batch of the jobs that were finished by this time, along with their attempts. Their
// time stays in their owners' totals.
pub fn State.forget_finished(edit self, time: Moment, batch: Size) {
  claim @keeps_books(old self) and @only_forgets(old self)
  claim @stays_valid(old self) and @only_charges(old self)

  var attempts_removed = 0
  for id in @finished_by(time, batch) {
    if attempts_removed >= batch { return }  // A job may have had thousands.
    attempts_removed += @forget(id)
  }
}

// Returns the number of attempts that went with the job.
fn State.forget(edit self, id: JobId) -> Size {
  claim @keeps_books(old self) and @only_forgets(old self)
  claim @stays_valid(old self) and @only_charges(old self)

  job = @stored_job(id)
  if job.finished_at() is none { panic("the index of finished jobs is wrong") }
  @jobs.remove(id)
  for number in 1..job.attempts + 1 {
    invariant @jobs.row(id) is none
    invariant @stays_valid(old self) and @only_charges(old self)
    invariant @keeps_books(old self) and @only_forgets(old self)

    attempt = @stored_attempt((id, number))
    if attempt.outcome is none { panic("a finished job has no running attempt") }
    @attempts.remove((id, number))
    @book(attempt.owner, Change { forgotten: attempt.recorded })
  }

  job.attempts
}
