// Who holds each job, in words for claims. None of this runs.
part of state

spec fn State.is_running(self, id: AttemptId) -> Bool {
  @attempts.row(id) is some(attempt) and attempt.outcome is none
}

pub spec fn State.is_held_until(self, id: AttemptId, deadline: Moment) -> Bool {
  @is_running(id) and @jobs.row(id.0)?.stage is some(:running(end)) and end == deadline
}

pub spec fn State.is_held_at(self, id: AttemptId, time: Moment) -> Bool {
  @is_running(id) and @jobs.row(id.0)?.stage is some(:running(deadline)) and time < deadline
}

// Whether the jobs, their attempts and their payloads agree.
pub spec fn State.holders_are_right(self) -> Bool {
  attempts_have_jobs = every id: AttemptId {
    if @attempts.row(id) is some(attempt) and attempt.outcome is none {
      @jobs.row(id.0) is some(job)
        and job.stage is :running(_)
        and job.attempts == id.1
        and job.owner == attempt.owner
    }
  }

  // Without these, a job could be stuck for good.
  jobs_have_attempts = every id: JobId {
    if @jobs.row(id) is some(job) and job.stage is :running(_) { @is_running((id, job.attempts)) }
  }

  jobs_have_payloads = every id: JobId {
    if @jobs.row(id) is some(job) and job.finished_at() is none { @payloads.row(id) is not none }
  }

  only_workers_finish = every id: JobId {
    if @jobs.row(id) is some(job) and job.stage is :done(_) | :dropped(_) {
      @attempts.row((id, job.attempts))?.outcome is some(:done | :dropped)
    }
  }

  attempts_have_jobs and jobs_have_attempts and jobs_have_payloads and only_workers_finish
}

// Whether every lease that hadn't run out by `now` is just as it was.
pub spec fn State.keeps_leases(self, before: State, now: Moment) -> Bool {
  every id: JobId {
    if before.jobs.row(id)?.stage is some(:running(deadline)) and now < deadline {
      @jobs.row(id) == before.jobs.row(id)
    }
  }
}

pub spec fn State.is_cancelled(self, id: JobId) -> Bool {
  @jobs.row(id)?.stage is some(:cancelled(_))
}

pub spec fn State.is_finished(self, id: JobId) -> Bool {
  @jobs.row(id)?.stage is some(:done(_) | :dropped(_) | :cancelled(_))
}

// Whether the jobs that are finished are just those that were, and they're as they were.
pub spec fn State.finishes_none(self, before: State) -> Bool {
  every id: JobId {
    if @is_finished(id) or before.is_finished(id) { @jobs.row(id) == before.jobs.row(id) }
  }
}

// **One holder.** A job never has two attempts running.
pub proof fn has_one_holder(state: State, job: JobId, first: Int, second: Int) {
  require state.holders_are_right()

  claim if state.is_running((job, first)) and state.is_running((job, second)) { first == second }
}
