// A job, apart from its payload and its attempts.
import server/store
import ./attempts { Attempt, Outcome }
import ./labels { Name, Owner, Payload }

// Jobs are numbered from 1, in the order that they were accepted.
pub type JobId = distinct Int

// A job and one of its attempts, which are numbered from 1. A worker names both, so that it can't
// end an attempt that has since been given to another worker.
pub type AttemptId = (JobId, Int)

pub type Stage =
  | ready
  | running(deadline: Moment)
  | delayed(until: Moment)
  | done(at: Moment)
  | dropped(at: Moment)
  | cancelled(at: Moment)

pub table Stage.name(self) -> Str {
  :ready        => "ready"
  :running(_)   => "running"
  :delayed(_)   => "delayed"
  :done(_)      => "done"
  :dropped(_)   => "dropped"
  :cancelled(_) => "cancelled"
}

pub data Job {
  owner: Owner,
  size: Size,  // The bytes that it counts for in its owner's backlog, until it's finished.
  stage: Stage = :ready,
  attempts: Size = 0,
}

// Roughly what a job takes on disk besides its payload.
const overhead_bytes = 256

pub fn Job.new(owner: Owner, payload: Payload) -> Job {
  Job { owner, size: payload.size + overhead_bytes }
}

// When the job next changes without being asked to.
pub fn Job.due(self) -> Moment? {
  match @stage {
    :running(deadline) => deadline
    :delayed(until) => until
    :ready | :done(_) | :dropped(_) | :cancelled(_) => none
  }
}

pub fn Job.finished_at(self) -> Moment? {
  match @stage {
    :done(at) | :dropped(at) | :cancelled(at) => at
    :ready | :running(_) | :delayed(_) => none
  }
}

// Where the job goes when its latest attempt ends.
pub fn Job.stage_after(self, outcome: Outcome, ended: Moment) -> Stage {
  match outcome {
    :done => :done(ended)
    :dropped => :dropped(ended)
    :cancelled => :cancelled(ended)
    :failed | :expired => :delayed(ended + retry_delay(@attempts))
  }
}

pub const min_retry_delay = 1s
const max_retry_delay = 1h

// The delay doubles with each failure, so that a job that always fails can't keep a worker busy.
fn retry_delay(failures: Size) -> Duration {
  var delay = min_retry_delay
  for _ in 1..failures {
    delay *= 2
    if delay >= max_retry_delay { return max_retry_delay }
  }

  delay
}

pub data JobIndexes {
  ready: store.Index<(Name, Name, JobId)>,
  due: store.Index<Moment>,
  finished: store.Index<Moment>,
}

pub JobIndexes is store.Indexes<JobId, Job> {
  fn add_keys(edit self, id: JobId, job: Job) {
    if job.stage is :ready { @ready.add((job.owner.customer, job.owner.user, id)) }
    if job.due() is some(time) { @due.add(time) }
    if job.finished_at() is some(time) { @finished.add(time) }
  }
}

pub data AttemptIndexes { running: store.Index<Moment> }

pub AttemptIndexes is store.Indexes<AttemptId, Attempt> {
  fn add_keys(edit self, _id: AttemptId, attempt: Attempt) {
    if attempt.outcome is none { @running.add(attempt.recorded_until()) }
  }
}
