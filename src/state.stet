// The stored data, and the rules that every change to it has to follow.
import server/saved_state
import server/store
import ./attempts { Attempt, Ms, Outcome }
import ./jobs { AttemptId, Job, JobId, JobIndexes }
import ./labels { Owner, Payload }
import ./rejection { Rejection }

// Whatever grows with the number of jobs is on disk, so that an enormous import can't fill memory.
pub type State {
  jobs: store.Table<JobId, Job, store.OnDisk, JobIndexes> = store.Table(),

  // These are apart from the jobs, so that a change to a job doesn't write its payload again.
  payloads: store.Table<JobId, Payload, store.OnDisk> = store.Table(),
  attempts: store.Table<AttemptId, Attempt, store.OnDisk> = store.Table(),
  jobs_accepted: Size = 0,
}

pub State is store.Tables

pub const database = saved_state.Database<State>.new()

pub fn State.new() -> State { State {} }

pub State is saved_state.Stored {
  // This runs after every change, and nothing is saved if a rule is broken.
  fn rules(before: State, after: State, edit tx: saved_state.Tx) {
    only_running = after.attempts.all_old_rows(before.attempts, attempt => attempt.outcome is none)
    tx.guard_rule("an attempt that has ended never changes", only_running)
  }
}

pub fn State.job(self, id: JobId) -> Job { @jobs.get(id) else fail Rejection.missing }

pub fn State.attempt(self, id: AttemptId) -> Attempt {
  @attempts.get(id) else fail Rejection.missing
}

pub fn State.put(edit self, owner: Owner, payload: Payload) -> JobId {
  @jobs_accepted += 1
  id = JobId(@jobs_accepted)
  @jobs.insert(id, Job { owner })
  @payloads.insert(id, payload)
  id
}

pub data Delivery { id: AttemptId, owner: Owner, payload: Payload }

// Starts an attempt at the job that should run next. Returns none if no job is ready.
pub fn State.deliver(edit self, now: Moment) -> Delivery? {
  id = try @jobs.all_by(it => it.ready).limit(1).keys().first()
  var job = @jobs.get(id) else panic("an index only finds jobs that exist")
  job.stage = :running
  job.attempts += 1
  @jobs.put(id, job)
  @attempts.insert((id, job.attempts), Attempt(job.owner, now))

  payload = @payloads.get(id) else panic("a job keeps its payload until it's finished")
  Delivery { id: (id, job.attempts), owner: job.owner, payload }
}

// Returns the time recorded. A repeat changes nothing, so a worker that got no reply can ask again.
pub fn State.end_attempt(edit self, id: AttemptId, outcome: Outcome, now: Moment) -> Ms {
  var attempt = @attempt(id)
  if attempt.outcome == outcome { return attempt.recorded }

  attempt.end(outcome, now)
  @attempts.put(id, attempt)
  @jobs.put(id.0, Job { ..@job(id.0), stage: :done })
  @payloads.remove(id.0)
  attempt.recorded
}
