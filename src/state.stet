// The stored data, and the rules that every change to it has to follow.
import server/saved_state
import server/store
import ./jobs { Job, JobId }
import ./labels { Owner, Payload }

// Whatever grows with the number of jobs is on disk, so that an enormous import can't fill memory.
pub type State {
  jobs: store.Table<JobId, Job, store.OnDisk> = store.Table(),

  // These are apart from the jobs, so that a change to a job doesn't write its payload again.
  payloads: store.Table<JobId, Payload, store.OnDisk> = store.Table(),
  jobs_accepted: Size = 0,
}

pub State is store.Tables

pub const database = saved_state.Database<State>.new()

pub State is saved_state.Stored {
  fn rules(_before: State, _after: State, edit _tx: saved_state.Tx) {}
}

pub fn State.put(edit self, owner: Owner, payload: Payload) -> JobId {
  @jobs_accepted += 1
  id = JobId(@jobs_accepted)
  @jobs.insert(id, Job { owner })
  @payloads.insert(id, payload)
  id
}
