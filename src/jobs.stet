// A job, apart from its payload and its attempts.
import server/store
import ./labels { Name, Owner }

// Jobs are numbered from 1, in the order that they were accepted.
pub type JobId = distinct Int

// A job and one of its attempts, which are numbered from 1. A worker names both, so that it can't
// end an attempt that has since been given to another worker.
pub type AttemptId = (JobId, Int)

pub type Stage = ready | running | done

pub data Job { owner: Owner, stage: Stage = :ready, attempts: Size = 0 }

pub data JobIndexes { ready: store.Index<(Name, Name, JobId)> }

pub JobIndexes is store.Indexes<JobId, Job> {
  fn add_keys(edit self, id: JobId, job: Job) {
    if job.stage is :ready { @ready.add((job.owner.customer, job.owner.user, id)) }
  }
}
