// A job, apart from its payload.
import ./labels { Owner }

// Jobs are numbered from 1, in the order that they were accepted.
pub type JobId = distinct Int

pub data Job { owner: Owner }
