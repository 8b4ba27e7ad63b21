// One delivery of a job to a worker, and the time recorded for it.
import server/store
import ./labels { Owner }

// Worker time, in milliseconds.
pub type Ms = Size

pub const least_allowed_lag = 1s

// How far a running attempt's recorded time may lag when an account joins the line, goes idle or
// gets a weight or a limit. Each has to be recorded once in this time, so it grows with their
// number, or the first would be due again before the last was done.
pub fn allowed_lag(running: Size) -> Duration {
  claim result >= 1s and if running <= 10_000 { result == 1s }

  // However many are running, keeping up takes no more than 10,000 records a second. A billion
  // won't fit on the disk.
  claim running > 1_000_000_000 or 100 * running <= result.micros()

  least_allowed_lag + 500us * max(running - 10_000, 0)
}

pub type Outcome =
  | done
  | failed     // The worker wants the job tried again.
  | dropped    // The worker has given the job up.
  | expired    // The lease ran out.
  | cancelled  // The job was called off.

pub type Attempt {
  pub readonly owner: Owner,
  pub readonly started: Moment,
  pub readonly estimate: Ms,
  pub readonly recorded: Ms = 0,
  pub readonly outcome: Outcome? = none,  // This is none while the attempt is running.
}

pub Attempt is store.Row

pub fn Attempt.new(owner: Owner, started: Moment, estimate: Ms) -> Attempt {
  Attempt { owner, started, estimate }
}

// The part of the estimate that hasn't been used yet. The owner is charged this as well as the
// recorded time, until the attempt ends.
pub fn Attempt.reserved(self) -> Ms {
  if @outcome is none { max(@estimate - @recorded, 0) } else { 0 }
}

pub fn Attempt.recorded_until(self) -> Moment { @started + Duration.from_ms(@recorded) }

// Records that the attempt has run until `now`. Recorded time never shrinks, even if the clock is
// set back. It's at least 1 ms, or a customer whose jobs took no time could keep its turn forever.
pub fn Attempt.record_until(edit self, now: Moment) {
  require @outcome is none
  claim @recorded >= old @recorded and @recorded >= 1

  @recorded = max(max(@recorded, 1), (now - @started).ms())
}

pub fn Attempt.end(edit self, outcome: Outcome, now: Moment) {
  require @outcome is none

  // Whatever the outcome, all that's left of the charge is the time that the attempt took.
  claim @outcome == outcome and @reserved() == 0
  claim if (now - @started).ms() >= max(old @recorded, 1) { @recorded == (now - @started).ms() }

  @record_until(now)
  @outcome = outcome
}
