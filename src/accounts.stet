// What one customer or one user has been charged.
import server/store
import ./attempts { Ms }

pub data Totals {
  ready: Size = 0,    // The number of jobs that are ready.
  running: Size = 0,  // The number of jobs that workers hold.
  used: Ms = 0,       // The time recorded for attempts.
  reserved: Ms = 0,   // What running attempts have been charged beyond that, by estimate.
}

// How one event in a job's life changes its owner's totals.
pub data Change {
  ready: Int = 0,
  running: Int = 0,
  used: Ms = 0,
  reserved: Int = 0,
  duration: Ms? = none,  // How long the attempt took in all, if one has just ended.
}

pub type Account {
  pub readonly totals: Totals = Totals {},
  pub readonly estimate: Ms? = none,  // How long its attempts tend to take, once one has ended.
}

pub Account is store.Row

pub fn Account.new() -> Account { Account {} }

pub fn Account.apply(edit self, change: Change) {
  @totals = Totals {
    ready: @totals.ready + change.ready,
    running: @totals.running + change.running,
    used: @totals.used + change.used,
    reserved: @totals.reserved + change.reserved,
  }

  if change.duration is some(duration) { @estimate = corrected(@estimate, duration) }
}

// Moves an estimate a quarter of the way to the true duration. The step is rounded up, so that the
// estimate reaches a duration that keeps recurring.
fn corrected(estimate: Ms?, duration: Ms) -> Ms {
  guess = estimate else return duration
  step = (duration - guess).abs().ceil_div(4)
  if duration > guess { guess + step } else { guess - step }
}
