// Makes the changes that fall due with time.
import error
import tasks
import server/store
import ./batches
import ./dispatch
import ./jobs
import ./policy { History }
import ./state { database }

// Nothing falls due sooner than this after it's scheduled. So a timer that looks this often is
// never late, and no command has to wake it.
const longest_sleep = min(jobs.min_retry_delay, policy.min_lease)

const history_check_interval = 10s

pub fn run(history: History) {
  _ = tasks.all(() => repeat(catch_up), () => repeat(() => forget_finished(history)))
}

// Calls `tick` until the server stops. It returns how long to sleep before the next call.
fn repeat(tick: concurrent fn() -> Duration fails error.Error) {
  loop {
    pause = tasks.isolated(() => tick()) catch e {
      if tasks.is_canceled() { return }
      Log.line("the timer will try again: {e}")
      longest_sleep
    }

    if tasks.sleep(pause) is not :woke { return }
  }
}

fn catch_up() -> Duration {
  due = store.read_state(database.state(), state => state.next_due()) else return longest_sleep
  time_left = due - Clock.now()
  if time_left > 0s { return min(time_left, longest_sleep) }

  batch = batches.size()
  dispatch.change(is_essential: true, (state, now) => state.catch_up(now, batch))
  0s
}

fn forget_finished(history: History) -> Duration {
  cutoff = Clock.now() - history
  if store.read_state(database.state(), state => state.finished_by(cutoff, batch: 1).is_empty()) {
    return history_check_interval
  }

  batch = batches.size()
  dispatch.change(is_essential: true, (state, _) => state.forget_finished(cutoff, batch))
  0s
}
