// Makes the changes that fall due with time.
import tasks
import server/store
import ./dispatch
import ./jobs
import ./policy
import ./state { database }

// Nothing falls due sooner than this after it's scheduled. So a timer that looks this often is
// never late, and no command has to wake it.
const longest_sleep = min(jobs.min_retry_delay, policy.min_lease)

pub fn run() {
  loop {
    pause = tasks.isolated(tick) catch e {
      if tasks.is_canceled() { return }
      Log.line("the timer will try again: {e}")
      longest_sleep
    }

    if tasks.sleep(pause) is not :woke { return }
  }
}

// Returns how long to sleep before the next tick.
fn tick() -> Duration {
  due = store.read_state(database.state(), state => state.next_due()) else return longest_sleep
  time_left = due - Clock.now()
  if time_left > 0s { return min(time_left, longest_sleep) }

  dispatch.change(is_essential: true, (state, now) => state.catch_up(now))
  0s
}
