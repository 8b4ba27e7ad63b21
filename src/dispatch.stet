// Keeps workers waiting until there's a job, and wakes them when there is.
import error
import server/listener
import server/marks
import server/rules
import server/saved_state
import server/waiters
import ./commands
import ./policy { Policy }
import ./state { database, State }

const any_job = "job"  // Any worker can run any job, so they all wait under one key.

pub shared port Workers = WaitingWorkers { answer, wake }

pub type WaitingWorkers { line: waiters.Waiters }

pub fn WaitingWorkers.new() -> WaitingWorkers { WaitingWorkers { line: waiters.Waiters.new() } }

fn WaitingWorkers.answer(edit self, query: waiters.Query, ready: Size) -> waiters.Reply {
  @line.answer(query, _ => ready)
}

fn WaitingWorkers.wake(edit self, ready: Size) {
  claim any waiters.Waiters.wake(_, key, count) returned _ { key == any_job and count == ready }

  @line.wake(any_job, ready)
}

// This is a cleanup because a change can be saved even though its task is stopped partway.
unique type WakeUp {} cleanup wake_workers()

fn wake_workers() { Workers.wake(database.state().startable_jobs()) }

// Runs `apply` on a draft of the State, and waits until its edits are on disk. Every change goes
// through here, so that none can make a job eligible without waking a worker. An essential
// change may use the room that the store holds in reserve.
pub fn change<T: Copy + Owned, E: Copy + Owned>(
  is_essential: Bool,
  apply: pure fn(edit State, Moment) -> T fails E allowing marks.Rows,
) -> T {
  // Once it's saved, the waiting workers are told how many jobs can start by then.
  claim after saved_state.Database.change(_, _, _) returned _ {
    any saved_state.Database<State>.state(_) returned saved {
      any Workers.wake(ready) returned _ { ready == saved.startable_jobs() }
    }
  }

  _wake_up = WakeUp {}
  database.change(rules.no_caller(), (state, tx) => {
    if is_essential { tx.allow_when_full() }
    apply(edit state, tx.now)
  })
}

type Handover = delivered(reply: Text) | not_saved(error.Error)

// Returns the reply that delivers a job, or none if no job came in time.
pub fn wait_for_job(
  edit connection: listener.Connection,
  timeout: Duration,
  policy: Policy,
) -> Text? {
  // Whether a worker has to wait is decided by the latest count of jobs that can start.
  claim before Workers.answer(_, ready) {
    last saved_state.Database<State>.state(_) returned saved and ready == saved.startable_jobs()
  }

  handover = try waiters.wait_in_queue(
    edit connection,
    [any_job],
    timeout,
    waiters.WaitOptions {},
    query => Workers.answer(query, database.state().startable_jobs()),
    _ => hand_over(policy),
  )

  match handover {
    :delivered(reply) => reply
    :not_saved(failure) => fail failure
  }
}

// Returns none if another worker was quicker. A failure is a value, since the wait can't pass it
// on.
fn hand_over(policy: Policy) -> Handover? {
  reply = change(
    is_essential: true,
    (state, now) => commands.take_job(edit state, now, policy),
  ) catch e {
    return :not_saved(e)
  }

  :delivered(try reply)
}
