// Carries out each request on the State, and words its reply. Nothing here waits for a client or
// reads the clock.
import ./jobs { JobId }
import ./policy { Policy }
import ./protocol { Command, Query }
import ./rejection { Rejection }
import ./report
import ./roster
import ./state { Delivery, State }

// Returns none if it recorded running time instead. The command then has to be run again, with
// the same time of arrival.
pub fn run(
  edit state: State,
  command: Command,
  arrived: Moment,
  now: Moment,
  policy: Policy,
  batch: Size,
) -> Text? {
  claim if succeeds {
    state.keeps_books(old state) and state.keeps_history(old state)
  }

  claim if succeeds {
    state.stays_valid(old state) and state.places_follow(old state)
  }

  // A CANCEL only gets its reply once the job is cancelled, and it finishes no other.
  claim if succeeds and command is :cancel(id) {
    (result is none or state.is_cancelled(id)) and every other: JobId {
      other == id or state.is_finished(other) == (old state).is_finished(other)
    }
  }

  // No other request cancels a job.
  claim if succeeds and command is not :cancel(_) | :end(_, :cancelled) {
    every id: JobId { state.is_cancelled(id) == (old state).is_cancelled(id) }
  }

  if not state.prepare_for(command, arrived, now, policy, batch) { return none }
  match command {
    :put(owner, payload) => return "OK {state.put(owner, payload, policy)}"
    :end(id, outcome) => return "OK {state.end_attempt(id, outcome, now)}"
    :touch(id) => return "OK {state.touch(id, now, policy.lease)}"
    :cancel(id) => state.cancel(id, now)
    :set_customer_weight(customer, weight) => state.set_customer_weight(customer, weight)
    :set_user_weight(owner, weight) => state.set_user_weight(owner, weight, policy)
    :set_customer_limit(customer, limit) => state.set_customer_limit(customer, limit, policy)
    :set_user_limit(owner, limit) => state.set_user_limit(owner, limit, policy)
  }

  "OK"
}

// Returns none if no job is eligible.
pub fn take_job(edit state: State, now: Moment, policy: Policy) -> Text? {
  Delivery { id, owner, payload } = try state.deliver(now, policy.lease)
  "RUN {id.0} {id.1} {owner.customer} {owner.user} {policy.lease.ms()} {payload}"
}

pub fn answer(state: State, query: Query, policy: Policy) -> Text {
  match query {
    :job(id) => {
      job = state.job(id)
      "OK {job.owner.customer} {job.owner.user} {job.stage.name()} {job.attempts}"
    }
    :customers(after) =>
      report.page(state.customers, roster.all_customers, after, policy.max_running)
    :users(customer, after) => {
      if not state.has_customer(customer) { fail Rejection.missing }
      report.page(state.users, customer, after, default_limit: none)
    }
    :attempt(id) => {
      attempt = state.attempt(id)
      "OK {attempt.outcome?.name else "running"} {attempt.estimate} {attempt.recorded}"
    }
  }
}
