// Carries out each request on the State, and words its reply. Nothing here waits for a client or
// reads the clock.
import ./jobs { JobId }
import ./policy { Policy }
import ./protocol { Command, Query }
import ./rejection { Rejection }
import ./report
import ./roster
import ./state { Delivery, State }

// Returns none if there was earlier work to save first. The command then has to be run again, with
// the same time of arrival.
pub fn run(
  edit state: State,
  command: Command,
  arrived: Moment,
  now: Moment,
  policy: Policy,
  batch: Size,
) -> Text? {
  claim if succeeds {
    state.keeps_books(old state) and state.keeps_history(old state)
  }

  claim if succeeds {
    state.stays_valid(old state) and state.places_follow(old state)
  }

  // A CANCEL only gets its reply once the job is cancelled, and it finishes no other.
  claim if succeeds and command is :cancel(id) {
    (result is none or state.is_cancelled(id)) and every other: JobId {
      other == id or state.is_finished(other) == (old state).is_finished(other)
    }
  }

  // No other request cancels a job.
  claim if succeeds and command is not :cancel(_) | :end(_, :cancelled) {
    every id: JobId { state.is_cancelled(id) == (old state).is_cancelled(id) }
  }

  match command {
    :put(owner, payload) => "OK {try state.put(owner, payload, arrived, now, policy, batch)}"
    :end(id, outcome) => {
      if not state.prepare_to_end(id, arrived, now, batch) { return none }
      "OK {state.end_attempt(id, outcome, now)}"
    }
    :touch(id) => "OK {state.touch(id, now, policy.lease)}"
    :cancel(id) => {
      if not state.prepare_to_cancel(id, arrived, now, batch) { return none }
      state.cancel(id, now)
      "OK"
    }
    :set_customer_weight(customer, weight) => {
      if not state.prepare_for_setting(arrived, now, batch) { return none }
      state.set_customer_weight(customer, weight)
      "OK"
    }
    :set_user_weight(owner, weight) => {
      if not state.prepare_for_setting(arrived, now, batch) { return none }
      state.set_user_weight(owner, weight, policy)
      "OK"
    }
    :set_customer_limit(customer, limit) => {
      if not state.prepare_for_setting(arrived, now, batch) { return none }
      state.set_customer_limit(customer, limit, policy)
      "OK"
    }
    :set_user_limit(owner, limit) => {
      if not state.prepare_for_setting(arrived, now, batch) { return none }
      state.set_user_limit(owner, limit, policy)
      "OK"
    }
  }
}

// Returns none if no job is eligible.
pub fn take_job(edit state: State, now: Moment, policy: Policy) -> Text? {
  Delivery { id, owner, payload } = try state.deliver(now, policy.lease)
  "RUN {id.0} {id.1} {owner.customer} {owner.user} {policy.lease.ms()} {payload}"
}

pub fn answer(state: State, query: Query, policy: Policy) -> Text {
  match query {
    :job(id) => {
      job = state.job(id)
      "OK {job.owner.customer} {job.owner.user} {job.stage.name()} {job.attempts}"
    }
    :customers(after) =>
      report.page(state.customers, roster.all_customers, after, policy.max_running)
    :users(customer, after) => {
      if not state.has_customer(customer) { fail Rejection.missing }
      report.page(state.users, customer, after, default_limit: none)
    }
    :attempt(id) => {
      attempt = state.attempt(id)
      "OK {attempt.outcome?.name else "running"} {attempt.estimate} {attempt.recorded}"
    }
  }
}
