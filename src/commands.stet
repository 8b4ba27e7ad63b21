// Carries out each request on the State, and words its reply. Nothing here waits for a client or
// reads the clock.
import ./jobs { JobId }
import ./policy { Policy }
import ./protocol { Command, Query }
import ./rejection { Rejection }
import ./report
import ./roster
import ./state { Delivery, State }

// Returns none if there was earlier work to save first. The command then has to be run again, with
// the same time of arrival.
pub fn run(
  edit state: State,
  command: Command,
  arrived: Moment,
  now: Moment,
  policy: Policy,
  batch: Size,
) -> Text? {
  claim if succeeds {
    state.keeps_books(old state) and state.keeps_history(old state)
  }

  claim if succeeds {
    state.stays_valid(old state) and state.places_follow(old state)
  }

  // A CANCEL only gets its reply once the job is cancelled, and it finishes no other.
  claim if succeeds and command is :cancel(id) {
    (result is none or state.is_cancelled(id)) and every other: JobId {
      other == id or state.is_finished(other) == (old state).is_finished(other)
    }
  }

  // No other request cancels a job.
  claim if succeeds and command is not :cancel(_) | :end(_, :cancelled) {
    every id: JobId { state.is_cancelled(id) == (old state).is_cancelled(id) }
  }

  match command {
    :put(owner, payload) => "OK {try state.put(owner, payload, arrived, now, policy, batch)}"
    :end(id, outcome) => {
      if not state.prepare_to_end(id, arrived, now, batch) { return none }
      "OK {state.end_attempt(id, outcome, now)}"
    }
    :touch(id) => "OK {state.touch(id, now, policy.lease)}"
    :cancel(id) => {
      if not state.prepare_to_cancel(id, arrived, now, batch) { return none }
      state.cancel(id, now)
      "OK"
    }
    :set_customer_weight(customer, weight) => {
      if not state.prepare_for_setting(arrived, now, batch) { return none }
      state.set_customer_weight(customer, weight)
      "OK"
    }
    :set_user_weight(owner, weight) => {
      if not state.prepare_for_setting(arrived, now, batch) { return none }
      state.set_user_weight(owner, weight, policy)
      "OK"
    }
    :set_customer_limit(customer, limit) => {
      if not state.prepare_for_setting(arrived, now, batch) { return none }
      state.set_customer_limit(customer, limit, policy)
      "OK"
    }
    :set_user_limit(owner, limit) => {
      if not state.prepare_for_setting(arrived, now, batch) { return none }
      state.set_user_limit(owner, limit, policy)
      "OK"
    }
  }
}

// Whether a command has to work even when the disk or the memory is nearly full. Workers' commands
// and CANCEL do, since they're how the queue empties. So does a known account's LIMIT, or a paused
// backlog could never drain.
pub table is_essential(command: Command, opens_account: Bool) -> Bool {
  :end(..) or :touch(_) or :cancel(_)                          | _ => true
  :set_customer_limit(..) or :set_user_limit(..)               | _ => not opens_account
  :put(..) or :set_customer_weight(..) or :set_user_weight(..) | _ => false
}

// A customer with this many users is the first to be refused more, as memory runs short.
const many_users = 1_000

pub type NewAccount = ordinary | user_of_large_customer

// Returns none unless a command names a customer or a user that has no account yet.
pub fn account_opened_by(state: State, command: Command) -> NewAccount? {
  match command {
    :put(owner, _) | :set_user_weight(owner, _) | :set_user_limit(owner, _) => {
      if state.users.accounts.has(roster.user_id(owner)) { return none }
      is_large = state.users.accounts.count_under(owner.customer) >= many_users
      if is_large { :user_of_large_customer } else { :ordinary }
    }
    :set_customer_weight(customer, _) | :set_customer_limit(customer, _) => {
      if state.has_customer(customer) { return none }
      :ordinary
    }
    :end(..) | :touch(_) | :cancel(_) => none
  }
}

// How many unfinished jobs belong to the customer that a command names, if it names one.
pub fn backlog_of_customer(state: State, command: Command) -> Size {
  customer = match command {
    :put(owner, _) | :set_user_weight(owner, _) | :set_user_limit(owner, _) => owner.customer
    :set_customer_weight(name, _) | :set_customer_limit(name, _) => name
    :end(..) | :touch(_) | :cancel(_) => return 0
  }

  state.customers.accounts.get((roster.all_customers, customer))?.totals.unfinished() else 0
}

// Returns none if no job is eligible.
pub fn take_job(edit state: State, now: Moment, policy: Policy) -> Text? {
  Delivery { id, owner, payload } = try state.deliver(now, policy.lease)
  "RUN {id.0} {id.1} {owner.customer} {owner.user} {policy.lease.ms()} {payload}"
}

pub fn answer(state: State, query: Query, policy: Policy) -> Text {
  match query {
    :job(id) => {
      job = state.job(id)
      "OK {job.owner.customer} {job.owner.user} {job.stage.name()} {job.attempts}"
    }
    :customers(after) =>
      report.page(state.customers, roster.all_customers, after, policy.max_running)
    :users(customer, after) => {
      if not state.has_customer(customer) { fail Rejection.missing }
      report.page(state.users, customer, after, default_limit: none)
    }
    :attempt(id) => {
      attempt = state.attempt(id)
      "OK {attempt.outcome?.name else "running"} {attempt.estimate} {attempt.recorded}"
    }
  }
}
