// These tests break each rule on purpose, which the commands never do.
import ./batches

const ann = Owner { customer: "acme", user: "ann" }

// Returns whether the rules allow this edit, when job 1 is done and job 2 is running.
fn is_allowed(make_edit: fn(edit State) fails Rejection) -> Bool {
  now = Moment.epoch()
  var before = State.new()
  for _ in 0..2 {
    _ = before.put(ann, "x", Policy {})
    _ = before.deliver(now, 30s)
  }

  _ = before.end_attempt((JobId(1), 1), :done, now + 1s)

  var after = copy before, tx = saved_state.fake_tx("", now)
  make_edit(edit after)
  saved_state.run_rules(before, after, edit tx)
  tx.broken_rule is none
}

test "nobody is charged without an attempt to show for it" {
  change = each(Change { used: 1 }, Change { reserved: 1 })
  expect not is_allowed(state => state.customers.book(customer_id(ann), change))
  expect not is_allowed(state => state.users.book(user_id(ann), change))
}

test "no time is recorded without being charged" {
  id = (JobId(2), 1)
  later = Moment.epoch() + 5s
  expect is_allowed(state => { _ = state.end_attempt(id, :done, later) })
  expect not is_allowed(state => {
    _ = state.attempts.update(id, row => row.record_until(later))
  })
}

test "an attempt that has ended can't be started again, even at the same charge" {
  var again = Attempt(ann, Moment.epoch(), 0)
  again.record_until(Moment.epoch() + 1s)
  expect not is_allowed(state => state.attempts.put((JobId(1), 1), again))
}

test "a job can't be ready without being in its owner's count" {
  expect is_allowed(state => { _ = state.put(ann, "x", Policy {}) })
  expect not is_allowed(state => state.jobs.put(JobId(3), Job(ann, "x")))
}

test "the queue's count of ready jobs can't drift from the jobs" {
  expect not is_allowed(state => { state.ready_jobs += 1 })
}

test "only a finished job can be removed, and its attempts can't go without it" {
  expect is_allowed(state => state.forget_finished(Moment.epoch() + 1h, batches.full_size))
  expect not is_allowed(state => state.jobs.remove(JobId(2)))
  expect not is_allowed(state => {
    state.attempts.remove((JobId(1), 1))
    state.book(ann, Change { forgotten: 1_000 })
  })
}

test "a finished job can't be made ready again, even if its owner counts it" {
  expect not is_allowed(state => {
    state.jobs.put(JobId(1), Job(ann, "x"))
    state.book(ann, Change { ready: 1 })
  })
}

test "a cancelled job's payload is removed at once" {
  now = Moment.epoch()
  var state = State.new()
  _ = state.put(ann, "x", Policy {})
  if each(true, false) { _ = state.deliver(now, 30s) }
  state.cancel(JobId(1), now)
  expect not state.payloads.has(JobId(1))
}
