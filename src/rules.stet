// The rules that every change to the State has to follow.
part of state

pub State is saved_state.Stored {
  // This runs after every change, and nothing is saved if a rule is broken.
  fn rules(before: State, after: State, edit tx: saved_state.Tx) {
    jobs_are_kept = after.jobs.all_changes(before.jobs, (_, old_job, job) => {
      job is not none or old_job?.finished_at() is not none
    })

    tx.guard_rule("a job is kept until it's finished", jobs_are_kept)

    ends_are_final = after.attempts.all_changes(before.attempts, (id, old_attempt, attempt) => {
      if attempt is none { not after.jobs.has(id.0) } else { old_attempt?.outcome is none }
    })

    tx.guard_rule(
      "an attempt that has ended never changes, and only goes with its job",
      ends_are_final,
    )

    charges_add_up = charges_match(before, after, before.customers, after.customers, customer_id)
      and charges_match(before, after, before.users, after.users, user_id)
    tx.guard_rule("the time charged equals the time recorded for attempts", charges_add_up)

    lines_are_right = ready_counts_match(
      before, after, before.customers, after.customers, customer_id,
    ) and ready_counts_match(before, after, before.users, after.users, user_id)
    tx.guard_rule("whoever has a job ready is in line", lines_are_right)

    ready_added = after.jobs.total_change(before.jobs, job => ready_count(job))
    workers_know = ready_added == after.ready_jobs - before.ready_jobs
    tx.guard_rule("waiting workers are told of every job that's ready", workers_know)
  }
}

// Whether a roster's charges have followed the attempts.
inline fn charges_match(
  before: State,
  after: State,
  old_roster: Roster,
  roster: Roster,
  account_of: pure fn(Owner) -> AccountId,
) -> Bool {
  used_matches = after.attempts.totals_match(
    before.attempts,
    key: attempt => account_of(attempt.owner),
    amount: attempt => attempt.recorded,
    totals: roster.accounts,
    totals_before: old_roster.accounts,
    total: account => account.totals.used - account.totals.forgotten,
  )
  reserved_matches = after.attempts.totals_match(
    before.attempts,
    key: attempt => account_of(attempt.owner),
    amount: attempt => attempt.reserved(),
    totals: roster.accounts,
    totals_before: old_roster.accounts,
    total: account => account.totals.reserved,
  )
  used_matches and reserved_matches
}

// Whether a roster's counts of ready jobs, which decide who is in line, have followed the jobs.
inline fn ready_counts_match(
  before: State,
  after: State,
  old_roster: Roster,
  roster: Roster,
  account_of: pure fn(Owner) -> AccountId,
) -> Bool {
  after.jobs.totals_match(
    before.jobs,
    key: job => account_of(job.owner),
    amount: job => ready_count(job),
    totals: roster.accounts,
    totals_before: old_roster.accounts,
    total: account => account.totals.ready,
  )
}

fn ready_count(job: Job) -> Int {
  if job.stage is :ready { 1 } else { 0 }
}
