// The rules that every change to the State has to follow.
part of state

pub State is saved_state.Stored {
  // This runs after every change, and nothing is saved if a rule is broken.
  fn rules(before: State, after: State, edit tx: saved_state.Tx) {
    none_is_lost = after.jobs.all_changes(before.jobs, (_, old_job, job) => {
      (job is none) == (old_job?.finished_at() is not none)
    })

    keeps_jobs =
      tx.keeps_rule("a job is kept until it's finished, and then never changes", none_is_lost)
    proved require keeps_jobs

    ends_are_final = after.attempts.all_changes(before.attempts, (id, old_attempt, attempt) => {
      if attempt is none { not after.jobs.has(id.0) } else { old_attempt?.outcome is none }
    })

    keeps_ends = tx.keeps_rule(
      "an attempt that has ended never changes, and only goes with its job",
      ends_are_final,
    )
    proved require keeps_ends

    charges_add_up = charges_match(before, after, before.customers, after.customers, customer_id)
      and charges_match(before, after, before.users, after.users, user_id)
    tx.guard_rule("the time charged equals the time recorded for attempts", charges_add_up)

    ready_counts_add_up = ready_counts_match(
      before, after, before.customers, after.customers, customer_id,
    ) and ready_counts_match(before, after, before.users, after.users, user_id)
    tx.guard_rule("each account's count of ready jobs matches its jobs", ready_counts_add_up)

    // This proves the last two rules, in words that a claim can use about tables on disk.
    if not tx.skips_proof {
      proved require after.keeps_books(before)
    }

    // These are only proved. Nothing checks them as the server runs.
    if not tx.skips_proof {
      proved require after.stays_valid(before)
      proved require after.places_follow(before)
    }

    ready_added = after.jobs.total_change(before.jobs, job => ready_count(job))
    total_matches = ready_added == after.ready_jobs - before.ready_jobs
    keeps_count = tx.keeps_rule("the queue's count of ready jobs matches its jobs", total_matches)
    proved require keeps_count
  }
}

// Whether a roster's charges have followed the attempts.
inline fn charges_match(
  before: State,
  after: State,
  old_roster: Roster,
  roster: Roster,
  account_of: pure fn(Owner) -> AccountId,
) -> Bool {
  used_matches = after.attempts.totals_match(
    before.attempts,
    key: attempt => account_of(attempt.owner),
    amount: attempt => attempt.recorded,
    totals: roster.accounts,
    totals_before: old_roster.accounts,
    total: account => account.totals.used - account.totals.forgotten,
  )
  reserved_matches = after.attempts.totals_match(
    before.attempts,
    key: attempt => account_of(attempt.owner),
    amount: attempt => attempt.reserved(),
    totals: roster.accounts,
    totals_before: old_roster.accounts,
    total: account => account.totals.reserved,
  )
  used_matches and reserved_matches
}

// Whether a roster's counts of ready jobs have followed the jobs.
inline fn ready_counts_match(
  before: State,
  after: State,
  old_roster: Roster,
  roster: Roster,
  account_of: pure fn(Owner) -> AccountId,
) -> Bool {
  after.jobs.totals_match(
    before.jobs,
    key: job => account_of(job.owner),
    amount: job => ready_count(job),
    totals: roster.accounts,
    totals_before: old_roster.accounts,
    total: account => account.totals.ready,
  )
}

fn ready_count(job: Job) -> Int {
  if job.stage is :ready { 1 } else { 0 }
}

// Whether every account's totals have moved exactly as its attempts and jobs have. Each step in a
// job's life claims this, which splits the proof for a whole change into small ones.
pub spec fn State.keeps_books(self, before: State) -> Bool {
  @books_follow(before, :customers) and @books_follow(before, :users)
}

spec type Level = customers | users

spec fn State.books_follow(self, before: State, level: Level) -> Bool {
  every id: AccountId {
    (now, was) = (@totals_of(level, id), before.totals_of(level, id))
    used =
      @attempts.sum_change(before.attempts, row => part_for(level, id, row.owner, row.recorded))
    reserved =
      @attempts.sum_change(before.attempts, row => part_for(level, id, row.owner, row.reserved()))
    ready = @jobs.sum_change(before.jobs, row => part_for(level, id, row.owner, ready_count(row)))
    running = @attempts.sum_change(
      before.attempts,
      row => part_for(level, id, row.owner, running_count(row)),
    )

    used == (now.used - now.forgotten) - (was.used - was.forgotten)
      and reserved == now.reserved - was.reserved
      and ready == now.ready - was.ready
      and running == now.running - was.running
  }
}

spec fn running_count(attempt: Attempt) -> Int {
  if attempt.outcome is none { 1 } else { 0 }
}

spec fn State.totals_of(self, level: Level, id: AccountId) -> Totals {
  if level is :customers { @customers.totals_of(id) } else { @users.totals_of(id) }
}

// How much of an amount that belongs to `owner` counts toward the account `id`.
spec fn part_for(level: Level, id: AccountId, owner: Owner, amount: Int) -> Int {
  account = if level is :customers { customer_id(owner) } else { user_id(owner) }
  if account == id { amount } else { 0 }
}

// What's true of a new State, and is still true after every change.
pub spec fn State.is_valid(self) -> Bool {
  @holders_are_right() and @customers.is_valid() and @users.is_valid() and @offers_add_up()
}

spec fn State.offers_add_up(self) -> Bool {
  roster.offers_add_up(@customers, @users, @ready_jobs - @customers.held_back)
}

proof fn offers_follow(before: State, after: State, owner: Owner) {
  spec customer = Edit { before: before.customers, after: after.customers, id: customer_id(owner) }
  spec user = Edit { before: before.users, after: after.users, id: user_id(owner) }
  spec old_count = before.ready_jobs - before.customers.held_back
  spec count = after.ready_jobs - after.customers.held_back
  spec is_in_step = customer.follows(user) and count == old_count + customer.gain()
  claim if is_in_step and before.offers_add_up() { after.offers_add_up() }

  if is_in_step { roster.offers_still_add_up(customer, user, old_count) }
}

pub proof fn new_state_is_valid() { claim State.new().is_valid() }

pub spec fn State.stays_valid(self, before: State) -> Bool {
  if before.is_valid() { @is_valid() }
}

pub spec fn State.places_follow(self, before: State) -> Bool {
  @customers.places_follow(before.customers) and @users.places_follow(before.users)
}

pub spec fn State.only_charges(self, before: State) -> Bool {
  @customers.only_charges(before.customers) and @users.only_charges(before.users)
}

// Whether no job or attempt has been removed, none that was over has changed, and the count
// of ready jobs has followed the jobs. If each step of a change does this, so does the change.
pub spec fn State.keeps_history(self, before: State) -> Bool {
  jobs_stay = every id: JobId {
    if before.jobs.row(id) is some(was) {
      @jobs.row(id) is some(job) and (was.finished_at() is none or job == was)
    }
  }

  attempts_stay = every id: AttemptId {
    if before.attempts.row(id) is some(was) {
      @attempts.row(id) is some(attempt) and (was.outcome is none or attempt == was)
    }
  }

  ready_added = @jobs.sum_change(before.jobs, job => ready_count(job))

  jobs_stay and attempts_stay and ready_added == @ready_jobs - before.ready_jobs
}

// Whether all that has happened to the jobs and attempts is that finished jobs have been removed,
// and attempts of theirs.
pub spec fn State.only_forgets(self, before: State) -> Bool {
  jobs_stay = every id: JobId {
    @jobs.row(id) == before.jobs.row(id)
      or (@jobs.row(id) is none and before.jobs.row(id)?.finished_at() is not none)
  }

  attempts_stay = every id: AttemptId {
    @attempts.row(id) == before.attempts.row(id)
      or (@attempts.row(id) is none and @jobs.row(id.0) is none)
  }

  none_was_ready = @jobs.sum_change(before.jobs, job => ready_count(job)) == 0

  jobs_stay and attempts_stay and none_was_ready and @ready_jobs == before.ready_jobs
}
