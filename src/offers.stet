// Why the customers' line, and the count that wakes workers, miss no eligible job. None of this
// runs.
part of roster

// How many jobs a group's accounts could start between them.
spec fn Roster.startable_in(self, name: Text) -> Int {
  opaque
  total(@accounts.entries(), name, :startable)
}

// Whether each customer counts on just the jobs that its users could start, and `count` is all that
// the customers could.
pub spec fn offers_add_up(customers: Roster, users: Roster, count: Int) -> Bool {
  opaque
  customers_agree = every name: Name {
    totals = customers.totals_of((all_customers, name))
    totals.ready - totals.held_by_users == users.startable_in(name)
  }

  none_is_negative = every id: AccountId {
    customers.account(id).jobs_that_can_start() >= 0 and users.totals_of(id).held_by_users == 0
  }

  customers_agree and none_is_negative and count == customers.startable_in(all_customers)
}

// A roster before and after a change to at most one of its accounts.
pub data Edit { before: Roster, after: Roster, id: AccountId }

spec fn Edit.is_of_one_account(self) -> Bool {
  identical(@after, @before)
    or (@after.accounts.differs_only_at(@before.accounts, @id)
      and @after.accounts.row(@id) is not none)
}

pub spec fn Edit.gain(self) -> Int {
  @after.account(@id).jobs_that_can_start() - @before.account(@id).jobs_that_can_start()
}

// Whether a customer's account has followed an edit to one of its users'.
pub spec fn Edit.follows(self, user: Edit) -> Bool {
  (now, was) = (@after.totals_of(@id), @before.totals_of(@id))
  @is_of_one_account()
    and user.is_of_one_account()
    and @id.0 == all_customers
    and user.id.0 == @id.1
    and user.after.totals_of(user.id).held_by_users == user.before.totals_of(user.id).held_by_users
    and now.ready - now.held_by_users == was.ready - was.held_by_users + user.gain()
}

proof fn startable_moves(edited: Edit, name: Text) {
  require edited.is_of_one_account()

  claim edited.after.startable_in(name)
    == edited.before.startable_in(name) + if edited.id.0 == name { edited.gain() } else { 0 }

  if not identical(edited.after, edited.before) {
    total_moves(edited.before, edited.after, edited.id, name, :startable)
  }
}

proof fn group_covers(roster: Roster, id: AccountId) {
  require every each: AccountId { roster.account(each).jobs_that_can_start() >= 0 }

  claim roster.startable_in(id.0) >= roster.account(id).jobs_that_can_start()
}

pub proof fn offers_still_add_up(customer: Edit, user: Edit, old_count: Int) {
  require customer.follows(user)

  claim if offers_add_up(customer.before, user.before, old_count) {
    offers_add_up(customer.after, user.after, old_count + customer.gain())
  }

  if offers_add_up(customer.before, user.before, old_count) {
    prove every name: Text {
      user.after.startable_in(name)
        == user.before.startable_in(name) + if user.id.0 == name { user.gain() } else { 0 }
    } by {
      startable_moves(user, name)
    }

    startable_moves(customer, all_customers)
    group_covers(user.after, user.id)
  }
}

// **No needless wait.** If a user has a job ready, and neither it nor its customer is at its limit,
// then that customer is in line, and the workers' count has a job for them.
pub proof fn no_eligible_job_is_missed(customers: Roster, users: Roster, count: Int, owner: Owner) {
  require offers_add_up(customers, users, count)

  spec customer = customers.account(customer_id(owner))
  spec user = users.account(user_id(owner))
  claim if user.totals.ready > 0
      and user.limits.allow(user.totals.running + 1)
      and customer.limits.allow(customer.totals.running + 1) {
    customers.has_waiting(all_customers) and count > 0
  }

  // The customer counts on this user's job, and the workers' count has all that the customer does.
  group_covers(users, user_id(owner))
  group_covers(customers, customer_id(owner))
}
