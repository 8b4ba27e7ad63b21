// The accounts at one level of the hierarchy. The queue has one roster for customers and one for
// users, which work the same way.
part line, offers, shares, tides

import server/store
import ./accounts {
  Account, Booking, Change, Figure, Group, Rivalry, Service, Sums, Totals, Weight,
}
import ./labels { Name, Owner }
import ./memory { Needs, needs_of, room_needed }

// The name of a group of accounts that compete with each other, and a name within that group. Each
// customer's users are a group, and so are all the customers together.
pub type AccountId = (Text, Name)

pub const all_customers = ""

pub fn customer_id(owner: Owner) -> AccountId { (all_customers, owner.customer) }
pub fn user_id(owner: Owner) -> AccountId { (owner.customer, owner.user) }

pub data AccountIndexes {
  line: store.Index<(Text, Service, Int)>,
  running: store.Index<(Text, Service)>,

  // Those in line whose limit on the tide may be lower than that of whoever is first.
  tide_limits: store.Index<(Text, Service)>,

  // Those with a job running and none eligible, and a total of their weights. It leaves out any of
  // weight 1, since nobody is lighter.
  holding: store.Index<Text>,
}

pub AccountIndexes is store.Indexes<AccountId, Account> {
  fn add_keys(edit self, id: AccountId, account: Account) {
    if account.is_waiting() {
      (service, ticket) = account.place_in_line()
      @line.add((id.0, service, ticket))
      if has_own_tide_limit(account) { @tide_limits.add((id.0, account.tide_limit())) }
    }

    if account.totals.running > 0 { @running.add((id.0, account.position)) }
    if is_weighted_holder(account) { @holding.add_amount(id.0, account.weight) }
  }
}

fn is_weighted_holder(account: Account) -> Bool {
  account.weight > 1 and account.totals.running > 0 and not account.is_waiting()
}

fn has_own_tide_limit(account: Account) -> Bool {
  account.weight > 1 or account.totals.reserved > 0
}

// How many entries the indexes hold for an account.
pub fn entry_count(account: Account) -> Int {
  in_line = if not account.is_waiting() { 0 } else if has_own_tide_limit(account) { 2 } else { 1 }
  in_line + min(account.totals.running, 1) + if is_weighted_holder(account) { 1 } else { 0 }
}

pub type Roster {
  pub readonly accounts: store.Table<AccountId, Account, store.InMemory, AccountIndexes> =
    store.Table(),
  groups: store.Table<Text, Group> = store.Table(),

  // The sums of the accounts' two estimates of memory, which memory.stet explains.
  pub readonly room_needed: Int = 0,
  pub readonly needs: Needs = Needs {},
  pub readonly held_back: Size = 0,  // The sum of the accounts' `held_back`.
}

pub Roster is store.Tables

pub fn Roster.new() -> Roster { Roster {} }

// This is opaque so that the State's proofs, which only pass it along, stay quick.
pub spec fn Roster.is_valid(self) -> Bool {
  opaque
  @lines_are_right() and @shares_are_right() and @tides_are_right()
}

pub spec fn Roster.totals_of(self, id: AccountId) -> Totals {
  @accounts.row(id)?.totals else Totals {}
}

pub spec fn Roster.account(self, id: AccountId) -> Account { @accounts.row(id) else Account() }

// Whether every account's place in line has followed the time that it used.
pub spec fn Roster.places_follow(self, before: Roster) -> Bool {
  every id: AccountId { @account(id).place_follows(before.account(id)) }
}

// The same, with no delivery, no new weight and nobody leaving the line. If each step of a batch
// does this, so does the batch.
pub spec fn Roster.only_charges(self, before: Roster) -> Bool {
  every id: AccountId {
    (now, was) = (@account(id), before.account(id))
    now.place_follows(was)
      and now.weight == was.weight
      and now.totals.ready >= was.totals.ready
      and (now.has_eligible_job() or not was.has_eligible_job())
  }
}

// Whether the count of jobs that are held back has moved just as this account's have.
pub spec fn Roster.counts_held_back(self, before: Roster, id: AccountId) -> Bool {
  (now, was) = (@account(id), before.account(id))
  @held_back - before.held_back
    == (now.totals.ready - now.jobs_that_can_start())
      - (was.totals.ready - was.jobs_that_can_start())
}

pub spec fn Roster.has_waiting(self, group: Text) -> Bool {
  any id: AccountId {
    id.0 == group and @accounts.row(id) is some(each) and each.has_eligible_job()
  }
}

// Whether this account has an eligible job, and no other in the group that has one is less served.
pub spec fn Roster.is_least_served(self, group: Text, id: AccountId) -> Bool {
  chosen = @accounts.row(id) else return false
  id.0 == group and chosen.has_eligible_job() and every other_id: AccountId {
    if other_id.0 == group and @accounts.row(other_id) is some(other) and other.has_eligible_job() {
      chosen.service() <= other.service()
    }
  }
}

// Returns the least served of a group's accounts that have an eligible job.
pub fn Roster.first_in_line(self, group: Text) -> AccountId? {
  claim if result is some(id) { @is_least_served(group, id) } else { not @has_waiting(group) }
  claim if result is some(id) { @is_first(id) }

  first = @accounts.all_by(it => it.line).under(group).limit(1).keys().first()

  // This is the index's order. Without it, the proof takes a long search.
  prove if first is some(id) and @accounts.row(id) is some(chosen) {
    every other_id: AccountId {
      if other_id.0 == group and @accounts.row(other_id) is some(other) and other.is_waiting() {
        chosen.place_in_line() <= other.place_in_line()
      }
    }
  }

  first
}

// Returns the account that a kept place has to keep pace with.
fn Roster.pacesetter(self, group: Text) -> AccountId? {
  claim if result is some(id) {
    id.0 == group and @sets_pace(id)
  } else {
    every id: AccountId { id.0 != group or not @sets_pace(id) }
  }

  @first_in_line(group)
    else @accounts.all_by(it => it.running).under(group).reversed().limit(1).keys().first()
}

// Returns the lowest limit on the tide of a group's accounts that are in line.
fn Roster.lowest_tide_limit(self, first: AccountId) -> Service {
  proved require @is_first(first)
  claim @line_allows_tide(first.0, result) and @line_stops_tide(first.0, result)

  limit = @found_account(first).tide_limit()
  lowest = @accounts.all_by(it => it.tide_limits).under(first.0).limit(1).keys().first()

  // Those that the index leaves out are no lower than the first, and the rest are in its order.
  prove every id: AccountId {
    if id.0 == first.0 and @accounts.row(id) is some(each) and each.is_waiting() {
      if each.weight == 1 and each.totals.reserved == 0 { limit <= each.a_second_on() }
    }
  }

  prove every id: AccountId {
    if id.0 == first.0 and @accounts.row(id) is some(each) and each.is_waiting() {
      if each.weight > 1 or each.totals.reserved > 0 {
        lowest is some(key)
          and @accounts.row(key) is some(low)
          and low.tide_limit() <= each.tide_limit()
      }
    }
  }

  min(limit, @found_account(lowest else return limit).tide_limit())
}

// Returns the weight that the tide divides this account's time by, which is that of all in its
// group who have work. But others that have no eligible job are left out if they outweigh the
// latest newcomer. They can't take the turns that their weight would set aside, so newcomers would.
fn Roster.tide_weight(self, id: AccountId) -> Size {
  claim result <= @group_of(id.0).active_weight

  group = @group(id.0)
  holders = @accounts.count_by(it => it.holding, id.0)
  held = @accounts.sum_by(it => it.holding, id.0)
  if held <= holders * group.newcomer_weight { return group.active_weight }

  own = if @accounts.get(id) is some(account) and is_weighted_holder(account) {
    account.weight
  } else {
    0
  }

  group.active_weight - max(held - own, 0)
}

// Returns what an account is up against, if a change may take it to a limit or bring it back.
fn Roster.rivalry(self, id: AccountId, account: Account, change: Change) -> Rivalry {
  claim if change.delivered is none and result.first is some(rival) {
    any first: AccountId {
      first.0 == id.0 and @is_first(first) and @account(first) == rival
    }
  }

  if not account.may_touch_limit(change) { return Rivalry {} }
  if change.delivered is not none {
    // The account itself is still at the front.
    next = @accounts.all_by(it => it.line).under(id.0).limit(2).keys().get(1)
    return Rivalry { first: next.map(key => @found_account(key)) }
  }

  first = @found_account(@first_in_line(id.0) else return Rivalry {})

  // At a second each, this many jobs already come to a second of the rival's work.
  enough = account.weight.ceil_div(first.weight)
  running = @accounts.all_by(it => it.running).under(id.0).limit(enough).values()
  Rivalry { first, running_jobs: running.sum(each => each.totals.running) }
}

fn Roster.found_account(self, id: AccountId) -> Account {
  @accounts.get(id) else panic("it was just found")
}

pub fn Roster.group(self, name: Text) -> Group { @groups.get(name) else Group() }

pub fn Roster.book(edit self, id: AccountId, change: Change) {
  proved require change.is_one_event()
  proved require change.delivered is none or @is_first(id)
  claim @accounts.differs_only_at(old @accounts, id)
  claim @totals_of(id).is_after((old self).totals_of(id), change)
  claim @account(id).weight == (old self).account(id).weight
  claim @account(id).limits == (change.limits else (old self).account(id).limits)
  claim @accounts.row(id) is not none
  claim @counts_held_back(old self, id) and @returns_close(old self, id, change)
  claim @account(id).place_follows((old self).account(id))
  claim @shares_follow(old self, id, change)
  claim if (old self).is_valid() { @line_follows(old self, id, change) }
  claim if (old self).is_valid() { @pace_follows(old self, id, change) }
  claim @tide_follows(old self, id, change)
  claim if (old self).is_valid() {
    @is_valid()
      and @gives_no_head_start(old self, id, change)
      and @adds_little_wait(old self, id, change)
  } by {
    lines_stay_right(old self, self, id, change)
    shares_stay_right(old self, self, id, change)
    tides_stay_right(old self, self, id, change)
  }

  var group = @group(id.0), account = @accounts.get(id) else Account()
  group.book(edit account, change, @rivalry(id, account, change))
  @save(id, account, group, change)
}

pub fn Roster.set_weight(edit self, id: AccountId, weight: Weight) {
  claim @accounts.differs_only_at(old @accounts, id)
  claim @totals_of(id) == (old self).totals_of(id) and @accounts.row(id) is not none
  claim @account(id).limits == (old self).account(id).limits and @held_back == old @held_back
  claim @account(id).weight == weight and @account(id).place_follows((old self).account(id))
  claim @shares_follow(old self, id, Change {})
  claim if (old self).is_valid() { @line_follows(old self, id, Change {}) }
  claim if (old self).is_valid() { @pace_follows(old self, id, Change {}) }
  claim @tide_follows(old self, id, Change {})
  claim if (old self).is_valid() { @is_valid() } by {
    lines_stay_right(old self, self, id, Change {})
    shares_stay_right(old self, self, id, Change {})
    tides_stay_right(old self, self, id, Change {})  // A weight moves the tide's limit.
  }

  var group = @group(id.0), account = @accounts.get(id) else Account()
  group.set_weight(edit account, weight)
  @save(id, account, group, Change {})
}

// Saves an account and its group after a change, and has the group follow its line.
fn Roster.save(edit self, id: AccountId, account: Account, booked: Group, change: Change) {
  spec booking = Booking {
    old_group: (old self).group_of(id.0),
    was: (old self).account(id),
    change,
    group: booked,
    account,
  }

  spec is_right = (old self).is_valid() and change.is_one_event() and booking.is_right()
  claim @accounts.differs_only_at(old @accounts, id) and @accounts.row(id) == account
  claim @counts_held_back(old self, id)
  claim if booking.shares_follow() { @shares_follow(old self, id, change) }
  claim if is_right { @line_follows(old self, id, change) }
  claim if is_right { @pace_follows(old self, id, change) }
  claim if booked.has_tide_of(booking.old_group) { @tide_follows(old self, id, change) }

  old_pace = @pacesetter(id.0).map(key => @found_account(key).position)
  old_weight = if change.used > 0 { @tide_weight(id) } else { 0 }
  was = @accounts.get(id)
  @room_needed += room_needed(id, account) - (was.map(each => room_needed(id, each)) else 0)
  @needs =
    @needs.plus(needs_of(id, account)).minus(was.map(each => needs_of(id, each)) else Needs {})
  @held_back += account.held_back() - (was?.held_back() else 0)
  @accounts.put(id, account)

  var group = booked
  first_id = @first_in_line(id.0)
  first = first_id.map(key => @found_account(key))

  // No two accounts share a ticket, so only one is first.
  prove if is_right {
    every other: AccountId {
      if other.0 == id.0 and @is_first(other) { first_id == other }
    }
  }

  group.raise_floor(first)
  prove if is_right { group.is_valid() }
  if old_pace is some(pace) { group.keep_pace(pace, first, account, change) }
  prove if is_right and old_pace is some(pace) {
    Booking { ..booking, group }.keeps_pace(
      (first?.position else account.position) - pace,
      first is not none,
    )
  }

  group.move_tide(change.used, old_weight, first_id.map(key => @lowest_tide_limit(key)))

  // Following the line has undone nothing that the booking did.
  prove if is_right { group.is_valid() and group.agrees_with(account) }
  spec after = Booking { ..booking, group }
  prove if is_right { after.highest_follows() and after.ticket_follows() }
  prove if is_right { after.starts_right() }
  prove if is_right { after.remembers_return() }
  prove if is_right { after.keeps_right_place() }
  @groups.put(id.0, group)
}
