// Why the shares in a report add up to the time that was received. None of this runs.
part of roster

// The sum of one figure over a group's accounts.
spec fn total(rows: [(AccountId, Account)], name: Text, figure: Figure) -> Int {
  rows.sum(row => if row.0.0 == name { row.1.figure(figure) } else { 0 })
}

spec fn sums_of(rows: [(AccountId, Account)], name: Text) -> Sums {
  Sums {
    accounts: total(rows, name, :accounts),
    active_weight: total(rows, name, :active_weight),
    used: total(rows, name, :used),
    base_share: total(rows, name, :base_share),
  }
}

spec fn Roster.sums(self, name: Text) -> Sums { sums_of(@accounts.entries(), name) }

spec fn Roster.exact_share(self, id: AccountId) -> Int { @group_of(id.0).exact_share(@account(id)) }

pub spec fn Roster.shares_are_right(self) -> Bool {
  none_is_negative = every id: AccountId { @exact_share(id) >= 0 }
  none_is_negative and every name: Text { @group_of(name).has_shared_out(@sums(name)) }
}

// Whether a change to one account has shared out its time, and has edited no other account or
// group.
pub spec fn Roster.shares_follow(self, before: Roster, id: AccountId, change: Change) -> Bool {
  opaque
  @accounts.differs_only_at(before.accounts, id)
    and @accounts.row(id) is not none
    and @groups.differs_only_at(before.groups, id.0)
    and @booking(before, id, change).shares_follow()
}

proof fn total_moves(before: Roster, after: Roster, id: AccountId, name: Text, figure: Figure) {
  require after.accounts.differs_only_at(before.accounts, id), after.accounts.row(id) is not none

  claim total(after.accounts.entries(), name, figure)
    == total(before.accounts.entries(), name, figure)
      + if id.0 == name {
        after.account(id).figure(figure) - (before.accounts.row(id)?.figure(figure) else 0)
      } else {
        0
      }
}

proof fn weights_are_limited(rows: [(AccountId, Account)], name: Text) {
  claim total(rows, name, :active_weight) <= 1_000 * total(rows, name, :accounts)
}

proof fn group_stays_shared_out(
  before: Roster,
  after: Roster,
  id: AccountId,
  change: Change,
  name: Text,
) {
  require after.shares_follow(before, id, change)
  require before.group_of(name).has_shared_out(before.sums(name))

  claim after.group_of(name).has_shared_out(after.sums(name))

  total_moves(before, after, id, name, :accounts)
  total_moves(before, after, id, name, :active_weight)
  total_moves(before, after, id, name, :used)
  total_moves(before, after, id, name, :base_share)
  if name == id.0 {
    weights_are_limited(after.accounts.entries(), name)
    accounts.stays_shared_out(
      after.booking(before, id, change),
      before.sums(name),
      after.sums(name),
    )
  }
}

// **No share of time away.** Every active account's share rises by the same amount for its weight,
// and an idle account's stays as it was.
pub proof fn shares_go_by_weight(
  before: Roster,
  after: Roster,
  id: AccountId,
  change: Change,
  other: AccountId,
) {
  require after.shares_follow(before, id, change)

  spec rise = after.group_of(other.0).rise_since(before.group_of(other.0))
  claim rise >= 0
  claim after.exact_share(other)
    == before.exact_share(other) + rise * before.account(other).figure(:active_weight)
}

proof fn shares_stay_right(before: Roster, after: Roster, id: AccountId, change: Change) {
  require after.shares_follow(before, id, change), before.shares_are_right()

  claim after.shares_are_right()

  prove every name: Text { after.group_of(name).has_shared_out(after.sums(name)) } by {
    group_stays_shared_out(before, after, id, change, name)
  }

  prove every other: AccountId { after.exact_share(other) >= 0 } by {
    shares_go_by_weight(before, after, id, change, other)
  }
}

// The sum of the shares that a report gives a group's accounts.
spec fn reported(rows: [(AccountId, Account)], name: Text, group: Group) -> Int {
  rows.sum(row => if row.0.0 == name { group.rounded_share(row.1) } else { 0 })
}

proof fn rounding_is_limited(rows: [(AccountId, Account)], name: Text, group: Group) {
  claim group.rounds_to(sums_of(rows, name), reported(rows, name, group))

  if rows.size > 0 { rounding_is_limited(rows[..rows.size - 1], name, group) }
}

// **Shares add up.** A group's shares come to the time that it received. For each account, they can
// be off by half a millisecond, and short by a trillionth of that time.
pub proof fn shares_add_up(roster: Roster, name: Text) {
  require roster.shares_are_right()

  spec sums = roster.sums(name)
  spec excess = reported(roster.accounts.entries(), name, roster.group_of(name)) - sums.used
  claim 2 * excess <= sums.accounts
  claim -2 * excess <= sums.accounts + 2 * sums.used * sums.accounts / 1_000_000_000_000

  rounding_is_limited(roster.accounts.entries(), name, roster.group_of(name))
}
