// The arithmetic of a group's shares, in words for claims. None of this runs.
part of accounts

const one_ms = 1_000_000_000_000_000  // In FineTime, but as an Int, which has no limit in a proof.

pub spec type Figure = accounts | active_weight | used | base_share | startable

// Each figure, added up over a group's accounts.
pub spec data Sums { accounts: Int, active_weight: Int, used: Int, base_share: Int }

// An account's share is its base share, plus the group's `share_per_weight` times its active
// weight.
pub spec fn Account.figure(self, figure: Figure) -> Int {
  weight = if @has_eligible_job() or @totals.running > 0 { @weight } else { 0 }
  match figure {
    :accounts => 1
    :active_weight => weight
    :used => @totals.used
    :base_share => @share - @share_mark * weight
    :startable => @jobs_that_can_start()
  }
}

pub spec fn Group.exact_share(self, account: Account) -> Int {
  account.figure(:base_share) + @share_per_weight * account.figure(:active_weight)
}

pub spec fn Group.rounded_share(self, account: Account) -> Int {
  (@exact_share(account) + one_ms / 2).floor_div(one_ms)
}

// Whether this many milliseconds is within half of one, for each account, of the exact shares.
pub spec fn Group.rounds_to(self, sums: Sums, ms: Int) -> Bool {
  error = ms * one_ms - (sums.base_share + @share_per_weight * sums.active_weight)
  -sums.accounts * one_ms <= 2 * error <= sums.accounts * one_ms
}

pub spec fn Group.rise_since(self, before: Group) -> Int {
  @share_per_weight - before.share_per_weight
}

// Whether the shares add up to the time that was used. Dividing that among the accounts may lose
// a trillionth of it for each of them.
pub spec fn Group.has_shared_out(self, sums: Sums) -> Bool {
  lost = sums.used * one_ms - (sums.base_share + @share_per_weight * sums.active_weight)
  @active_weight == sums.active_weight
    and sums.active_weight <= 1_000 * sums.accounts
    and sums.used >= 0
    and 0 <= lost <= sums.used * sums.accounts * 1_000
}

// Whether the change's time has been divided by weight among the accounts that were active, and
// nothing else has moved a share.
pub spec fn Booking.shares_follow(self) -> Bool {
  (old_weight, weight) = (@was.figure(:active_weight), @account.figure(:active_weight))
  per_weight = @group.share_per_weight
  shared = (per_weight - @old_group.share_per_weight) * @old_group.active_weight
  is_divided = if @change.used == 0 {
    per_weight == @old_group.share_per_weight
  } else {
    0 <= @change.used * one_ms - shared < @old_group.active_weight
  }

  is_divided
    and @account.totals.used == @was.totals.used + @change.used
    and @group.active_weight == @old_group.active_weight - old_weight + weight
    and @account.figure(:base_share) + per_weight * weight
      == @was.figure(:base_share) + per_weight * old_weight
}

spec fn Booking.added(self, figure: Figure) -> Int { @account.figure(figure) - @was.figure(figure) }

pub spec fn Booking.moves(self, before: Sums, after: Sums) -> Bool {
  after.accounts >= before.accounts
    and after.active_weight == before.active_weight + @added(:active_weight)
    and after.used == before.used + @added(:used)
    and after.base_share == before.base_share + @added(:base_share)
}

pub proof fn stays_shared_out(booking: Booking, before: Sums, after: Sums) {
  require booking.shares_follow(), booking.moves(before, after)
  require booking.old_group.has_shared_out(before), after.active_weight <= 1_000 * after.accounts

  claim booking.group.has_shared_out(after)
}
