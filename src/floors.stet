// What an account's limits allow, and how a group's floor, tide and kept place relate to its
// accounts, in words for claims. None of this runs.
part of accounts

// Whether an account could have this many jobs running.
pub spec fn Limits.allow(self, running: Int) -> Bool {
  if @own is some(most) { return running <= most }
  if @by_default is some(most) { running <= most }
}

pub spec fn Account.has_eligible_job(self) -> Bool {
  @totals.ready > @totals.held_by_users and @limits.allow(@totals.running + 1)
}

// Whether it has no eligible job, and a change would give it one.
spec fn Account.joins_by(self, change: Change) -> Bool {
  not @has_eligible_job()
    and @totals.ready + change.ready > @totals.held_by_users + change.held_by_users
    and (change.limits else @limits).allow(@totals.running + change.running + 1)
}

pub spec fn Account.jobs_that_can_start(self) -> Int {
  wanted = @totals.ready - @totals.held_by_users
  limit = @limits.own else @limits.by_default
  most = limit else return wanted
  min(wanted, max(most - @totals.running, 0))
}

// Where a change's time takes it, if it isn't lifted.
pub spec fn Account.position_after(self, change: Change) -> Int {
  @position + (@remainder + change.used * 1_000) / @weight
}

// The lowest that it may be on coming back from a limit. That's level with its rival, or below the
// floor by a second of that rival's work, or by what it was owed, up to one of that rival's jobs.
pub spec fn Account.lowest_floor(self, floor: Int, rival: Account?) -> Int {
  first = rival else return floor
  owed = (@owed_until else @position) - @position
  lead = max(1_000_000 / first.weight, min(owed, (first.estimate else 0) * 1_000 / first.weight))
  min(floor - lead, first.position)
}

spec fn Account.charged(self) -> Int {
  @position + (@remainder + @totals.reserved * 1_000) / @weight
}

pub spec fn Account.is_ahead_of(self, other: Account) -> Bool {
  @charged() < other.charged() or (@charged() == other.charged() and @ticket < other.ticket)
}

pub spec fn Account.shares_ticket_with(self, other: Account) -> Bool {
  @ticket > 0 and @ticket == other.ticket
}

pub spec fn Group.keeps_place_of(self, account: Account) -> Bool {
  @kept is some(kept) and kept.ticket == account.ticket
}

pub spec fn Group.is_valid(self) -> Bool {
  0 <= @highest
    and @floor <= @highest
    and 0 <= @tickets_issued
    and if @kept is some(kept) { 0 < kept.ticket <= @tickets_issued and kept.floor <= @floor }
    and if @floor_on_return is some(floor) { @kept is none and floor <= @floor }
}

// Whether the group's figures are right for one of its accounts.
pub spec fn Group.agrees_with(self, account: Account) -> Bool {
  has_ticket =
    account.ticket <= @tickets_issued and (account.ticket > 0 or not account.has_eligible_job())
  place_is_right = if @kept is some(kept) and kept.ticket == account.ticket {
    not account.has_eligible_job()
      and kept.is_held == (account.totals.ready > 0)
      and account.totals.running > 0
      and kept.position == account.position
      and kept.weight == account.weight
  }

  account.position <= @highest and has_ticket and place_is_right
}

// Whether the floor is as high as any account has been.
pub spec fn Group.is_level(self) -> Bool { @floor == @highest }

// Where one more second of its work would take it.
pub spec fn Account.a_second_on(self) -> Int { @position + 1_000_000 / @weight }

// The same, for the account whose place is kept, if it returned now.
pub spec fn Group.kept_a_second_on(self) -> Int? {
  kept = try @kept
  max(kept.floor, kept.position) + 1_000_000 / kept.weight
}

pub spec fn Group.has_tide_of(self, other: Group) -> Bool {
  @tide == other.tide and @tide_fraction == other.tide_fraction
}

// The time used for each unit of weight, with what was left over from before, in trillionths of a
// microsecond.
spec fn Group.fine_rise(self, used: Int, weight: Int) -> Int {
  @tide_fraction + if used > 0 and weight > 0 { (used * one_ms + weight - 1) / weight } else { 0 }
}

// Where the tide should go from where it was, unless someone holds it back. While anyone waits, it
// rises by the whole microseconds of that. It's never left below where an account would join.
pub spec fn Group.free_tide(self, was: Group, used: Int, weight: Int, anyone_waits: Bool) -> Int {
  opaque
  level = if @kept is some(kept) { min(@floor, max(kept.floor, kept.position)) } else { @floor }
  rise = was.fine_rise(used, weight) / 1_000_000_000_000
  if anyone_waits { max(was.tide + rise, level) } else { level }
}

// Whether the rest is kept for the next rise, so that rounding doesn't pile up.
pub spec fn Group.carries_fraction(self, was: Group, used: Int, weight: Int) -> Bool {
  opaque
  @tide_fraction == was.fine_rise(used, weight) % 1_000_000_000_000
}

// ## One change

// A group and one of its accounts, before a change to that account and after it.
pub data Booking { old_group: Group, was: Account, change: Change, group: Group, account: Account }

pub spec fn Booking.joins(self) -> Bool {
  not @was.has_eligible_job() and @account.has_eligible_job()
}

// The floor that the account has to meet, which is its own if it's returning to a kept place.
pub spec fn Booking.floor_to_meet(self) -> Int {
  if @joins() and @old_group.kept is some(kept) and kept.ticket == @was.ticket {
    kept.floor
  } else {
    @old_group.floor
  }
}

// Whether an account that has joined has to meet that floor, or the lowest that a return from a
// limit allows.
pub spec fn Booking.starts_close(self, rival: Account?) -> Bool {
  floor = @account.floor_on_joining else return false
  floor >= min(@floor_to_meet(), @was.lowest_floor(@old_group.floor, rival))
}

// Whether an account that joins starts at the floor, unless it's already higher. If a place is
// kept, it only has to be level with that until it's first served. It then meets the floor that it
// joined under, or a lower one if a return has lowered the floor since. If it was idle, it also has
// to meet the tide at once. Only if the end of an attempt brought it back may its floor be lower.
pub spec fn Booking.starts_right(self) -> Bool {
  floor = @floor_to_meet()
  if @joins() {
    own_floor = @account.floor_on_joining else return false
    level = if @old_group.kept is some(kept) {
      min(own_floor, max(kept.floor, kept.position))
    } else {
      own_floor
    }

    start = if @was.totals.running == 0 { max(level, @old_group.tide) } else { level }
    @account.position == max(@was.position_after(@change), start)
      and @account.is_provisional == (@account.position < own_floor)
      and (own_floor == floor or (own_floor < floor and @change.running < 0))
  } else if @was.is_provisional and @change.delivered is not none {
    deferred = min(@was.floor_on_joining else floor, @old_group.floor_on_return else floor)
    @account.position == max(@was.position, deferred) and not @account.is_provisional
  } else {
    @account.is_provisional == @was.is_provisional
      and @account.floor_on_joining == @was.floor_on_joining
  }
}

// Whether a place is kept from the delivery of an account's last eligible job until that account
// returns, goes idle or misses a delivery, and at no other time. Cancelling that job counts as its
// delivery, if no other place is kept and the account isn't provisional.
pub spec fn Booking.keeps_right_place(self) -> Bool {
  is_out_of_line = not @account.has_eligible_job() and @account.totals.running > 0
  if @change.delivered is some(now) {
    kept = @group.kept else return not is_out_of_line
    return is_out_of_line
      and kept.ticket == @account.ticket
      and kept.since == now
      and kept.floor == @account.position
  }

  if @change.withdrawn is some(now) and @old_group.kept is none {
    has_place = @was.has_eligible_job() and is_out_of_line and not @was.is_provisional
    kept = @group.kept else return not has_place
    return has_place
      and kept.ticket == @account.ticket
      and kept.since == now
      and kept.floor == min(@account.position, @old_group.floor)
  }

  old_kept = @old_group.kept else return @group.kept is none
  if old_kept.ticket == @was.ticket and not is_out_of_line { return @group.kept is none }
  kept = @group.kept else return false
  kept.ticket == old_kept.ticket
    and kept.since == old_kept.since
    and (kept.ticket == @was.ticket
      or (kept.position == old_kept.position
        and kept.weight == old_kept.weight
        and kept.is_held == old_kept.is_held))
}

// Whether the floor of a place that's still kept has risen with the pace, but only for time that
// passed while its account was out of line, and no higher than the group's floor.
pub spec fn Booking.keeps_pace(self, advance: Int, others_wait: Bool) -> Bool {
  if @change.delivered is none and @old_group.kept is some(old_kept) and @group.kept is some(kept) {
    rise = min(max(advance, 0), @ms_out_of_line(kept, others_wait) * 1_000 / @account.weight)
    kept.floor == min(old_kept.floor + rise, @group.floor)
  }
}

spec fn Booking.ms_out_of_line(self, kept: KeptPlace, others_wait: Bool) -> Int {
  if kept.is_held { return @change.used }
  until = @change.used_until else return 0
  left = if others_wait { kept.since + 1s } else { kept.since - 1s }
  min(max((until - left).ms(), 0), @change.used)
}

// Whether a return to a kept place is remembered until the next place is kept, and no longer.
pub spec fn Booking.remembers_return(self) -> Bool {
  if @group.kept is not none { return @group.floor_on_return is none }
  is_back = @joins() and @old_group.keeps_place_of(@was)
  if is_back {
    @group.floor_on_return == @floor_to_meet()
  } else {
    @group.floor_on_return == @old_group.floor_on_return
  }
}

pub spec fn Booking.highest_follows(self) -> Bool {
  @group.highest == max(@old_group.highest, @account.position)
}

// Whether the account has a new ticket just if it has joined, and not by returning to a kept place.
pub spec fn Booking.ticket_follows(self) -> Bool {
  if @joins() and not @old_group.keeps_place_of(@was) {
    @account.ticket == @group.tickets_issued
      and @group.tickets_issued == @old_group.tickets_issued + 1
  } else {
    @account.ticket == @was.ticket and @group.tickets_issued == @old_group.tickets_issued
  }
}

// Whether the account has joined below the floor only for now, and no lower than a kept place.
pub spec fn Booking.is_level_with_kept_place(self) -> Bool {
  @account.is_provisional and @group.kept is some(kept) and @account.position >= kept.position
}

// Whether the group's figures were right for the account, which wasn't served from above the floor.
pub spec fn Booking.began_right(self) -> Bool {
  @old_group.is_valid()
    and @old_group.agrees_with(@was)
    and (@change.delivered is none or @was.position <= @old_group.floor)
}

// Whether the change has done all that it should, before the group follows its line.
pub spec fn Booking.is_right(self) -> Bool {
  pace_is_left = if @change.delivered is none
      and @old_group.kept is some(old_kept)
      and @group.kept is some(kept) {
    kept.floor == old_kept.floor
  }

  @group.is_valid()
    and @group.agrees_with(@account)
    and @group.floor == @floor_to_meet()
    and @highest_follows()
    and @ticket_follows()
    and @starts_right()
    and @remembers_return()
    and @keeps_right_place()
    and pace_is_left
}
