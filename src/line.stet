// What's always true of each group's line, in words for claims. None of this runs.
part of roster

pub spec fn Roster.group_of(self, name: Text) -> Group { @groups.contents().get(name) else Group() }

// Whether this account has an eligible job, and no other in its group that has one is ahead of it.
pub spec fn Roster.is_first(self, id: AccountId) -> Bool {
  first = @accounts.row(id) else return false
  first.has_eligible_job() and every other_id: AccountId {
    if other_id.0 == id.0 and @accounts.row(other_id) is some(other) and other.has_eligible_job() {
      not other.is_ahead_of(first)
    }
  }
}

// Whether this account is first in line, or if nobody is, the highest that has a job running.
spec fn Roster.sets_pace(self, id: AccountId) -> Bool {
  if @has_waiting(id.0) { return @is_first(id) }
  @account(id).totals.running > 0 and every other_id: AccountId {
    if other_id.0 == id.0 and @accounts.row(other_id) is some(other) and other.totals.running > 0 {
      other.position <= @account(id).position
    }
  }
}

// Whether a group's floor has reached whoever is first in line, or everyone if nobody is waiting.
spec fn Roster.floor_is_raised(self, name: Text) -> Bool {
  reaches_first = every id: AccountId {
    if id.0 == name and @is_first(id) { @account(id).position <= @group_of(name).floor }
  }

  reaches_first and (@has_waiting(name) or @group_of(name).is_level())
}

spec fn Roster.groups_agree(self) -> Bool {
  are_valid = every name: Text { @group_of(name).is_valid() }
  agree = every id: AccountId { @group_of(id.0).agrees_with(@account(id)) }

  // A kept place is known by its ticket, so this stops another account from taking it.
  tickets_differ = every id: AccountId {
    every other: AccountId {
      if other.0 == id.0 and other != id { not @account(id).shares_ticket_with(@account(other)) }
    }
  }

  are_valid and agree and tickets_differ
}

pub spec fn Roster.lines_are_right(self) -> Bool {
  @groups_agree() and every name: Text { @floor_is_raised(name) }
}

// ## One change

spec fn Roster.booking(self, before: Roster, id: AccountId, change: Change) -> Booking {
  Booking {
    old_group: before.group_of(id.0),
    was: before.account(id),
    change,
    group: @group_of(id.0),
    account: @account(id),
  }
}

// Whether a change to one account has done just what it should to its group, and left the others.
pub spec fn Roster.line_follows(self, before: Roster, id: AccountId, change: Change) -> Bool {
  opaque
  booking = @booking(before, id, change)

  // The floor rises to whoever is now first in line, and no further.
  floor_follows = every first: AccountId {
    if first.0 == id.0 and @is_first(first) {
      booking.group.floor == max(booking.floor_to_meet(), @account(first).position)
    }
  }

  floor_follows
    and (@has_waiting(id.0) or booking.group.is_level())
    and booking.group.is_valid()
    and booking.group.agrees_with(booking.account)
    and booking.highest_follows()
    and booking.ticket_follows()
    and booking.starts_right()
    and booking.remembers_return()
    and booking.keeps_right_place()
    and @accounts.differs_only_at(before.accounts, id)
    and @groups.differs_only_at(before.groups, id.0)
}

// Whether a kept place has followed the pace of its group, which no idle account has a part in.
pub spec fn Roster.pace_follows(self, before: Roster, id: AccountId, change: Change) -> Bool {
  opaque
  booking = @booking(before, id, change)
  every setter: AccountId {
    if setter.0 == id.0 and before.sets_pace(setter) {
      old_pace = before.account(setter).position
      follows_first = every first: AccountId {
        if first.0 == id.0 and @is_first(first) {
          booking.keeps_pace(@account(first).position - old_pace, others_wait: true)
        }
      }

      follows_first
        and (@has_waiting(id.0)
          or booking.keeps_pace(booking.account.position - old_pace, others_wait: false))
    }
  }
}

// **No saved credit,** put without the floor. An account that joins is no lower than whoever was
// first in line, or than anyone at all if nobody was waiting. Only a kept place makes an exception,
// or a return from a limit, for which see `returns_close`.
pub spec fn Roster.gives_no_head_start(
  self,
  before: Roster,
  id: AccountId,
  change: Change,
) -> Bool {
  opaque
  booking = @booking(before, id, change)
  is_exception = booking.old_group.keeps_place_of(booking.was) or booking.is_level_with_kept_place()
  if booking.joins() and change.running >= 0 and not is_exception {
    every other: AccountId {
      if other.0 == id.0 and (before.is_first(other) or not before.has_waiting(id.0)) {
        booking.account.position >= before.account(other).position
      }
    }
  }
}

// **No credit from a limit.** However long an account was held back, the floor that it has to meet
// is only a little below the group's, by the measure of whoever was first in line. If nobody was,
// it isn't below at all.
pub spec fn Roster.returns_close(self, before: Roster, id: AccountId, change: Change) -> Bool {
  opaque
  booking = @booking(before, id, change)
  if booking.joins() {
    booking.starts_close(none) or any first: AccountId {
      first.0 == id.0 and before.is_first(first) and booking.starts_close(before.account(first))
    }
  }
}

proof fn lines_stay_right(before: Roster, after: Roster, id: AccountId, change: Change) {
  require before.lines_are_right(), after.line_follows(before, id, change)
  require change.is_one_event(), after.totals_of(id).is_after(before.totals_of(id), change)
  require change.delivered is none or before.account(id).has_eligible_job()

  claim after.lines_are_right()
  claim after.gives_no_head_start(before, id, change)
}
