// Why newcomers can't starve a waiting account, or be kept waiting long for it. None of this runs.
part of roster

// Whether this is within a second's work of every account in a group that's waiting.
spec fn Roster.line_allows_tide(self, name: Text, tide: Int) -> Bool {
  every id: AccountId {
    if id.0 == name and @accounts.row(id) is some(each) and each.has_eligible_job() {
      tide <= each.a_second_on()
    }
  }
}

// Whether it's a full second's work past one of them.
spec fn Roster.line_stops_tide(self, name: Text, tide: Int) -> Bool {
  any id: AccountId {
    id.0 == name
      and @accounts.row(id) is some(each)
      and each.has_eligible_job()
      and tide == each.a_second_on()
  }
}

// Whether a group's tide is within a second's work of all who are waiting or have a kept place.
spec fn Roster.tide_is_held(self, name: Text) -> Bool {
  group = @group_of(name)
  @line_allows_tide(name, group.tide)
    and if group.kept_a_second_on() is some(limit) { group.tide <= limit }
}

pub spec fn Roster.tides_are_right(self) -> Bool {
  every name: Text { @tide_is_held(name) }
}

// **No starvation.** The tide rises with every change's time, and stops short only at a second's
// work past an account that's waiting or has a kept place.
pub spec fn Roster.tide_follows(self, before: Roster, id: AccountId, change: Change) -> Bool {
  opaque
  (was, group) = (before.group_of(id.0), @group_of(id.0))
  tide = group.tide
  weight = before.tide_weight(id)
  free = group.free_tide(was, change.used, weight, @has_waiting(id.0))
  is_at_limit = group.kept_a_second_on() == tide or @line_stops_tide(id.0, tide)
  @tide_is_held(id.0)
    and group.carries_fraction(was, change.used, weight)
    and (tide == free or (tide < free and is_at_limit))
}

// **No long wait,** put without the tide. If an account is lifted above the floor as it joins, then
// a second more of any waiting account's work would take that one at least as far.
pub spec fn Roster.adds_little_wait(self, before: Roster, id: AccountId, change: Change) -> Bool {
  opaque
  (was, account) = (before.account(id), @account(id))
  joins = not was.has_eligible_job() and account.has_eligible_job()
  if joins and account.position > max(was.position_after(change), before.group_of(id.0).floor) {
    every other: AccountId {
      if other.0 == id.0 and before.account(other).has_eligible_job() {
        account.position <= before.account(other).a_second_on()
      }
    }
  }
}

proof fn tides_stay_right(before: Roster, after: Roster, id: AccountId, change: Change) {
  require before.lines_are_right(), before.tides_are_right()
  require after.line_follows(before, id, change), after.tide_follows(before, id, change)

  claim after.tides_are_right()
  claim after.adds_little_wait(before, id, change)
}
