const mb = 1 << 20
const gauge = Gauge { limit: 64 * mb, in_use: 33 * mb }

// Too many accounts for the caches to be sure of their room, and a backlog that would fill those.
const crowded = Needs { most: 30 * mb, reads: 40 * mb }

test "a known user with few jobs is the last to be refused" {
  needs = Needs { ..crowded, backlog: 3 * mb }
  expect gauge.has_room_for(needs, own_jobs: 10, opens_account: false)
  expect not gauge.has_room_for(needs, own_jobs: 10, opens_account: true)
  expect not gauge.has_room_for(needs, own_jobs: 10_000, opens_account: false)
  expect not gauge.has_room_for(Needs { ..needs, backlog: 5 * mb }, 0, opens_account: false)
}

test "a customer whose own large backlog gets it refused has left room for new customers" {
  var needs = crowded
  while gauge.has_room_for(
    Needs { ..needs, backlog: needs.backlog + 1_000 },
    5_000,
    opens_account: false,
  ) {
    needs.backlog += 1_000
  }

  expect needs.backlog > 0 and gauge.has_room_for(needs, own_jobs: 0, opens_account: true)
}

test "while the accounts are few, no import is too large" {
  needs = Needs { most: 12 * mb, reads: 1_000_000 * mb }
  expect gauge.has_room_for(needs, own_jobs: 100_000_000, opens_account: true)
}
