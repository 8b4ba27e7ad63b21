import sim
import ./bench { Bench, bench_after }

const mb = 1 << 20
const gauge = Gauge { limit: 64 * mb, in_use: 33 * mb }

// Too many accounts for the caches to be sure of their room, and a backlog that would fill those.
const crowded = Needs { most: 30 * mb, reads: 40 * mb }

test "a known user with few jobs is the last to be refused" {
  needs = Needs { ..crowded, backlog: 3 * mb }
  expect gauge.has_room_for_backlog(needs, own_jobs: 10, opens_account: false)
  expect not gauge.has_room_for_backlog(needs, own_jobs: 10, opens_account: true)
  expect not gauge.has_room_for_backlog(needs, own_jobs: 10_000, opens_account: false)
  expect not gauge.has_room_for_backlog(Needs { ..needs, backlog: 5 * mb }, 0, opens_account: false)
}

test "a customer whose own large backlog gets it refused has left room for new customers" {
  var needs = crowded
  while gauge.has_room_for_backlog(
    Needs { ..needs, backlog: needs.backlog + 1_000 },
    5_000,
    opens_account: false,
  ) {
    needs.backlog += 1_000
  }

  expect needs.backlog > 0 and gauge.has_room_for_backlog(needs, own_jobs: 0, opens_account: true)
}

test "while the accounts are few, no import is too large" {
  needs = Needs { most: 12 * mb, reads: 1_000_000 * mb }
  expect gauge.has_room_for_backlog(needs, own_jobs: 100_000_000, opens_account: true)
}

test "accounts stop at half of the limit, and a large customer's users at 45%" {
  (account, percent) = each((NewAccount.ordinary, 50), (NewAccount.user_of_large_customer, 45))
  needs = Needs { unused: 7 }
  last_fit = Gauge { limit: 100_000, in_use: percent * 1_000 - 8 }
  expect last_fit.has_room_for_account(account, needs, room_for_users: 7)
  full = Gauge { ..last_fit, in_use: last_fit.in_use + 1 }
  expect not full.has_room_for_account(account, needs, room_for_users: 7)
}

test "older data's sum for its users makes no room, even once it has fallen below 0" {
  full = Gauge { limit: 100_000, in_use: 45_000 }
  expect not full.has_room_for_account(:user_of_large_customer, Needs {}, room_for_users: -500)
}

// ## What a command asks for

test "only a new user of a customer that has 1,000 is among the first to be refused" {
  var bench = bench_after(["PUT beta ann x"])
  for user in 1..1_000 { _ = bench.send("WEIGHT acme {user} 1") }
  expect bench.account_opened("PUT acme ann x") == NewAccount.ordinary

  _ = bench.send("PUT acme ann x")
  for line in ["PUT acme bo x", "WEIGHT acme bo 2", "LIMIT acme bo 2"] {
    expect bench.account_opened(line) == NewAccount.user_of_large_customer
  }

  for line in ["PUT beta bo x", "PUT zeta ann x", "WEIGHT zeta 2", "WEIGHT zeta ann 2"] {
    expect bench.account_opened(line) == NewAccount.ordinary
  }

  for line in ["PUT acme ann x", "WEIGHT acme 7 2", "WEIGHT acme 2", "ACK 1 1", "TOUCH 1 1"] {
    expect bench.account_opened(line) is none
  }
}

fn command_in(line: Str) -> Command {
  :command(command) = protocol.parse(line) else panic("it isn't a command")
  command
}

fn Bench.account_opened(self, line: Str) -> NewAccount? {
  account_opened_by(@state, command_in(line))
}

test "a limit may use the store's reserve, unless it opens an account" {
  bench = bench_after(["PUT acme ann x"])
  for (line, is_known) in [
    ("LIMIT acme 0", true),
    ("LIMIT acme ann default", true),
    ("LIMIT acme bo 1", false),
    ("LIMIT zeta default", false),
  ] {
    expect (bench.account_opened(line) is none) == is_known
    expect is_essential(bench.state, command_in(line)) == is_known
  }
}

// ## What accounts need

test "room is set aside for a user until it has a weight and a job ready, and again afterward" {
  var bench = Bench.new()
  for (line, entries) in [
    ("WEIGHT acme ann 1", 2),
    ("PUT acme ann x", 1),
    ("WEIGHT acme ann 2", 0),
    ("PUT acme ann x", 0),
    ("TAKE", 0),
    ("TAKE", 2),
    ("ACK 1 1", 2),
  ] {
    _ = bench.send(line)
    expect bench.state.users.room_needed == entries * 70
  }
}

fn Roster.entries_held(self) -> Size {
  @accounts.all_by(it => it.line).count()
    + @accounts.all_by(it => it.running).count()
    + @accounts.all_by(it => it.tide_limits).count()
    + @accounts.all_by(it => it.holding).count()
}

// The bytes that the users' index entries take, and those set aside for their jobs, if all names
// are one character.
fn Bench.room_for_jobs(self) -> Int {
  @state.users.entries_held() * entry_bytes(("a", "a")) + @state.users.needs.backlog
}

test "only a request that can be refused adds to the room that jobs need" (_seed: u8) {
  var bench = bench_after(["WEIGHT a a 1", "WEIGHT a b 1", "WEIGHT b a 1"])
  for _ in 0..60 {
    (owner, job) = (sim.one_of(["a a", "a b", "b a"]), 1 + Sim.below(8))
    before = bench.room_for_jobs()
    request = sim.one_of([
      "PUT {owner} x",
      "WEIGHT {owner} {1 + Sim.below(2)}",
      "LIMIT {owner} {Sim.below(3)}",
      "TAKE",
      "{sim.one_of(["ACK", "FAIL", "TOUCH"])} {job} {1 + Sim.below(2)}",
      "CANCEL {job}",
    ])
    _ = bench.send(request)
    bench.wait(sim.one_of([0s, 1s, 20s]))

    if not request.starts_with("PUT") and not request.starts_with("WEIGHT") {
      expect bench.room_for_jobs() <= before
    }

    for level in [copy bench.state.customers, copy bench.state.users] {
      expect level.needs.backlog >= 0 and uncounted_in(level) == Needs {}
    }
  }
}
