// What each account gets from a pool of workers when some have limits. These tests look only at
// replies.
import ./bench { Bench, LimitLevel }

type Pool {
  bench: Bench = Bench.new(),
  workers: Size,

  // Whether the workers whose jobs end together all acknowledge before any asks for another.
  in_rounds: Bool = false,
}

// Gives an account more jobs than there are workers. Each is replaced as it's delivered.
fn Pool.add(edit self, name: Str, ms: Size = 1_000) { @bench.put(name, @workers + 1, ms) }

fn Pool.end_next_job(edit self) {
  ended = @bench.wait_for_next_end()
  @bench.acknowledge([ended])
  if @in_rounds and @bench.has_job_ending_now() { @end_next_job() }
}

// Makes this many deliveries, and returns whose they were.
fn Pool.deliver(edit self, count: Size) -> List<Text> {
  List.filled_by(count, _ => {
    while @bench.busy_workers() >= @workers or @bench.state.startable_jobs() == 0 {
      @end_next_job()
    }

    held = @bench.take_job()
    @bench.put_jobs(held.owner, 1, held.ms)
    @bench.keep_busy(held, held.ms * 1ms)
    held.name
  })
}

fn turns(order: [Text], name: Str) -> Size { order.count(each => each == name) }

fn any_pool(workers: Size) -> Pool {
  Pool { bench: each(LimitLevel.all).bench(), workers, in_rounds: each(false, true) }
}

// ## No credit

test "a pause earns no share, and isn't paid back" {
  set_time_limit(120s)
  var pool = any_pool(workers: 4)
  pool.bench.set_limit("acme", 0)
  for name in ["acme", "beta"] { pool.add(name) }
  expect turns(pool.deliver(240), "acme") == 0 and pool.bench.report("share")[0] == 0
  pool.bench.set_limit("acme", none)
  expect 16 <= turns(pool.deliver(40), "acme") <= 26
}

test "time that a limit denied isn't paid back, to that account or to a newcomer" {
  set_time_limit(120s)
  var pool = any_pool(workers: 4)
  pool.bench.set_limit("acme", 1)
  for name in ["acme", "beta"] { pool.add(name) }
  expect 55 <= turns(pool.deliver(240), "acme") <= 61

  var freed = copy pool
  freed.bench.set_limit("acme", none)
  expect 16 <= turns(freed.deliver(40), "acme") <= 26

  pool.add("zeta")
  order = pool.deliver(40)
  expect turns(order, "beta") >= 10 and turns(order, "zeta") >= 10
}

// No rival is given a job meanwhile, so no place is ever lost.
test "short jobs at a limit earn nothing from the long jobs that hold the other workers" {
  limited = each(["acme"], ["acme", "able"])
  var pool = Pool { bench: each(LimitLevel.all).bench(), workers: limited.size }
  pool.bench.put("beta", 10)
  long_jobs = pool.bench.take_jobs(3)
  for name in limited {
    pool.bench.set_limit(name, 1)
    pool.add(name, ms: 500)
  }

  expect turns(pool.deliver(40 * limited.size), "beta") == 0
  pool.bench.acknowledge(long_jobs)
  pool.bench.set_limit("acme", none)
  expect turns(pool.deliver(8 * limited.size), "beta") >= 1
}

test "a pause doesn't clear a debt to those who are still waiting" {
  var pool = Pool { bench: each(LimitLevel.all).bench(), workers: 1 }
  pool.add("acme", ms: 10_000)
  pool.add("beta")
  _ = pool.deliver(2)
  pool.bench.set_limit("acme", 0)
  _ = pool.deliver(3)
  pool.bench.set_limit("acme", none)
  expect pool.deliver(10).find("acme") == 7
}

// ## No lost place

test "an account that touches its limit with every job still gets its weighted share" {
  set_time_limit(120s)
  var pool = any_pool(workers: 1)
  pool.bench.set_weight("acme", 3)
  pool.bench.set_limit("acme", 1)
  for name in ["acme", "beta"] { pool.add(name) }
  expect 73 <= turns(pool.deliver(100), "acme") <= 77
}

test "a limit that's above an account's share costs it nothing" {
  set_time_limit(120s)
  var pool = any_pool(workers: 4)
  pool.bench.set_limit("acme", 3)
  for name in ["acme", "beta"] { pool.add(name) }
  expect 95 <= turns(pool.deliver(200), "acme") <= 105
}

test "an account gets all that its limit allows, and the others divide the rest by weight" {
  set_time_limit(120s)
  var pool = any_pool(workers: 8)
  pool.bench.set_weight("acme", 9)
  pool.bench.set_limit("acme", 2)
  pool.bench.set_weight("gamma", 2)
  for name in ["acme", "beta", "gamma"] { pool.add(name) }
  order = pool.deliver(240)
  expect 55 <= turns(order, "acme") <= 61
  expect 55 <= turns(order, "beta") <= 65
  expect 115 <= turns(order, "gamma") <= 125
}

test "two accounts that keep touching their limits each get their weighted share" {
  set_time_limit(120s)
  var pool = any_pool(workers: 2)
  for name in ["acme", "beta"] {
    pool.bench.set_weight(name, 3)
    pool.bench.set_limit(name, 1)
  }

  for name in ["acme", "beta", "gamma"] { pool.add(name) }
  order = pool.deliver(70)
  for name in ["acme", "beta"] { expect 29 <= turns(order, name) <= 31 }
}

test "an account at its limit keeps what it was owed from waiting behind long jobs" {
  set_time_limit(120s)
  var pool = any_pool(workers: 2)
  for (name, ms) in [("acme", 500), ("beta", 10_000), ("gamma", 10_000)] {
    pool.bench.set_limit(name, 1)
    pool.add(name, ms)
  }

  _ = pool.deliver(150)
  used = pool.bench.report("used")
  expect used[0] >= used[1] - 10_000 and used[0] >= used[2] - 10_000
}

test "an account that comes back from its limit isn't put behind another that just has" {
  var pool = Pool { bench: each(LimitLevel.all).bench(), workers: 3, in_rounds: true }
  pool.add("t0")
  for (name, weight, ms) in [("t1", 3, 500), ("t2", 9, 500), ("t3", 2, 502)] {
    pool.bench.set_weight(name, weight)
    pool.bench.set_limit(name, 1)
    pool.add(name, ms)
  }

  _ = pool.deliver(60)
  expect pool.bench.report("used")[2] >= (pool.bench.now - Moment.epoch()).ms() * 9 / 10
}

// README.md gives these figures. Its share is 60.
test "if a rival's turn outlasts the allowance, one that keeps touching its limit gets less" {
  (ms, expected) = each((100, 59), (1_000, 54), (10_000, 52))
  var pool = Pool { workers: 3 }
  for (name, weight, limit) in [("acme", 9, some(2)), ("beta", 2, some(1)), ("gamma", 1, none)] {
    pool.bench.set_weight(name, weight)
    pool.bench.set_limit(name, limit)
    pool.add(name, ms)
  }

  expect turns(pool.deliver(90), "acme") == expected
}

// README.md gives these figures. Any turn that acme gets while ann's job is running goes to bo, and
// she then has to wait until zeta has caught up with his long job.
test "a limited user gets far less than her share if a colleague's long jobs use up the customer's" {
  set_time_limit(120s)
  (limit, ann_seconds) = each(("1", 3), ("default", 20))
  var pool = Pool { workers: 4 }
  expect pool.bench.send("LIMIT acme ann {limit}") == "OK"
  for (owner, ms) in [("acme ann", 50), ("acme bo", 1_000), ("zeta zed", 50)] {
    pool.bench.put_jobs(owner, 5, ms)
  }

  while pool.bench.now < Moment.epoch() + 20s { _ = pool.deliver(1) }
  expect pool.bench.report("used").all(used => (used - 40_000).abs() <= 2_000)
  expect (pool.bench.figures("USERS acme", "used")[0] - ann_seconds * 1_000).abs() <= 1_000
}

// ## Any limits

type Workers = Int where 1 <= it <= 6
type Weight = Int where 1 <= it <= 9
type Limit = Int where 1 <= it <= 4
type Length = Int where 500 <= it <= 1_000
data Tenant { weight: Weight, limit: Limit?, ms: Length }
type Tenants = List<Tenant> where 2 <= it.size <= 4

fn pool_of(tenants: Tenants, level: LimitLevel, workers: Workers, in_rounds: Bool) -> Pool {
  var pool = Pool { bench: level.bench(), workers, in_rounds }
  for i, tenant in tenants {
    pool.bench.set_weight("t{i}", tenant.weight)
    if tenant.limit is some(limit) { pool.bench.set_limit("t{i}", limit) }
    pool.add("t{i}", tenant.ms)
  }

  pool
}

// Hands the workers out by weight, a thousandth at a time, to those who are below their limits.
fn fair_thousandths(tenants: Tenants, workers: Workers) -> List<Int> {
  var parts = List.filled(tenants.size, 0)
  for _ in 0..workers * 1_000 {
    open = List
      .filled_by(tenants.size, i => i)
      .filter(i => parts[i] < (tenants[i].limit else workers) * 1_000)
    parts[open.min_by(i => parts[i] * 2_520 / tenants[i].weight) else break] += 1
  }

  parts
}

test "each account gets about its weighted share, or all that its limit allows if that's less" (
  tenants: Tenants,
  level: LimitLevel,
  workers: Workers,
  in_rounds: Bool,
) {
  set_time_limit(120s)
  var pool = pool_of(tenants, level, workers, in_rounds)
  _ = pool.deliver(20 * workers)

  // Each may be a tenth short, and have a job for each worker that's yet to be run or recorded.
  (used, ms) = (pool.bench.report("used"), (pool.bench.now - Moment.epoch()).ms())
  for i, part in fair_thousandths(tenants, workers) {
    // As rule 10 in NOTES.md says, it may be more if a light rival's turn outlasts its allowance.
    is_covered = tenants.all(rival => tenants[i].weight <= workers * rival.weight)
    tenths = if is_covered or tenants[i].limit is none { 9 } else { 7 }
    expect used[i] >= part * ms / 1_000 * tenths / 10 - (1 + part.ceil_div(1_000)) * 1_000
  }
}

// At equal weights, so that each second of credit is a second of work.
test "however long the limits were in force, nobody is owed more than a second for each job" (
  drawn: Tenants,
  level: LimitLevel,
  workers: Workers,
  in_rounds: Bool,
  extra: u8,
) {
  set_time_limit(120s)
  tenants: Tenants = drawn.map(tenant => Tenant { ..tenant, weight: 1 })
  var pool = pool_of(tenants, level, workers, in_rounds)
  _ = pool.deliver(60 + Int(extra) % 8)
  for i in 0..tenants.size { pool.bench.set_limit("t{i}", none) }
  pool.add("zeta")
  while pool.bench.busy_workers() > 0 { pool.end_next_job() }

  // One worker now evens them out. Even without limits, two may be a job apart for each worker.
  before = pool.bench.report("used")
  pool.workers = 1
  _ = pool.deliver(40)
  after = pool.bench.report("used")
  gains = List.filled_by(after.size, i => after[i] - before[i]).sorted()
  expect gains[gains.size - 1] - gains[0] <= (workers + 2) * 1_000
}
