// What an account is owed when it keeps only one job queued, as a workflow does.
import ./bench { Bench, bench_after, Held, Level }

// Has one worker run a job, and returns whose it was. If the job is a step of the workflow, the
// next step is put just before it's acknowledged.
fn run_job(edit bench: Bench, workflow: Str) -> Text {
  held = bench.take_job()
  bench.wait(held.ms * 1ms)
  if held.name == workflow { bench.put(workflow, 1, held.ms) }
  bench.acknowledge([held])
  held.name
}

// Runs jobs up to the next one that isn't the workflow's, and returns how many steps came first.
fn steps_in_a_row(edit bench: Bench, workflow: Str) -> Size {
  var steps = 0
  while run_job(edit bench, workflow) == workflow { steps += 1 }
  steps
}

test "a workflow's next step goes ahead of a customer that has had more" {
  var bench = bench_after(["PUT big ann part 1", "PUT big ann part 2", "PUT small bo step 1"])
  expect bench.send("TAKE") == "RUN 1 1 big ann 30000 part 1"
  bench.wait(2_002ms)
  expect bench.send("ACK 1 1") == "OK 2002"
  expect bench.send("TAKE") == "RUN 3 1 small bo 30000 step 1"
  expect bench.send("PUT small bo step 2") == "OK 4"
  bench.wait(2ms)
  expect bench.send("ACK 3 1") == "OK 2"
  expect bench.send("TAKE") == "RUN 4 1 small bo 30000 step 2"
}

test "a workflow of short steps gets its weighted share beside an import" {
  set_time_limit(120s)
  weight = each(1, 3)
  var bench = Bench(each(Level.all))
  bench.set_weight("other", weight)
  bench.put("busy", 20, 1_000)
  bench.put("other", 1, 10)
  expect run_job(edit bench, "other") == "busy"
  for _ in 0..3 {
    expect (steps_in_a_row(edit bench, "other") - 100 * weight).abs() <= 1
  }
}

test "holding one job while other workers come and go saves up no credit" {
  var bench = Bench(each(Level.all))
  bench.put("other", 1, 1_000)
  held = bench.take_job()
  bench.put("busy", 200, 1_000)
  for second in 1..=20 {
    running = bench.take_jobs(4)
    bench.wait(1s)
    if second == 20 { bench.put("other", 100, 1_000) }
    bench.acknowledge(running)
  }

  bench.acknowledge([held])
  expect bench.turns_of("busy", 10) >= 1
}

test "a workflow isn't owed time that nobody was waiting for" {
  var bench = Bench.new()
  bench.put_jobs("acme ann", 4, 1)
  running = bench.take_jobs(4)
  bench.put_jobs("zeta ann", 1, 250)
  for _ in 0..80 { _ = run_job(edit bench, "zeta") }

  for owner in ["acme ann", "zeta ann"] { bench.put_jobs(owner, 10, 1_000) }
  bench.acknowledge(running)
  expect bench.turns_of("acme", 4) == 2
}

test "an account that goes idle is no longer owed anything" {
  var bench = Bench.new()
  bench.put_jobs("acme ann", 10, 1_000)
  bench.put_jobs("zeta ann", 1, 10)
  expect bench.work(2) == ["acme ann", "zeta ann"]
  bench.put_jobs("zeta ann", 10, 10)
  expect bench.work(1) == ["acme ann"]
}

// ## Newcomers

// Returns a queue in which zeta is owed 20 seconds, and the attempt at its only job.
fn bench_with_zeta_owed() -> (Bench, Held) {
  var bench = Bench.new()
  bench.put_jobs("acme ann", 5, 20_000)
  bench.put_jobs("zeta ann", 1, 1_000)
  _ = bench.work(1)
  held = bench.take_job()
  (bench, held)
}

test "a newcomer takes turns with a workflow that's catching up, whenever in a step it comes" {
  var (bench, held) = bench_with_zeta_owed()
  bench.wait(each(0s, 5s))
  for owner in each(["new ann", "zeta ann"], ["zeta ann", "new ann"]) {
    bench.put_jobs(owner, if owner == "new ann" { 10 } else { 1 }, 1_000)
  }

  bench.acknowledge([held])
  for _ in 0..5 {
    pair = List.filled_by(2, _ => run_job(edit bench, "zeta"))
    expect pair.sorted() == ["new", "zeta"]
  }
}

test "newcomers don't inherit what was owed to an account that then goes idle" {
  var (bench, held) = bench_with_zeta_owed()
  for owner in ["new1 ann", "new2 ann"] { bench.put_jobs(owner, 10, 1_000) }
  bench.acknowledge([held])
  expect bench.work(3) == ["new1 ann", "new2 ann", "acme ann"]
}

test "an account that comes back while a workflow runs a step still owes it" {
  var bench = bench_after(["PUT acme ann 1000", "PUT zeta ann 100"])
  _ = bench.work(1)
  held = bench.take_job()
  bench.put_jobs("acme ann", 1, 1_000)
  bench.wait(100ms)
  bench.put_jobs("zeta ann", 1, 100)
  bench.acknowledge([held])
  expect steps_in_a_row(edit bench, "zeta") == 10
}

// ## Any workflow

type Workers = Int where 1 <= it <= 4
type Lengths = List<Length> where 1 <= it.size <= 3
type Length = Int where 1 <= it <= 999
type Weight = Int where 1 <= it <= 4

// When the owner puts its next job: they're all there from the start, or it's put as soon as the
// last is delivered, or only when a worker is about to finish a job or ask for one. Or it's put
// after the delivery, and is then cancelled and put again whenever the owner has one running.
type Supply = all_at_once | after_delivery | just_in_time | replaced

data Load { level: Level, weight: Weight, workers: Workers, busy_ms: Lengths, other_ms: Lengths }

const deliveries = 30

// Returns whose the jobs were, in the order that they were delivered.
fn order_of_jobs(load: Load, supply: Supply) -> List<Text> {
  var bench = Bench(load.level)
  bench.set_weight("other", load.weight)
  bench.put("busy", deliveries + 1, 0)
  bench.put("other", if supply is :all_at_once { deliveries + 1 } else { 1 }, 0)

  // A lone worker's jobs are longer. With several, a PUT would record long jobs' time early, which
  // can fairly change the order.
  unit = if load.workers == 1 { 25ms } else { 1ms }
  var order = List<Text>(), cancelled = 0
  for _ in 0..deliveries {
    if bench.busy_workers() == load.workers {
      next = bench.wait_for_next_end()
      if supply is :replaced and bench.figure("other", "running") > 0 {
        latest = deliveries + 1 + order.count(name => name == "other") + 1 + cancelled
        expect bench.send("CANCEL {latest}") == "OK"
        cancelled += 1
      }

      top_up(edit bench)
      bench.acknowledge([next])
    }

    top_up(edit bench)
    held = bench.take_job()
    if supply is :after_delivery | :replaced { top_up(edit bench) }

    lengths = if held.name == "busy" { load.busy_ms } else { load.other_ms }
    bench.keep_busy(held, lengths[order.size % lengths.size] * unit)
    order.push(held.name)
  }

  order
}

fn top_up(edit bench: Bench) {
  if bench.figure("other", "ready") == 0 { bench.put("other", 1, 0) }
}

// This knows nothing of how the queue chooses.
test "an account that keeps one job queued is served just as if it had queued them all" (
  load: Load,
  is_late: Bool,
) {
  supply: Supply = if is_late { :just_in_time } else { :after_delivery }
  expect order_of_jobs(load, supply) == order_of_jobs(load, :all_at_once)
}

test "an account that replaces its queued job while another runs is served just the same" (
  load: Load,
) {
  expect order_of_jobs(load, :replaced) == order_of_jobs(load, :all_at_once)
}

type Seconds = Int where 0 <= it <= 6

// The busy account has all the workers while the other waits, and then all but one while the other
// has nothing ready. No worker asks for a job in that time.
test "an account keeps what it was owed while it holds a job, and doesn't add to it" (
  level: Level,
  workers: Workers,
  waiting: Seconds,
  holding: Seconds,
  touches: Bool,
) {
  var bench = Bench(level)
  bench.put("busy", workers + 2, 1_000)
  running = bench.take_jobs(workers + 1)
  bench.put("other", 1, 1_000)
  bench.wait(waiting * 1s)
  bench.acknowledge(running[..1])
  held = bench.take_job()
  expect held.name == "other"

  for _ in 0..holding {
    bench.wait(1s)
    if touches {
      for each in running[1..] { _ = bench.send("TOUCH {each.id}") }
    }
  }

  bench.put("other", 50, 1_000)
  bench.acknowledge(running[1..])
  bench.acknowledge([held])

  var turns = 0
  while bench.turns_of("other", 1) == 1 { turns += 1 }
  owed = waiting * (workers + 1)
  expect owed <= turns <= owed + workers + 1
}
