// What an account is given when it comes while others' jobs are running.
import ./bench { Bench, bench_after, Held, Level }
import ./commands
import ./labels { Owner }
import ./protocol

test "a newcomer gets no credit and no share for jobs that ran without TOUCH before it came" {
  (lease, time) = each((30s, 10s), (1h, 50m))
  earlier_jobs = each(0, 1)
  var bench = Bench(each(Level.all))
  bench.policy.lease = lease
  bench.put("other", earlier_jobs, 1_000)
  _ = bench.work(earlier_jobs)

  bench.put("busy", 50, 1_000)
  running = bench.take_jobs(4)
  bench.wait(time)
  bench.put("other", 50, 1_000)
  bench.acknowledge(running)

  expect bench.figure("busy", "used") == 4 * time.ms()
  expect bench.figure("other", "share") - earlier_jobs * 1_000 <= 2_000
  expect bench.turns_of("busy", 6) >= 1
}

test "a newcomer isn't put behind, and its coming renews no lease" {
  var bench = Bench.new()
  bench.put_jobs("acme ann", 50, 1_000)
  running = bench.take_jobs(4)
  bench.wait(10s)
  bench.put_jobs("zeta ann", 1, 1_000)
  expect bench.take_jobs(2).any(held => held.owner == "zeta ann")

  bench.wait(20s - 1ms)
  for held in running {
    expect bench.send("ATTEMPT {held.id}").starts_with("OK running ")
  }

  bench.wait(1ms)
  for held in running {
    expect bench.send("ATTEMPT {held.id}") == "OK expired 1000 30000"
  }
}

test "more running jobs than fit in a batch are all recorded before an account joins" {
  var bench = bench_after(["PUT zeta ann 1", "TAKE", "FAIL 1 1"])
  bench.put_jobs("acme ann", 201, 1)
  _ = bench.take_jobs(201)
  if each(true, false) {
    bench.wait(1s)
  } else {
    bench.now += 1s
    bench.put_jobs("zeta ann", 1, 1)
  }

  expect bench.figures("REPORT", "ready") == [0, 1]
  expect bench.figures("REPORT", "used") == [201_000, 1]
  expect bench.figures("REPORT", "share") == [201_000, 1]
}

test "a newcomer that comes before a late timer gets nothing from a lease that has run out" {
  var bench = bench_after(["PUT acme ann a", "TAKE"])
  bench.now += 1h
  bench.put_jobs("zeta ann", 1, 1)
  expect bench.send("ATTEMPT 1 1") == "OK expired 1000 30000"
  expect bench.figures("REPORT", "share") == [30_000, 0]
}

test "a newcomer gets no share of a job that was delivered after the clock was set back" {
  var bench = Bench.new()
  bench.wait(2h)
  bench.put_jobs("acme ann", 1, 1)
  bench.wait(-1h)
  _ = bench.take_job()
  bench.wait(10s)
  for line in ["PUT zeta ann a", "ACK 1 1"] { _ = bench.send(line) }
  expect bench.figures("REPORT", "share") == [10_000, 0]
}

test "a PUT isn't held up if the clock is set back after it arrives" {
  var bench = bench_after(["PUT acme ann a", "TAKE"])
  zeta = Owner { customer: "zeta", user: "ann" }
  put = protocol.Command.put(zeta, "x")
  reply = commands.run(
    edit bench.state,
    put,
    arrived: bench.now + 1h,
    now: bench.now,
    bench.policy,
    batch: 1,
  )
  expect reply == "OK 2"
}

// ## Any history

type Arrival = first_time | after_idling | by_retry
type Workers = Int where 1 <= it <= 6
type Pause = Int where 1 <= it <= 3_500
type WorkerAction = carry_on | touch | start_another
data Step { pause: Pause, worker: u8, action: WorkerAction }
type Steps = List<Step> where it.size <= 8

// The sixth failure delays a job for this long, which is time for any Steps and a last Pause.
const sixth_delay = 32s

fn fail_six_times(edit bench: Bench, name: Str) {
  bench.put(name, 1, 1_000)
  for failures in 0..6 {
    bench.wait(sixth_delay * failures)
    held = bench.take_job()
    expect bench.send("FAIL {held.id}").starts_with("OK")
  }
}

// Returns the attempts that are running at the end.
fn keep_busy(edit bench: Bench, workers: Workers, steps: Steps) -> List<Held> {
  var running = bench.take_jobs(workers)
  for step in steps {
    bench.wait(step.pause * 1ms)
    worker = Int(step.worker) % workers
    match step.action {
      :carry_on => {}
      :touch => expect bench.send("TOUCH {running[worker].id}").starts_with("OK")
      :start_another => {
        bench.acknowledge([running[worker]])
        running[worker] = bench.take_job()
      }
    }
  }

  running
}

// This knows nothing of when the queue records time. No time passes between the arrival and the
// acknowledgments, so the newcomer is owed nothing.
test "however an account comes, it starts level, to within a second for each running job" (
  level: Level,
  arrival: Arrival,
  workers: Workers,
  steps: Steps,
  last_pause: Pause,
) {
  var bench = Bench(level)
  bench.policy.lease = 1h
  match arrival {
    :first_time => bench.set_weight("other", 1)
    :after_idling => {
      bench.put("other", 1, 1_000)
      _ = bench.work(1)
    }
    :by_retry => {
      fail_six_times(edit bench, "other")
      bench.wait(sixth_delay - (steps.sum(step => step.pause) + last_pause) * 1ms)
    }
  }

  bench.put("busy", 30, 1_000)
  share_before = bench.figure("other", "share")
  running = keep_busy(edit bench, workers, steps)
  bench.wait(last_pause * 1ms)
  bench.put("other", 10, 1_000)
  bench.acknowledge(running)

  expect bench.figure("other", "share") - share_before <= workers * 1_000 / 2

  order = bench.work(workers + 2)
  expect order[..2].has(bench.owner("other"))
  expect order.has(bench.owner("busy"))
}
