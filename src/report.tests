import sim
import ./bench { Bench, bench_after, Held, Level }

test "a report sets the time that each received beside its weighted share" {
  var bench = bench_after(["WEIGHT zeta 3", "WEIGHT idle 9", "PUT acme ann 400", "PUT zeta bo 1"])
  _ = bench.work(1)
  _ = bench.send("TAKE")
  expect bench.send("REPORT").lines() == [
    "OK 3",
    "acme weight=1 used=400 share=100 ahead=300 charged=400 ready=0 running=0 delayed=0",
    "idle weight=9 used=0 share=0 ahead=0 charged=0 ready=0 running=0 delayed=0",
    "zeta weight=3 used=0 share=300 ahead=-300 charged=1000 ready=0 running=1 delayed=0",
  ]
}

test "nobody is owed time from while they were idle" {
  var bench = Bench.new()
  bench.put_jobs("acme ann", 20, 100)
  _ = bench.work(10)
  bench.put_jobs("zeta ann", 20, 100)
  _ = bench.work(4)
  expect bench.figures("REPORT", "share") == [1_200, 200]
  expect bench.figures("REPORT", "ahead") == [0, 0]
}

test "users' shares divide their own customer's time, at the weights they had then" {
  var bench = Bench.new()
  for owner in ["acme ann", "acme bo", "zeta ann"] { bench.put_jobs(owner, 20, 100) }
  _ = bench.work(8)
  _ = bench.send("WEIGHT acme bo 3")
  _ = bench.work(8)
  expect bench.figures("USERS acme", "share") == [300, 500]
  expect bench.figures("USERS zeta", "share") == [800]
}

test "fractions of a millisecond add up" {
  var bench = Bench.new()
  for owner in ["a u", "b u", "c u"] { bench.put_jobs(owner, 20, 1) }
  _ = bench.work(30)
  expect bench.figures("REPORT", "share") == [10, 10, 10]
}

test "a new queue has an empty report" {
  var bench = Bench.new()
  expect bench.send("REPORT") == "OK 0"
}

// ## Time that isn't recorded yet

test "one that leaves keeps its share of the jobs that are still running" {
  var bench = Bench(each(Level.all))
  bench.put("busy", 4, 20_000)
  long_jobs = bench.take_jobs(4)
  bench.put("other", 1, 5_000)
  _ = bench.work(1)
  bench.wait(15s)
  bench.acknowledge(long_jobs)

  // For five seconds, it had one worker out of five.
  expect bench.report("ahead") == [7_500, -7_500]
}

test "a last ACK waits for more than one batch of running jobs, unless its lease is nearly over" {
  (time, recorded_jobs) = each((28s, 250), (29s, 200))
  var bench = Bench.new()
  bench.put_jobs("acme ann", 250, 1)
  _ = bench.take_jobs(250)
  bench.put_jobs("zeta ann", 1, time.ms())
  _ = bench.work(1)
  expect bench.figures("REPORT", "share")[1] == (recorded_jobs + 1) * time.ms() / 2
}

test "a new weight doesn't reprice the time that running jobs have already had" {
  var bench = Bench(each(Level.all))
  bench.set_weight("other", 7)
  bench.put("other", 10, 1_000)
  running = bench.take_jobs(4)
  bench.put("busy", 50, 1_000)
  bench.wait(10s)
  bench.set_weight("other", 1)
  bench.acknowledge(running)

  expect bench.report("share") == [5_000, 35_000]
  expect bench.turns_of("busy", 7) == 6
}

// Lets a second pass, and divides the workers' time by weight among those who have work during it.
fn share_a_second(edit bench: Bench, edit shares: [F64; 3]) {
  (ready, running) = (bench.report("ready"), bench.report("running"))
  weights = bench.report("weight")
  active = [0, 1, 2].filter(i => ready[i] + running[i] > 0)
  for i in active {
    shares[i] += F64(running.sum() * 1_000 * weights[i]) / F64(active.sum(each => weights[each]))
  }

  bench.wait(1s)
}

// This knows nothing of when the queue records time. Everything happens on a whole second, so the
// lag of under a second that's allowed doesn't come into it.
test "each share is of the time that passed while its account had work, at the weights of then" (
  level: Level,
) {
  set_time_limit(120s)
  var bench = Bench(level), attempts = List<Held>(), shares = [0.0; 3]
  bench.policy.lease = 5s
  for name in 0..3 { bench.set_weight("{name}", 1) }

  for _ in 0..40 {
    name = "{Sim.below(3)}"
    match Sim.below(10) {
      0 | 1 => bench.put(name, 1, 0)
      2..=4 => if bench.state.ready_jobs > 0 { attempts.push(bench.take_job()) }
      5 | 6 => {
        share_a_second(edit bench, edit shares)
        for held in attempts {
          if Sim.below(4) == 0 { _ = bench.send("TOUCH {held.id}") }
        }
      }
      7 => bench.set_weight(name, 1 + Sim.below(7))
      else => if not attempts.is_empty() {
        verb = ["ACK", "FAIL", "DROP"][Sim.below(3)]
        _ = bench.send("{verb} {attempts[Sim.below(attempts.size)].id}")
      }
    }
  }

  for _ in 0..5 { share_a_second(edit bench, edit shares) }  // The last leases run out.

  // A share is rounded, and an attempt that took no time counts for a millisecond.
  for i, share in bench.report("share") {
    expect (F64(share) - shares[i]).abs() <= F64(1 + attempts.size)
  }
}
