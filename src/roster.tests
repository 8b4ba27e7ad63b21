// Who gets the workers' time. These go through the commands, as a client does.
import random
import ./bench { Bench, bench_after }

test "a small job doesn't wait behind another customer's import" {
  var bench = Bench.new()
  bench.put_jobs("big ann", 100, 1_000)
  bench.put_jobs("small bo", 1, 10)
  expect bench.work(3) == ["big ann", "small bo", "big ann"]
}

test "customers get time in proportion to their weights, however long their jobs are" {
  var bench = bench_after(["WEIGHT acme 3"])
  bench.put_jobs("acme ann", 100, 500)
  bench.put_jobs("zeta ann", 100, 100)
  _ = bench.work(88)
  expect bench.figures("REPORT", "used") == [16_500, 5_500]
  expect bench.figures("REPORT", "weight") == [3, 1]
}

test "users divide their customer's time by weight, and having more users gains it nothing" {
  var bench = bench_after(["WEIGHT acme bo 2"])
  for owner in ["acme ann", "acme bo", "acme cy", "zeta ann"] { bench.put_jobs(owner, 50, 100) }
  _ = bench.work(80)
  expect bench.figures("REPORT", "used") == [4_000, 4_000]
  expect bench.figures("USERS acme", "used") == [1_000, 2_000, 1_000]
}

test "no time is lost to rounding, even with the shortest jobs and the greatest weights" {
  var bench = bench_after(["WEIGHT acme 1000", "WEIGHT zeta 600"])
  for owner in ["acme ann", "zeta ann"] { bench.put_jobs(owner, 100, 1) }
  _ = bench.work(80)
  expect bench.figures("REPORT", "used") == [50, 30]
}

test "estimates spread the workers by weight before any job has ended" {
  var bench = bench_after(["WEIGHT zeta 2"])
  for owner in ["acme ann", "zeta ann"] { bench.put_jobs(owner, 9, 1) }
  for _ in 0..9 { _ = bench.send("TAKE") }
  expect bench.figures("REPORT", "running") == [3, 6]
}

test "a tie goes to whoever joined the line first" {
  var bench = bench_after(["PUT zeta zed 5", "PUT acme bo 5", "PUT acme ann 5"])
  expect bench.work(3) == ["zeta zed", "acme bo", "acme ann"]
}

test "a new weight applies from then on, and doesn't reprice the past" {
  var bench = Bench.new()
  for owner in ["acme ann", "zeta ann"] { bench.put_jobs(owner, 50, 100) }
  _ = bench.work(20)
  expect bench.send("WEIGHT zeta 4") == "OK"
  _ = bench.work(10)
  expect bench.figures("REPORT", "used") == [1_200, 1_800]
}

// ## Idleness

test "a customer or user that was idle, or is new, takes turns and no more" {
  (busy, idle) = each(("acme ann", "zeta ann"), ("acme ann", "acme bo"))
  var bench = Bench.new()
  if each(true, false) {
    bench.put_jobs(idle, 1, 100)
    _ = bench.work(1)
  }

  bench.put_jobs(busy, 100, 100)
  _ = bench.work(50)
  bench.put_jobs(idle, 50, 100)
  expect bench.work(10).count(owner => owner == idle) == 5
}

test "time that nobody else wanted isn't held against a customer" {
  var bench = Bench.new()
  bench.put_jobs("acme ann", 5, 1)
  for _ in 0..5 { _ = bench.send("TAKE") }
  bench.wait(20s)
  for job in 1..=5 { _ = bench.send("ACK {job} 1") }

  for owner in ["zeta ann", "acme ann"] { bench.put_jobs(owner, 10, 100) }
  expect bench.work(10).count(owner => owner == "acme ann") == 5
}

test "going idle for a moment doesn't clear a debt to those who are still waiting" {
  var bench = bench_after(["PUT acme ann 1000"])
  bench.put_jobs("zeta ann", 20, 100)
  expect bench.work(1) == ["acme ann"]
  bench.put_jobs("acme ann", 1, 1_000)
  expect bench.work(12).find("acme ann") == 11
}

test "a refund of high estimates doesn't shut out a customer that joined before it" {
  var bench = bench_after(["PUT acme ann 20000"])
  _ = bench.work(1)
  bench.put_jobs("acme ann", 30, 100)
  for _ in 0..10 { _ = bench.send("TAKE") }
  expect bench.figures("REPORT", "charged") == [220_000]

  bench.put_jobs("zeta ann", 20, 100)
  bench.wait(10ms)
  for job in 2..=11 { _ = bench.send("ACK {job} 1") }
  expect bench.work(11).count(owner => owner == "zeta ann") == 6
}

test "keeping one job running doesn't save up credit" {
  var bench = bench_after(["PUT zeta ann 1", "TAKE"])
  bench.put_jobs("acme ann", 100, 100)
  _ = bench.work(50)
  bench.put_jobs("zeta ann", 50, 100)
  expect bench.work(30).count(owner => owner == "zeta ann") == 15
}

test "a customer that joins while long jobs are running gets no credit for their time so far" {
  var bench = Bench.new()
  bench.put_jobs("acme ann", 20, 100)
  _ = bench.send("TAKE")
  for _ in 0..10 {
    bench.wait(20s)
    _ = bench.send("TOUCH 1 1")
  }

  bench.put_jobs("zeta ann", 20, 100)
  expect bench.work(10).count(owner => owner == "zeta ann") == 5
}

// ## Many workers

// This knows nothing of how the queue chooses. The jobs' lengths are unpredictable, so that the
// estimates are often far out, and a third of the attempts fail.
test "busy customers stay within a few jobs of each other, however late one of them joins" {
  var rng = random.new(each(0..20))
  (workers, longest) = (4, 400)
  var bench = bench_after(["WEIGHT acme 2", "WEIGHT late 1"])
  var at_join = [0, 0, 0]
  for round in 0..200 {
    if round == 100 { at_join = used_per_weight(edit bench) }
    ready = bench.figures("REPORT", "ready")
    for i, customer in ["acme", "late", "zeta"] {
      if customer == "late" and round < 100 { continue }
      if (ready.get(i) else 0) <= workers { bench.put_jobs("{customer} ann", workers + 1, 0) }
    }

    while bench.busy_workers() < workers {
      held = bench.take_job()
      ms = if held.name == "zeta" { 1 + rng.below(100) } else { [5, longest][rng.below(2)] }
      bench.keep_busy(held, ms * 1ms)
    }

    next = bench.wait_for_next_end()
    expect bench.send("{["ACK", "ACK", "FAIL"][rng.below(3)]} {next.id}").starts_with("OK")
  }

  at_end = used_per_weight(edit bench)
  gains = List.filled_by(3, i => at_end[i] - at_join[i]).sorted()
  expect gains[2] - gains[0] <= workers * longest
}

fn used_per_weight(edit bench: Bench) -> [Int; 3] {
  used = bench.figures("REPORT", "used")
  [used[0] / 2, used[1], used[2]]
}

// ## Memory

test "what an earlier version's accounts need is made up at a start, and stays right after it" {
  var roster = Roster.new()
  roster.book(("acme", "ann"), Change { delayed: 2 })
  var earlier = Roster { ..copy roster, needs: Needs {} }
  uncounted = memory.uncounted_in(earlier)
  expect uncounted == roster.needs

  change = Change { delayed: -1, ready: 1 }
  roster.book(("acme", "ann"), change)
  earlier.book(("acme", "ann"), change)
  expect earlier.needs.plus(uncounted) == roster.needs
}
