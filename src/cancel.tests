// What CANCEL does to a job, and to its owner's account. These tests look only at replies.
import ./bench { Bench, bench_after, Level, LimitLevel }

test "a cancelled job stops counting, and is never delivered" {
  var bench = bench_after(["PUT acme ann a", "PUT acme ann b", "PUT acme ann c"])
  expect bench.send("CANCEL 2") == "OK"
  expect bench.send("JOB 2") == "OK acme ann cancelled 0"
  for report in ["REPORT", "USERS acme"] {
    expect bench.send(report).ends_with(" charged=0 ready=2 running=0 delayed=0")
  }

  expect bench.send("TAKE") == "RUN 1 1 acme ann 30000 a"
  expect bench.send("TAKE") == "RUN 3 1 acme ann 30000 c"
  expect bench.send("TAKE") == "NONE"
  expect bench.send("PUT acme ann d") == "OK 4"
}

test "a job that's finished or unknown can't be cancelled" {
  var bench =
    bench_after(["PUT acme ann a", "PUT acme ann b", "TAKE", "TAKE", "ACK 1 1", "DROP 2 1"])
  for (request, reply) in [
    ("CANCEL 1", "ERR ended"),
    ("CANCEL 2", "ERR ended"),
    ("JOB 1", "OK acme ann done 1"),
    ("JOB 2", "OK acme ann dropped 1"),
    ("CANCEL 3", "ERR missing"),
    ("CANCEL 0", "ERR missing"),
    ("CANCEL x", "ERR bad"),
    ("CANCEL -1", "ERR bad"),
    ("CANCEL", "ERR args"),
    ("CANCEL 1 1", "ERR args"),
  ] {
    expect bench.send(request) == reply
  }
}

test "cancelling a job in any stage makes room in the backlog, and only once" {
  var bench = Bench.new()
  bench.policy.backlog_mb = 1
  put = "PUT acme ann {"x".repeat(65_536)}"
  for job in 1..=15 { expect bench.send(put) == "OK {job}" }
  stage = each("ready", "running", "delayed")
  if stage != "ready" {
    for _ in 1..=7 { _ = bench.send("TAKE") }
  }

  if stage == "delayed" { _ = bench.send("FAIL 7 1") }
  expect bench.send(put) == "ERR quota"
  for _ in 0..2 { expect bench.send("CANCEL 7") == "OK" }
  expect bench.send(put) == "OK 16"
  expect bench.send(put) == "ERR quota"
}

test "a running job is charged up to its CANCEL, and its worker is told that it has ended" {
  ms = each(300, 4_000)
  var bench = bench_after(["PUT acme ann a", "TAKE"])
  bench.wait(ms * 1ms)
  expect bench.send("CANCEL 1") == "OK"
  for pause in [0s, 2h] {
    bench.wait(pause)
    for verb in ["TOUCH", "ACK", "FAIL", "DROP"] { expect bench.send("{verb} 1 1") == "ERR ended" }
    expect bench.send("CANCEL 1") == "OK" and bench.send("TAKE") == "NONE"
    expect bench.send("JOB 1") == "OK acme ann cancelled 1"
    expect bench.send("ATTEMPT 1 1") == "OK cancelled 1000 {ms}"
    for report in ["REPORT", "USERS acme"] {
      expect bench.send(report).ends_with(" ahead=0 charged={ms} ready=0 running=0 delayed=0")
    }
  }
}

test "a cancelled retry isn't tried again, and its failed attempt stays as it was" {
  var bench = bench_after(["PUT acme ann a", "TAKE"])
  bench.wait(70ms)
  _ = bench.send("FAIL 1 1")
  bench.wait(each(0s, 1s))
  expect bench.send("CANCEL 1") == "OK"
  expect bench.send("REPORT").ends_with(" charged=70 ready=0 running=0 delayed=0")
  expect bench.send("FAIL 1 1") == "OK 70"
  bench.wait(2h)
  expect bench.send("TAKE") == "NONE"
  expect bench.send("ATTEMPT 1 1") == "OK failed 1000 70"
}

test "a lease that ran out before the CANCEL is charged to its deadline, even if the timer is late" {
  var bench = bench_after(["PUT acme ann a", "PUT acme ann b", "TAKE"])
  bench.now += each(30s, 1h)
  expect bench.send("CANCEL 1") == "OK"
  expect bench.send("JOB 1") == "OK acme ann cancelled 1"
  expect bench.send("ATTEMPT 1 1") == "OK expired 1000 30000"
  expect bench.send("REPORT").ends_with(" charged=30000 ready=1 running=0 delayed=0")
}

test "a cancelled job is forgotten a week after its first CANCEL" {
  var bench = bench_after(["PUT acme ann a"])
  if each(true, false) { _ = bench.send("TAKE") }
  bench.now += each(10s, 1h)
  expect bench.send("CANCEL 1") == "OK"
  bench.wait(168h - 1ms)
  expect bench.send("CANCEL 1") == "OK"
  report = bench.send("REPORT")

  bench.wait(1ms)
  for line in ["JOB 1", "CANCEL 1", "ATTEMPT 1 1"] { expect bench.send(line) == "ERR missing" }
  expect bench.send("REPORT") == report
  expect bench.send("PUT acme ann b") == "OK 2"
}

// ## Shares and places

test "one that cancels its last job keeps its share of the time until then, and gets none after" {
  (is_running, busy_jobs) = (each(false, true), each(4, 250))
  var bench = Bench(each(Level.all))
  bench.put("busy", busy_jobs, 1)
  running = bench.take_jobs(busy_jobs)
  bench.put("other", 1, 1)
  if is_running { _ = bench.take_job() }
  bench.wait(10s)
  expect bench.send("CANCEL {busy_jobs + 1}") == "OK"
  bench.wait(10s)
  bench.acknowledge(running)

  workers = busy_jobs + if is_running { 1 } else { 0 }
  expect bench.figure("other", "share") == workers * 10_000 / 2
}

test "one that cancels its only job after waiting has gone idle, and is no longer owed anything" {
  var bench = Bench(each(Level.all))
  bench.put("busy", 20, 1_000)
  running = bench.take_jobs(4)
  bench.put("other", 1, 1_000)
  bench.wait(10s)
  expect bench.send("CANCEL 21") == "OK"
  bench.put("other", 20, 1_000)
  bench.acknowledge(running)
  expect bench.turns_of("other", 10) == 5
}

test "one that cancels a job and still has others ready keeps what it's owed" {
  var bench = Bench(each(Level.all))
  bench.put("busy", 20, 1_000)
  running = bench.take_jobs(1)
  bench.put("other", 20, 1_000)
  bench.wait(10s)
  bench.acknowledge(running)
  expect bench.send("CANCEL 21") == "OK"
  expect bench.turns_of("other", 10) == 10
}

test "cancelling a running job brings an account back from its limit with no credit" {
  var bench = each(LimitLevel.all).bench()
  bench.set_limit("other", 1)
  bench.put("other", 20, 1_000)
  _ = bench.take_job()
  bench.put("busy", 20, 1_000)
  running = bench.take_jobs(4)
  bench.wait(10s)
  expect bench.send("CANCEL 1") == "OK"
  bench.acknowledge(running)
  expect bench.turns_of("other", 10) is 5 | 6
}

test "a place that's kept by a CANCEL is lost to another's delivery, and doesn't go on gaining" {
  misses_delivery = each(false, true)
  var bench = each(LimitLevel.users, LimitLevel.sole_users).bench()
  bench.put("other", 2, 1_000)
  held = bench.take_job()
  bench.put("busy", 40, 1_000)
  bench.set_limit("other", 1)
  running = bench.take_jobs(4)
  bench.set_limit("other", none)
  bench.wait(2s)  // It waits with one worker to its rival's four, so it's owed six seconds.

  expect bench.send("CANCEL 2") == "OK"
  bench.wait(10s)
  if misses_delivery { bench.acknowledge(bench.take_jobs(1)) }
  bench.put("other", 40, 1_000)
  bench.acknowledge(running + [held])

  var turns = 0
  while bench.turns_of("other", 1) == 1 { turns += 1 }

  // Its first second out of line counts as waiting, which adds one for each of the rival's jobs.
  expect turns == if misses_delivery { 0 } else { 6 + 4 }
}

// The model's runs seldom reach this.
test "one that joined level with another's kept place can't make that its own by a CANCEL" {
  var bench = bench_after(["PUT beta ann 1000", "TAKE"])
  bench.put_jobs("acme ann", 20, 1_000)
  running = bench.take_jobs(4)
  bench.put_jobs("zeta ann", 1, 1_000)
  bench.wait(10s)
  bench.acknowledge(running)
  expect bench.send("TAKE") == "RUN 22 1 zeta ann 30000 1000"

  for line in ["PUT beta ann 1000", "ACK 22 1", "CANCEL 23"] {
    expect bench.send(line).starts_with("OK")
  }

  bench.put_jobs("beta ann", 10, 1_000)
  expect bench.turns_of("beta", 10) == 5
}
