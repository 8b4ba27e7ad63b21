// Which jobs a limit holds back. These tests look only at replies.
import ./bench { Bench, bench_after, LimitLevel }

// Sends this many TAKEs, and returns the job that each got, or 0 for none.
fn takes(edit bench: Bench, count: Size) -> List<Int> {
  List.filled_by(count, _ => bench.send("TAKE").words().get(1)?.to_int() else 0)
}

test "a customer at its limit leaves the other workers to other customers" {
  var bench = bench_after(["LIMIT acme 2"])
  bench.put_jobs("acme ann", 5, 1)
  expect takes(edit bench, 3) == [1, 2, 0]
  expect bench.send("REPORT").ends_with(" ready=3 running=2 delayed=0 limit=2")
  expect bench.send("USERS acme").ends_with(" ready=3 running=2 delayed=0")
  bench.put_jobs("beta bo", 1, 1)
  expect takes(edit bench, 2) == [6, 0]
}

test "a job is only eligible while both its customer and its user are below their limits" {
  var bench = bench_after(["LIMIT acme 3", "LIMIT acme ann 1"])
  for owner in ["acme ann", "acme bo"] { bench.put_jobs(owner, 3, 1) }
  expect bench.state.startable_jobs() == 3
  expect takes(edit bench, 4) == [1, 4, 5, 0]
  _ = bench.send("ACK 4 1")
  expect takes(edit bench, 1) == [6]
  _ = bench.send("ACK 5 1")
  expect takes(edit bench, 1) == [0]
  bench.put_jobs("beta bo", 1, 1)
  expect takes(edit bench, 1) == [7]
  _ = bench.send("ACK 1 1")
  expect takes(edit bench, 1) == [2]
  expect bench.figures("USERS acme", "limit") == [1]
}

test "lowering a limit stops nothing, and no more start until the account is below it" {
  var bench = Bench.new()
  bench.put_jobs("acme ann", 5, 1)
  _ = takes(edit bench, 3)
  expect bench.send("LIMIT {each("acme", "acme ann")} 1") == "OK"
  for job in 1..=3 {
    expect takes(edit bench, 1) == [0]
    expect bench.send("TOUCH {job} 1") == "OK 1" and bench.send("ACK {job} 1") == "OK 1"
  }

  expect takes(edit bench, 2) == [4, 0]
}

test "a delayed job doesn't count toward a limit, and keeps its order while it's held back" {
  var bench = bench_after(["LIMIT {each("acme", "acme ann")} 1"])
  bench.put_jobs("acme ann", 3, 1)
  _ = takes(edit bench, 1)
  _ = bench.send("FAIL 1 1")
  expect takes(edit bench, 1) == [2]
  bench.wait(1s)
  expect takes(edit bench, 1) == [0] and bench.send("JOB 1") == "OK acme ann ready 1"
  _ = bench.send("ACK 2 1")
  expect takes(edit bench, 2) == [1, 0]
}

test "a limit opens an account as a weight does, and one that's refused opens none" {
  var bench = Bench.new()
  bench.policy.max_users = 1
  for limit in ["-1", "1000001", "none"] { expect bench.send("LIMIT acme {limit}") == "ERR bad" }
  expect bench.send("REPORT") == "OK 0"

  expect bench.send("LIMIT acme 5 5") == "OK" and bench.send("LIMIT acme bo 1") == "ERR quota"
  figures = "weight=1 used=0 share=0 ahead=0 charged=0 ready=0 running=0 delayed=0"
  expect bench.send("REPORT") == "OK 1\nacme {figures}"
  expect bench.send("USERS acme") == "OK 1\n5 {figures} limit=5"
}

test "the default limit is for customers without their own, which may be higher or lower" {
  var bench = Bench.new()
  bench.policy.max_running = 2
  for line in [
    "LIMIT high 3",
    "LIMIT low 1",
    "LIMIT plain 0",
    "LIMIT plain default",
    "WEIGHT new 1",
  ] {
    _ = bench.send(line)
  }

  expect bench.figures("REPORT", "limit") == [3, 1, 2, 2]
  for customer in ["high", "low", "new", "plain"] { bench.put_jobs("{customer} ann", 4, 1) }
  _ = takes(edit bench, 9)
  expect bench.figures("REPORT", "running") == [3, 1, 2, 2]
  expect bench.figures("USERS high", "limit").is_empty()
}

test "a pause ends a share once nothing is running, however little time has been recorded" {
  var bench = each(LimitLevel.all).bench()
  for name in ["busy", "other"] { bench.put(name, 5, 1) }
  running = bench.take_jobs(2)
  bench.set_limit("other", 0)
  bench.wait(4s)
  bench.acknowledge(running[1..])
  bench.wait(10s)
  bench.set_limit("other", none)
  bench.wait(2s)
  bench.set_limit("other", 0)
  bench.wait(10s)
  bench.acknowledge(running[..1])
  expect bench.report("share") == [25_000, 5_000]
}
