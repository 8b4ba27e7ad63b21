import ./bench { Bench, bench_after }

test "a user's jobs are delivered in order, once each" {
  var bench = bench_after(["PUT acme ann first job", "PUT acme ann second"])
  expect bench.send("JOB 1") == "OK acme ann ready 0"
  expect bench.send("TAKE") == "RUN 1 1 acme ann 30000 first job"
  expect bench.send("JOB 1") == "OK acme ann running 1"
  expect bench.send("TAKE") == "RUN 2 1 acme ann 30000 second"
  expect bench.send("TAKE") == "NONE"
}

test "an acknowledgment records the time since delivery, and a repeat changes nothing" {
  var bench = bench_after(["PUT acme ann a"])
  bench.wait(1h)
  expect bench.send("ACK 1 1") == "ERR missing"
  _ = bench.send("TAKE")
  bench.wait(250ms)
  expect bench.send("ATTEMPT 1 1") == "OK running 1000 0"
  expect bench.send("ACK 1 2") == "ERR missing"
  expect bench.send("ACK 1 1") == "OK 250"

  bench.wait(1s)
  expect bench.send("ACK 1 1") == "OK 250"
  expect bench.send("ATTEMPT 1 1") == "OK done 1000 250"
  expect bench.send("JOB 1") == "OK acme ann done 1"
  expect bench.send("JOB 2") == "ERR missing"
}

test "an attempt takes at least 1 ms, even if the clock is set back" {
  var bench = bench_after(["PUT acme ann a", "TAKE"])
  bench.wait(each(0s, -1h))
  expect bench.send("ACK 1 1") == "OK 1"
}

test "the estimate is charged at delivery, and the difference is settled at acknowledgment" {
  var bench = bench_after(["PUT acme ann a", "PUT acme bo b", "TAKE", "TAKE"])
  expect bench.figures("REPORT", "charged") == [2_000]
  expect bench.figures("REPORT", "used") == [0]

  bench.wait(300ms)
  _ = bench.send("ACK 1 1")
  expect bench.figures("USERS acme", "charged") == [300, 1_000]

  bench.wait(4s)
  _ = bench.send("ACK 2 1")
  _ = bench.send("ACK 2 1")
  expect bench.figures("USERS acme", "charged") == [300, 4_300]
  expect bench.figures("REPORT", "charged") == [4_600]
  expect bench.figures("REPORT", "used") == [4_600]
}

test "an estimate comes from the user's attempts, or else from the customer's" {
  var bench = Bench.new()
  for (id, owner, time, estimate) in [
    (1, "acme ann", 200ms, 1_000),
    (2, "acme bo", 600ms, 200),
    (3, "acme ann", 600ms, 200),
    (4, "acme ann", 1s, 300),
    (5, "acme bo", 1s, 600),
    (6, "zeta ann", 1s, 1_000),
  ] {
    _ = bench.send("PUT {owner} x")
    _ = bench.send("TAKE")
    expect bench.send("ATTEMPT {id} 1") == "OK running {estimate} 0"
    bench.wait(time)
    _ = bench.send("ACK {id} 1")
  }
}

test "a report lists one group by name, 500 at a time" {
  var bench = bench_after(["PUT acm zed x", "PUT acmes al x"])
  for name in reverse 100..601 { _ = bench.send("PUT acme {name} x") }

  expect bench.figures("USERS acme", "ready").size == 500
  expect bench.send("USERS acme 599").starts_with("OK 1\n600 ")
  expect bench.send("USERS acme 600") == "OK 0"
  expect bench.figures("REPORT acm", "ready") == [501, 1]
  expect bench.send("USERS nobody") == "ERR missing"
}

test "the next page of customers starts after any name, whether or not it's a customer's" {
  var bench = Bench.new()
  for number in 100..=600 { expect bench.send("WEIGHT c{number} 1") == "OK" }
  first_words = bench.send("REPORT").lines().map(line => copy line.cut(' ').0)
  expect first_words[1..] == List.filled_by(500, i => "c{100 + i}")
  expect bench.send("REPORT").starts_with("OK 500\n")
  for after in ["c599", "c5999"] {
    expect bench.send("REPORT {after}").starts_with("OK 1\nc600 ")
  }

  expect bench.send("REPORT c600") == "OK 0" and bench.send("USERS c600") == "OK 0"
  expect bench.send("USERS c601") == "ERR missing"
}

test "a failed attempt is charged, and its job is tried again after a delay that doubles" {
  var bench = bench_after(["PUT acme ann a"])
  for (attempt, delay) in [(1, 1s), (2, 2s), (3, 4s)] {
    expect bench.send("TAKE") == "RUN 1 {attempt} acme ann 30000 a"
    bench.wait(100ms)
    expect bench.send("FAIL 1 {attempt}") == "OK 100"
    bench.wait(delay - 1ms)
    expect bench.send("JOB 1") == "OK acme ann delayed {attempt}"
    expect bench.send("TAKE") == "NONE"
    expect bench.figures("REPORT", "delayed") == [1]
    bench.wait(1ms)
  }

  expect bench.figures("REPORT", "charged") == [300]
  expect bench.send("ATTEMPT 1 2") == "OK failed 100 100"
}

test "a delayed job doesn't hold up the rest, and then goes ahead of its user's later ones" {
  var bench =
    bench_after(["PUT acme ann a", "PUT acme ann b", "PUT acme ann c", "TAKE", "FAIL 1 1"])
  expect bench.send("TAKE") == "RUN 2 1 acme ann 30000 b"
  bench.wait(1s)
  expect bench.send("TAKE") == "RUN 1 2 acme ann 30000 a"
}

test "an attempt that has ended can't end the one after it" {
  var bench = bench_after(["PUT acme ann a", "TAKE", "FAIL 1 1"])
  bench.wait(1s)
  _ = bench.send("TAKE")
  expect bench.send("ACK 1 1") == "ERR ended"
  expect bench.send("FAIL 1 1") == "OK 1"
  expect bench.send("JOB 1") == "OK acme ann running 2"
}

test "a dropped job is charged, and isn't tried again" {
  var bench = bench_after(["PUT acme ann a", "TAKE"])
  bench.wait(70ms)
  expect bench.send("DROP 1 1") == "OK 70"
  bench.wait(2h)
  expect bench.send("TAKE") == "NONE"
  expect bench.send("JOB 1") == "OK acme ann dropped 1"
  expect bench.figures("USERS acme", "charged") == [70]
}

test "more retries than fit in a batch all become ready" {
  var bench = Bench.new()
  bench.put_jobs("acme ann", 201, 1)
  for job in 1..=201 {
    _ = bench.send("TAKE")
    _ = bench.send("FAIL {job} 1")
  }

  bench.wait(1s)
  expect bench.figures("REPORT", "ready") == [201]
}

test "a job whose worker goes silent is tried again, and the attempt is charged to its deadline" {
  var bench = bench_after(["PUT acme ann a", "TAKE"])
  bench.wait(30s - 1ms)
  expect bench.send("ATTEMPT 1 1") == "OK running 1000 0"
  bench.wait(1h)
  expect bench.send("ATTEMPT 1 1") == "OK expired 1000 30000"
  expect bench.send("TAKE") == "RUN 1 2 acme ann 30000 a"
  expect bench.send("{each("ACK", "FAIL", "DROP", "TOUCH")} 1 1") == "ERR ended"
  expect bench.figures("REPORT", "used") == [30_000]
}

test "a lease ends at its deadline, even if the timer is late" {
  var bench = bench_after(["PUT acme ann a", "TAKE"])
  bench.now += 30s
  expect bench.send("{each("ACK", "TOUCH")} 1 1") == "ERR ended"
}

test "TOUCH renews a lease, and raises the charge once the estimate is used up" {
  var bench = bench_after(["PUT acme ann a", "TAKE"])
  for (time, used, charged) in [(400ms, 400, 1_000), (29s, 29_400, 29_400), (29s, 58_400, 58_400)] {
    bench.wait(time)
    expect bench.send("TOUCH 1 1") == "OK {used}"
    expect bench.figures("REPORT", "used") == [used]
    expect bench.figures("REPORT", "charged") == [charged]
  }

  bench.wait(-1h)
  expect bench.send("ACK 1 1") == "OK 58400"
  expect bench.figures("REPORT", "charged") == [58_400]
}

test "a customer's full backlog doesn't stop the others, and has room again once a job is finished" {
  var bench = Bench.new()
  bench.policy.backlog_mb = 1
  sixteenth = "x".repeat(65_536 - 256)
  for job in 1..=16 { expect bench.send("PUT acme ann {sixteenth}") == "OK {job}" }
  expect bench.send("PUT acme bo x") == "ERR quota"
  expect bench.send("PUT zeta ann x") == "OK 17"

  for line in ["TAKE", "FAIL 1 1"] { _ = bench.send(line) }
  expect bench.send("PUT acme bo x") == "ERR quota"
  for line in ["TAKE", "TAKE", "{each("ACK", "DROP")} 2 1"] { _ = bench.send(line) }
  expect bench.send("PUT acme bo {sixteenth}") == "OK 18"
}

test "a customer can't add users past its quota" {
  var bench = bench_after(["PUT acme ann x", "WEIGHT acme bo 2"])
  bench.policy.max_users = 2
  expect bench.send(each("PUT acme cy x", "WEIGHT acme cy 2")) == "ERR quota"
  expect bench.send("PUT acme bo x") == "OK 2"
  expect bench.send("PUT zeta cy x") == "OK 3"
}

test "a PUT that's over a quota records no running time" {
  var bench = bench_after(["PUT acme ann x", "TAKE"])
  bench.policy.max_users = 1
  bench.wait(5s)
  expect bench.send("PUT acme bo x") == "ERR quota"
  expect bench.send("ATTEMPT 1 1") == "OK running 1000 0"
}

test "a finished job is forgotten after a week, but not its time, and an unfinished one never is" {
  var bench = bench_after(["PUT acme ann a", "PUT acme ann b", "TAKE", "FAIL 1 1"])
  bench.wait(1s)
  for line in ["TAKE", "{each("ACK", "DROP")} 1 2", "TAKE", "FAIL 2 1"] { _ = bench.send(line) }
  bench.wait(168h - 1ms)
  expect bench.send("ATTEMPT 1 1") == "OK failed 1000 1"
  report = bench.send("REPORT")

  bench.wait(1ms)
  for line in ["JOB 1", "ATTEMPT 1 1", "ACK 1 2"] { expect bench.send(line) == "ERR missing" }
  expect bench.send("REPORT") == report
  expect bench.send("ATTEMPT 2 1") == "OK failed 1 1"
}
