import ./bench { Bench, bench_after }

test "a user's jobs are delivered in order, once each" {
  var bench = bench_after(["PUT acme ann first job", "PUT acme ann second"])
  expect bench.send("JOB 1") == "OK acme ann ready 0"
  expect bench.send("TAKE") == "RUN 1 1 acme ann first job"
  expect bench.send("JOB 1") == "OK acme ann running 1"
  expect bench.send("TAKE") == "RUN 2 1 acme ann second"
  expect bench.send("TAKE") == "NONE"
}

test "an acknowledgment records the time since delivery, and a repeat changes nothing" {
  var bench = bench_after(["PUT acme ann a"])
  bench.wait(1h)
  expect bench.send("ACK 1 1") == "ERR missing"
  _ = bench.send("TAKE")
  bench.wait(250ms)
  expect bench.send("ATTEMPT 1 1") == "OK running 1000 0"
  expect bench.send("ACK 1 2") == "ERR missing"
  expect bench.send("ACK 1 1") == "OK 250"

  bench.wait(1s)
  expect bench.send("ACK 1 1") == "OK 250"
  expect bench.send("ATTEMPT 1 1") == "OK done 1000 250"
  expect bench.send("JOB 1") == "OK acme ann done 1"
  expect bench.send("JOB 2") == "ERR missing"
}

test "an attempt takes at least 1 ms, even if the clock is set back" {
  var bench = bench_after(["PUT acme ann a", "TAKE"])
  bench.wait(each(0s, -1h))
  expect bench.send("ACK 1 1") == "OK 1"
}

test "the estimate is charged at delivery, and the difference is settled at acknowledgment" {
  var bench = bench_after(["PUT acme ann a", "PUT acme bo b", "TAKE", "TAKE"])
  expect bench.figures("REPORT", "charged") == [2_000]
  expect bench.figures("REPORT", "used") == [0]

  bench.wait(300ms)
  _ = bench.send("ACK 1 1")
  expect bench.figures("USERS acme", "charged") == [300, 1_000]

  bench.wait(4s)
  _ = bench.send("ACK 2 1")
  _ = bench.send("ACK 2 1")
  expect bench.figures("USERS acme", "charged") == [300, 4_300]
  expect bench.figures("REPORT", "charged") == [4_600]
  expect bench.figures("REPORT", "used") == [4_600]
}

test "an estimate comes from the user's attempts, or else from the customer's" {
  var bench = Bench.new()
  for (id, owner, time, estimate) in [
    (1, "acme ann", 200ms, 1_000),
    (2, "acme bo", 600ms, 200),
    (3, "acme ann", 600ms, 200),
    (4, "acme ann", 1s, 300),
    (5, "acme bo", 1s, 600),
    (6, "zeta ann", 1s, 1_000),
  ] {
    _ = bench.send("PUT {owner} x")
    _ = bench.send("TAKE")
    expect bench.send("ATTEMPT {id} 1") == "OK running {estimate} 0"
    bench.wait(time)
    _ = bench.send("ACK {id} 1")
  }
}

test "a report lists one group by name, 500 at a time" {
  var bench = bench_after(["PUT acm zed x", "PUT acmes al x"])
  for name in reverse 100..601 { _ = bench.send("PUT acme {name} x") }

  expect bench.figures("USERS acme", "ready").size == 500
  expect bench.send("USERS acme 599").starts_with("OK 1\n600 ")
  expect bench.send("USERS acme 600") == "OK 0"
  expect bench.figures("REPORT acm", "ready") == [501, 1]
  expect bench.send("USERS nobody") == "ERR missing"
}
