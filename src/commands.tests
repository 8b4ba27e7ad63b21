import ./bench { bench_after }

test "a user's jobs are delivered in order, once each" {
  var bench = bench_after(["PUT acme ann first job", "PUT acme ann second"])
  expect bench.send("JOB 1") == "OK acme ann ready 0"
  expect bench.send("TAKE") == "RUN 1 1 acme ann first job"
  expect bench.send("JOB 1") == "OK acme ann running 1"
  expect bench.send("TAKE") == "RUN 2 1 acme ann second"
  expect bench.send("TAKE") == "NONE"
}

test "an acknowledgment records the time since delivery, and a repeat changes nothing" {
  var bench = bench_after(["PUT acme ann a"])
  bench.wait(1h)
  expect bench.send("ACK 1 1") == "ERR missing"
  _ = bench.send("TAKE")
  bench.wait(250ms)
  expect bench.send("ATTEMPT 1 1") == "OK running 0"
  expect bench.send("ACK 1 2") == "ERR missing"
  expect bench.send("ACK 1 1") == "OK 250"

  bench.wait(1s)
  expect bench.send("ACK 1 1") == "OK 250"
  expect bench.send("ATTEMPT 1 1") == "OK done 250"
  expect bench.send("JOB 1") == "OK acme ann done 1"
  expect bench.send("JOB 2") == "ERR missing"
}

test "an attempt takes at least 1 ms, even if the clock is set back" {
  var bench = bench_after(["PUT acme ann a", "TAKE"])
  bench.wait(each(0s, -1h))
  expect bench.send("ACK 1 1") == "OK 1"
}
