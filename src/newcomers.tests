// What an account is given when it comes while others' jobs are running.
import ./bench { Bench, Rivals }

test "a newcomer gets no credit and no share for jobs that ran without TOUCH before it came" {
  rivals = each(Rivals.all)
  (lease, time) = each((30s, 10s), (1h, 50m))
  earlier_jobs = each(0, 1)
  var bench = Bench.new()
  bench.policy.lease = lease
  bench.put_jobs(rivals.other, earlier_jobs, 1_000)
  _ = bench.work(earlier_jobs)

  bench.put_jobs(rivals.busy, 50, 1_000)
  running = bench.take_jobs(4)
  bench.wait(time)
  bench.put_jobs(rivals.other, 50, 1_000)
  bench.acknowledge(running)

  expect bench.figures(rivals.report, "used")[0] == 4 * time.ms()
  expect bench.figures(rivals.report, "share")[1] - earlier_jobs * 1_000 <= 2_000
  expect bench.turns_of(rivals.busy, 6) >= 1
}

test "a newcomer isn't put behind, and its coming renews no lease" {
  var bench = Bench.new()
  bench.put_jobs("acme ann", 50, 1_000)
  running = bench.take_jobs(4)
  bench.wait(10s)
  bench.put_jobs("zeta ann", 1, 1_000)
  expect bench.take_jobs(2).any(held => held.owner == "zeta ann")

  bench.wait(20s - 1ms)
  for held in running {
    expect bench.send("ATTEMPT {held.id}").starts_with("OK running ")
  }

  bench.wait(1ms)
  for held in running {
    expect bench.send("ATTEMPT {held.id}") == "OK expired 1000 30000"
  }
}
