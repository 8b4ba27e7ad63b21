// What an account is owed when it keeps only one job queued, as a workflow does.
import ./bench { Bench, bench_after, Rivals }

// Has one worker run a job, and returns its owner. If the job is a step of the workflow, the next
// step is put just before it's acknowledged.
fn run_job(edit bench: Bench, workflow: Str) -> Text {
  held = bench.take_job()
  bench.wait(held.ms * 1ms)
  if held.owner == workflow { bench.put_jobs(workflow, 1, held.ms) }
  bench.acknowledge([held])
  held.owner
}

// Runs jobs up to the next one that isn't the workflow's, and returns how many steps came first.
fn steps_in_a_row(edit bench: Bench, workflow: Str) -> Size {
  var steps = 0
  while run_job(edit bench, workflow) == workflow { steps += 1 }
  steps
}

test "a workflow's next step goes ahead of a customer that has had more" {
  var bench = bench_after(["PUT big ann part 1", "PUT big ann part 2", "PUT small bo step 1"])
  expect bench.send("TAKE") == "RUN 1 1 big ann 30000 part 1"
  bench.wait(2_002ms)
  expect bench.send("ACK 1 1") == "OK 2002"
  expect bench.send("TAKE") == "RUN 3 1 small bo 30000 step 1"
  expect bench.send("PUT small bo step 2") == "OK 4"
  bench.wait(2ms)
  expect bench.send("ACK 3 1") == "OK 2"
  expect bench.send("TAKE") == "RUN 4 1 small bo 30000 step 2"
}

test "a workflow of short steps gets its weighted share beside an import" {
  (rivals, weight) = (each(Rivals.all), each(1, 3))
  var bench = bench_after(["{rivals.other_weight} {weight}"])
  bench.put_jobs(rivals.busy, 20, 1_000)
  bench.put_jobs(rivals.other, 1, 10)
  expect run_job(edit bench, rivals.other) == rivals.busy
  for _ in 0..3 {
    expect (steps_in_a_row(edit bench, rivals.other) - 100 * weight).abs() <= 1
  }
}

test "holding one job while other workers come and go saves up no credit" {
  rivals = each(Rivals.all)
  var bench = Bench.new()
  bench.put_jobs(rivals.other, 1, 1_000)
  held = bench.take_job()
  bench.put_jobs(rivals.busy, 200, 1_000)
  for second in 1..=20 {
    running = bench.take_jobs(4)
    bench.wait(1s)
    if second == 20 { bench.put_jobs(rivals.other, 100, 1_000) }
    bench.acknowledge(running)
  }

  bench.acknowledge([held])
  expect bench.turns_of(rivals.busy, 10) >= 1
}
