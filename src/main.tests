// These tests run the real main on a simulated network, disk and clock.
import tasks
import server/scenarios {
  becomes_true, checkpoint, close, move_clock, power_loss, send_sigterm, set_disk_fault, start,
  wait, write_bytes,
}
import ./bench { figures_in }

with scenarios

fn with_server(scenario: fn()) {
  scenarios.run(main, settings: ["--listen", "127.0.0.1:8090"], scenario)
}

fn start_with(options: [Text]) { start(["--listen", "127.0.0.1:8090"] + options) }

// Sends a request on the named connection, which stays open. Returns the reply, which is empty if
// none came within a second. Reading a reply takes 100 ms.
fn send(connection: Str, request: Str) -> Text {
  write_bytes(connection, "{request}\n", 1s).bytes().utf8_lossy().trim_end()
}

// Sends a request without waiting for its reply.
fn begin(connection: Str, request: Str) {
  expect write_bytes(connection, "{request}\n", 1ms).bytes().is_empty()
}

// Returns what has already been sent to the connection.
fn received(connection: Str) -> Text {
  write_bytes(connection, "", 1ms).bytes().utf8_lossy().trim_end()
}

fn number_in(reply: Str, position: Size) -> Int {
  reply.words().get(position)?.to_int() else panic("no number there in {reply}")
}

test "a job's id isn't used again after a power failure" {
  with_server(() => {
    expect send("before", "PUT acme ann a\nPUT acme\nPUT acme ann b") == "OK 1\nERR args\nOK 2"
    power_loss()
    start([])
    expect send("after", "PUT acme ann c") == "OK 3"
  })
}

test "producers that put at once each get a different id" {
  with_server(() => {
    replies = simulate(only: [], () => tasks.map_index(3, i => send("p{i}", "PUT acme ann x")))
    expect replies.sorted() == ["OK 1", "OK 2", "OK 3"]
  })
}

test "workers that take at once never get the same job" {
  with_server(() => {
    expect send("producer", "PUT acme ann a\nPUT acme ann b") == "OK 1\nOK 2"
    replies = simulate(only: [], () => tasks.map_index(3, i => send("w{i}", "TAKE")))
    expect replies.sorted() == ["NONE", "RUN 1 1 acme ann 30000 a", "RUN 2 1 acme ann 30000 b"]
  })
}

test "a worker can acknowledge a job after a restart, and all of its time is recorded" {
  with_server(() => {
    expect send("before", "PUT acme ann a") == "OK 1"
    expect send("before", "TAKE") == "RUN 1 1 acme ann 30000 a"
    power_loss()
    wait(5s)
    start([])
    expect send("after", "TAKE") == "NONE"
    expect 5_100 <= number_in(send("after", "ACK 1 1"), 1) < 6_000
    expect send("after", "JOB 1") == "OK acme ann done 1"
  })
}

test "the timer makes a failed job ready again, even after a restart" {
  with_server(() => {
    expect send("before", "PUT acme ann a\nTAKE\nFAIL 1 1\nTAKE").ends_with("\nNONE")
    power_loss()
    start([])
    wait(1s)
    expect send("after", "TAKE") == "RUN 1 2 acme ann 30000 a"
  })
}

test "--lease sets how long a worker that has vanished keeps its job" {
  scenarios.run(main, settings: ["--listen", "127.0.0.1:8090", "--lease", "2s"], () => {
    expect send("lost", "PUT acme ann a\nTAKE") == "OK 1\nRUN 1 1 acme ann 2000 a"
    close("lost")
    wait(3s)
    expect send("other", "ATTEMPT 1 1") == "OK expired 1000 2000"
    expect send("other", "TAKE") == "RUN 1 2 acme ann 2000 a"
  })
}

test "--history sets how long a finished job is kept" {
  scenarios.run(main, settings: ["--listen", "127.0.0.1:8090", "--history", "1m"], () => {
    _ = send("client", "PUT acme ann a\nTAKE\nACK 1 1")
    wait(59s)
    expect send("client", "JOB 1") == "OK acme ann done 1"
    wait(12s)
    expect send("client", "JOB 1") == "ERR missing"
  })
}

test "quotas are for each customer, and may differ at each start" {
  with_server(() => {
    start_with(["--max-users", "2", "--backlog-mb", "1"])
    for job in 1..=16 {
      expect send("before", "PUT acme ann {"x".repeat(65_280)}") == "OK {job}"
    }

    expect send("before", "PUT acme ann x") == "ERR quota"
    expect send("before", "PUT beta ann x\nPUT beta bo x\nPUT beta cy x")
      == "OK 17\nOK 18\nERR quota"
    start_with(["--max-users", "1"])
    expect send("after", "PUT beta bo x\nPUT acme ann x\nPUT acme bo x")
      == "OK 19\nOK 20\nERR quota"
  })
}

test "after a restart with a shorter --lease, only a TOUCH shortens a running job's" {
  with_server(() => {
    start_with(["--lease", "1h"])
    _ = send("before", "PUT acme ann a\nPUT acme ann b\nTAKE\nTAKE")
    start_with(["--lease", "2s"])
    touched = number_in(send("after", "TOUCH 1 1"), 1)
    wait(4s)
    expect send("after", "ACK 1 1\nATTEMPT 1 1") == "ERR ended\nOK expired 1000 {touched + 2_000}"
    expect number_in(send("after", "ACK 2 1"), 1) >= 4_000
  })
}

test "a line may end with a carriage return, and its payload is kept byte for byte" {
  payload = " a\tb  é😀 "
  with_server(() => {
    expect write_bytes("client", "PUT acme ann {payload}\r\n", 1s).bytes() == "OK 1\n"
    expect write_bytes("client", "TAKE\r\n", 1s).bytes() == "RUN 1 1 acme ann 30000 {payload}\n"
  })
}

test "a command with the wrong arguments leaves the connection open" {
  with_server(() => {
    for request in ["TAKE -1", "TAKE 1s", "TOUCH x 1", "REPORT é"] {
      expect send("client", request) == "ERR bad"
    }

    for request in ["TAKE 1 2", "TOUCH 1", "ATTEMPT 1", "REPORT a b", "USERS"] {
      expect send("client", request) == "ERR args"
    }

    expect send("client", "TAKE 0") == "NONE"
  })
}

test "a connection is closed once it has been silent for a lease and five minutes" {
  scenarios.run(main, settings: ["--listen", "127.0.0.1:8090", "--lease", "10s"], () => {
    for worker in ["first", "second"] { expect send(worker, "TAKE") == "NONE" }
    wait(305s)
    expect send("first", "TAKE") == "NONE"
    wait(10s)
    silent = write_bytes("second", "", 1ms)
    expect silent.is_closed() and silent.bytes().is_empty()
  })
}

test "a line that isn't a command closes the connection, and the lines after it aren't run" {
  with_server(() => {
    reply = write_bytes("stranger", "HELLO\nPUT acme ann a\n", 1s)
    expect reply.bytes() == "ERR unknown\n" and reply.is_closed()
    expect send("producer", "PUT acme ann b") == "OK 1"
  })
}

test "a line that's too long closes the connection" {
  with_server(() => {
    reply = write_bytes("producer", "PUT acme ann {"x".repeat(70_000)}\n", 1s)
    expect reply.bytes() == "ERR too_long\n" and reply.is_closed()
  })
}

test "a job that can't be saved isn't accepted" {
  with_server(() => {
    expect send("producer", "PUT acme ann a") == "OK 1"
    set_disk_fault(:full)
    expect send("producer", "PUT acme ann b") == "ERR unavailable"
    set_disk_fault(:ok)
    expect send("producer", "PUT acme ann c") == "OK 2"
  })
}

// ## Waiting workers

test "waiting workers get jobs at once, in the order that they asked" {
  with_server(() => {
    for worker in ["w1", "w2", "w3"] { begin(worker, "TAKE 20000") }
    expect send("producer", "PUT acme ann a\nPUT acme ann b") == "OK 1\nOK 2"
    expect received("w1") == "RUN 1 1 acme ann 30000 a"
    expect received("w2") == "RUN 2 1 acme ann 30000 b"
    expect received("w3") == ""
    wait(20s)
    expect received("w3") == "NONE"
  })
}

test "a waiting worker gets a retry as soon as its delay is over" {
  with_server(() => {
    _ = send("first", "PUT acme ann a\nTAKE")
    begin("second", "TAKE 9223372036854775807")
    wait(300ms)
    _ = send("first", "FAIL 1 1")
    wait(850ms)
    expect received("second") == ""
    wait(100ms)
    expect received("second") == "RUN 1 2 acme ann 30000 a"
  })
}

test "when producers and workers act at once, no job is left while a worker waits" {
  with_server(() => {
    simulate(only: [], () => {
      begin("w0", "TAKE 60000")
      _ = tasks.all(
        () => tasks.map_index(3, i => send("p{i}", "PUT c{i} ann x")),
        () => tasks.map_index(2, i => write_bytes("w{i + 1}", "TAKE 60000\n", 200ms)),
      )
    })

    for job in 1..=3 { expect send("p0", "JOB {job}").ends_with(" running 1") }
  })
}

test "a worker that disconnects while it waits isn't given a job" {
  with_server(() => {
    begin("gone", "TAKE 60000")
    begin("here", "TAKE 60000")
    close("gone")
    expect send("producer", "PUT acme ann a") == "OK 1"
    expect received("here") == "RUN 1 1 acme ann 30000 a"
  })
}

// Whether the worker has been sent a job whose attempt had started by this time.
fn got_job_by(worker: Str, time: Moment) -> Bool {
  reply = received(worker)
  ["RUN", job, attempt, ..] = reply.words().list()[..] else return false
  since = Clock.now() - time
  number_in(send("after", "TOUCH {job} {attempt}"), 1) >= since.ms()
}

// A fault seldom leaves a worker waiting, so the last case has one to spare.
test "whatever fails as a job is put, no worker goes on waiting while it's ready" {
  (jobs, workers) = each((1, 1), (2, 2), (1, 2))
  with_server(() => {
    expect send("first", "WEIGHT acme 1") == "OK"
    for i in 0..workers { begin("w{i}", "TAKE 60000") }
    _ = simulate(() => tasks.map_index(jobs, i => send("p{i}", "PUT acme ann a")))

    // A fault may have ended a wait. If it hasn't, that worker's next request gets no reply.
    replies = List.filled_by(workers, i => write_bytes("w{i}", "REPORT\n", 10ms))
    silent = List
      .filled_by(workers, i => i)
      .filter(i => replies[i].bytes().is_empty() and not replies[i].is_closed())
    if silent.is_empty() { return }

    // A slow disk may still be saving a delivery, and that worker isn't waiting for a job.
    checked = Clock.now()
    ready = figures_in(send("after", "REPORT"), "ready")[0]
    wait(5s)
    being_served = silent.count(i => got_job_by("w{i}", checked))
    expect being_served >= min(ready, silent.size)
  })
}

test "a worker is woken for a job whose producer hung up while it was being saved" {
  with_server(() => {
    begin("worker", "TAKE 60000")
    set_disk_fault(:slow(100ms))
    begin("producer", "PUT acme ann a")
    close("producer")
    wait(250ms)  // The job is saved, and then its delivery.
    expect received("worker") == "RUN 1 1 acme ann 30000 a"
  })
}

test "every waiting worker is woken when several leases run out together" {
  scenarios.run(main, settings: ["--listen", "127.0.0.1:8090", "--lease", "2s"], () => {
    _ = send("lost", "PUT acme ann a\nPUT acme ann b\nTAKE\nTAKE")
    wait(400ms)
    for worker in ["w1", "w2"] { begin(worker, "TAKE 60000") }
    wait(2_450ms)
    expect received("w1") == "" and received("w2") == ""
    wait(100ms)
    expect received("w1") == "RUN 1 2 acme ann 2000 a"
    expect received("w2") == "RUN 2 2 acme ann 2000 b"
    expect send("lost", "TOUCH 1 1\nACK 2 1") == "ERR ended\nERR ended"
  })
}

test "a worker whose delivery can't be saved is told so, and the job goes to the next to ask" {
  with_server(() => {
    expect send("producer", "PUT acme ann a") == "OK 1"
    set_disk_fault(:full)
    expect send("w1", "TAKE 60000") == "ERR unavailable"
    set_disk_fault(:ok)
    expect send("w2", "TAKE") == "RUN 1 1 acme ann 30000 a"
  })
}

test "earlier replies aren't held back by a wait" {
  with_server(() => { expect send("worker", "WEIGHT acme 2\nTAKE 60000") == "OK" })
}

test "a shutdown ends a wait" {
  with_server(() => {
    begin("worker", "TAKE 60000")
    since = checkpoint()
    send_sigterm()
    expect since.exit_codes() == [0]
    expect received("worker") == "NONE"
  })
}

// ## Limits

// Puts this many jobs in one write.
fn put_jobs(owner: Str, count: Size) {
  expect not send("producer", "PUT {owner} x\n".repeat(count).trim_end()).contains("ERR")
}

test "a waiting worker gets a job that was held back as soon as an attempt ends, in any way" {
  (account, verb) = (each("acme", "acme ann"), each("ACK", "FAIL", "DROP", "none"))
  with_server(() => {
    expect send("operator", "LIMIT {account} 2") == "OK"
    put_jobs("acme ann", 5)
    expect send("first", "TAKE") == "RUN 1 1 acme ann 30000 x"
    wait(5s)
    expect send("second", "TAKE") == "RUN 2 1 acme ann 30000 x"
    begin("worker", "TAKE 60000")
    wait(24_700ms)
    expect received("worker") == ""
    if verb == "none" { wait(150ms) } else { _ = write_bytes("first", "{verb} 1 1\n", 10ms) }
    expect received("worker") == "RUN 3 1 acme ann 30000 x"
  })
}

test "a higher limit wakes as many workers as it makes room for, in the order that they asked" {
  account = each("acme", "acme ann")
  with_server(() => {
    put_jobs("acme ann", 5)
    expect send("operator", "LIMIT {account} 2\nTAKE\nTAKE\nTAKE").ends_with("x\nNONE")
    for worker in ["w1", "w2", "w3"] { begin(worker, "TAKE 60000") }
    expect send("operator", "LIMIT {account} 4") == "OK"
    expect received("w1") == "RUN 3 1 acme ann 30000 x"
    expect received("w2") == "RUN 4 1 acme ann 30000 x"
    expect received("w3") == ""

    // A worker that asks as it acknowledges doesn't jump the line.
    expect send("w1", "ACK 3 1\nTAKE").ends_with("\nNONE")
    expect received("w3") == "RUN 5 1 acme ann 30000 x"
  })
}

test "workers that take at once never pass a limit" {
  with_server(() => {
    expect send("operator", "LIMIT acme 3\nLIMIT acme ann 1") == "OK\nOK"
    for owner in ["acme ann", "acme bo"] { put_jobs(owner, 4) }
    replies = simulate(only: [], () => tasks.map_index(5, i => send("w{i}", "TAKE")))
    expect replies.count(reply => reply == "NONE") == 2
    expect figures_in(send("operator", "USERS acme"), "running") == [1, 2]
  })
}

test "a pause outlasts a crash, and holds back jobs that are put after it" {
  with_server(() => {
    put_jobs("acme ann", 5)
    _ = send("before", "TAKE\nTAKE\nTAKE\nTAKE\nACK 1 1\nACK 2 1\nACK 3 1")
    expect send("before", "LIMIT acme 0\nACK 4 1").starts_with("OK\nOK ")
    power_loss()
    start([])
    expect send("after", "PUT acme ann x\nJOB 5\nTAKE") == "OK 6\nOK acme ann ready 0\nNONE"
    expect send("after", "LIMIT acme default\nTAKE\nTAKE")
      == "OK\nRUN 5 1 acme ann 30000 x\nRUN 6 1 acme ann 30000 x"
    expect send("after", "REPORT").ends_with(" delayed=0")
  })
}

test "when the disk is nearly full, a pause can still be lifted, but no account is opened" {
  account = each("acme", "acme ann")
  with_server(() => {
    expect send("operator", "LIMIT {account} 0\nPUT acme ann x") == "OK\nOK 1"
    scenarios.main_host().edit_disk(disk => { disk.free_bytes = 0 })
    expect becomes_true(
      10s,
      () => send("producer", "PUT acme ann {"x".repeat(60_000)}") == "ERR unavailable",
    )
    for request in ["WEIGHT acme 2", "LIMIT zeta 1", "LIMIT acme bo 1"] {
      expect send("operator", request) == "ERR unavailable"
    }

    expect send("operator", "LIMIT {account} default") == "OK"
    expect send("worker", "TAKE") == "RUN 1 1 acme ann 30000 x"
  })
}

test "--max-running keeps workers free, and may differ at each start" {
  with_server(() => {
    start_with(["--max-running", "6"])
    for i in 1..=8 { begin("w{i}", "TAKE 60000") }
    put_jobs("big ann", 200)
    for i in 1..=6 { expect received("w{i}") == "RUN {i} 1 big ann 30000 x" }
    expect send("first", "REPORT").ends_with(" running=6 delayed=0 limit=6")
    put_jobs("small bo", 1)
    expect received("w7") == "RUN 201 1 small bo 30000 x" and received("w8") == ""
    expect send("first", "LIMIT big 7") == "OK"
    expect received("w8") == "RUN 7 1 big ann 30000 x"

    expect send("first", "LIMIT big default") == "OK"
    for job in 1..=5 { expect send("first", "ACK {job} 1").starts_with("OK ") }
    start_with(["--max-running", "2"])
    expect send("second", "TAKE") == "NONE"
    start_with([])
    expect send("third", "TAKE") == "RUN 8 1 big ann 30000 x"
    expect not send("third", "REPORT").contains("limit")
  })
}

test "a new --max-running applies to jobs that are delayed, and to customers that were idle" {
  with_server(() => {
    put_jobs("acme ann", 2)
    _ = send("before", "WEIGHT idle 1\nTAKE\nTAKE\nFAIL 1 1\nFAIL 2 1")
    start_with(["--max-running", "1"])
    wait(1s)
    _ = send("after", "PUT idle ann x\nPUT idle ann x\nTAKE\nTAKE\nTAKE")
    report = send("after", "REPORT")
    expect figures_in(report, "running") == [1, 1] and figures_in(report, "ready") == [1, 1]
  })
}

test "whatever fails as the server starts with a new --max-running, no customer passes it" {
  set_time_limit(120s)
  with_server(() => {
    start_with(["--lease", "1h"])  // A scene waits for a minute after a start that failed.
    for customer in ["acme", "beta"] { put_jobs("{customer} ann", 2) }
    _ = send("before", "TAKE\nTAKE")
    simulate(() => start_with(["--max-running", "1"]))
    expect send("after", "TAKE") == "NONE"
  })
}

// ## Cancelling

test "a CANCEL outlasts a crash, and can be repeated after it" {
  with_server(() => {
    expect send("before", "PUT acme ann a\nPUT acme ann b\nCANCEL 1") == "OK 1\nOK 2\nOK"
    if each(true, false) { scenarios.kill() } else { power_loss() }
    start([])
    expect send("after", "JOB 1\nCANCEL 1") == "OK acme ann cancelled 0\nOK"
    expect send("after", "TAKE\nTAKE") == "RUN 2 1 acme ann 30000 b\nNONE"
  })
}

test "jobs that were cancelled during a pause don't go to the workers when it's lifted" {
  with_server(() => {
    expect send("operator", "LIMIT acme 0") == "OK"
    put_jobs("acme ann", 3)
    for worker in ["w1", "w2"] { begin(worker, "TAKE 60000") }
    expect send("operator", "CANCEL 1\nCANCEL 2") == "OK\nOK"
    expect send("operator", "REPORT").ends_with(" ready=1 running=0 delayed=0 limit=0")
    expect send("operator", "LIMIT acme default") == "OK"
    expect received("w1") == "RUN 3 1 acme ann 30000 x"
    expect received("w2") == ""
    put_jobs("acme ann", 1)
    expect received("w2") == "RUN 4 1 acme ann 30000 x"
  })
}

test "cancelling a running job makes room under a limit for a worker that's waiting" {
  account = each("acme", "acme ann")
  with_server(() => {
    put_jobs("acme ann", 2)
    expect send("first", "LIMIT {account} 1\nTAKE") == "OK\nRUN 1 1 acme ann 30000 x"
    begin("second", "TAKE 60000")
    expect write_bytes("operator", "CANCEL 1\n", 10ms).bytes() == "OK\n"
    expect received("second") == "RUN 2 1 acme ann 30000 x"
    expect send("first", "ACK 1 1") == "ERR ended"
  })
}

test "--history sets how long a cancelled job is kept" {
  scenarios.run(main, settings: ["--listen", "127.0.0.1:8090", "--history", "1s"], () => {
    expect send("client", "PUT acme ann a\nPUT acme ann b\nCANCEL 1") == "OK 1\nOK 2\nOK"
    wait(15s)
    expect send("client", "JOB 1\nCANCEL 1") == "ERR missing\nERR missing"
    expect send("client", "TAKE") == "RUN 2 1 acme ann 30000 b"
  })
}

test "when the disk is nearly full, a job in any stage can be cancelled" {
  with_server(() => {
    put_jobs("acme ann", 2)
    _ = send("worker", "TAKE\nTAKE\nPUT zeta ann x")
    scenarios.main_host().edit_disk(disk => { disk.free_bytes = 0 })
    expect becomes_true(
      10s,
      () => send("producer", "PUT acme ann {"x".repeat(60_000)}") == "ERR unavailable",
    )
    wait(1s)  // There's now running time to record first.
    expect send("operator", "CANCEL 3\nCANCEL 2") == "OK\nOK"
    expect send("worker", "FAIL 1 1\nCANCEL 1").ends_with("\nOK")
    expect send("operator", "JOB 1\nJOB 2\nJOB 3").count(" cancelled ") == 3
  })
}

test "a worker that's woken for a job that's then cancelled keeps its turn" {
  with_server(() => {
    for worker in ["w1", "w2"] { begin(worker, "TAKE 60000") }
    set_disk_fault(:slow(100ms))
    begin("producer", "PUT acme ann a")
    begin("operator", "CANCEL 1")
    wait(1s)
    set_disk_fault(:ok)
    expect received("operator") == "OK" and received("w1") == ""
    expect send("producer", "PUT acme ann b") == "OK 1\nOK 2"
    expect received("w1") == "RUN 2 1 acme ann 30000 b" and received("w2") == ""
  })
}

test "when a job is cancelled as it's acknowledged, one succeeds and the time is charged once" {
  with_server(() => {
    simulate(only: [], () => {
      _ = send("producer", "PUT acme ann a\nTAKE")
      replies = tasks.map_index(2, i => send("c{i}", ["ACK 1 1", "CANCEL 1"][i]))
      expect replies.count(reply => reply == "ERR ended") == 1
      outcome = if replies[1] == "OK" { "cancelled" } else { "done" }
      expect send("producer", "JOB 1") == "OK acme ann {outcome} 1"
      charged = figures_in(send("producer", "REPORT"), "charged")[0]
      expect send("producer", "ATTEMPT 1 1") == "OK {outcome} 1000 {charged}"
    })
  })
}

// The second CANCEL changes nothing, but its reply still has to wait until the first is saved.
test "whatever fails as a job is cancelled twice and taken, an OK means that it never runs again" {
  set_time_limit(120s)
  with_server(() => {
    expect send("first", "PUT acme ann a\nPUT acme ann b") == "OK 1\nOK 2"
    requests = ["CANCEL 1", "CANCEL 1", "TAKE"]
    replies = simulate(() => tasks.map_index(3, i => send("c{i}", requests[i])))
    power_loss()
    start([])

    // Any lease runs out, and a new worker takes what's left.
    move_clock(1m)
    wait(2s)
    deliveries = send("after", "TAKE\nTAKE")
    expect deliveries.count(" acme ann 30000 b") == 1
    is_cancelled = send("after", "JOB 1").starts_with("OK acme ann cancelled ")
    expect is_cancelled == not deliveries.contains(" acme ann 30000 a")
    if replies.has("OK") { expect is_cancelled }
  })
}

test "a repeated CANCEL gets no reply until the first is on disk" {
  with_server(() => {
    put_jobs("acme ann", 1)
    set_disk_fault(:slow(500ms))
    for client in ["c1", "c2"] { begin(client, "CANCEL 1") }
    wait(400ms)
    expect received("c1") == "" and received("c2") == ""
    wait(1s)
    expect received("c1") == "OK" and received("c2") == "OK"
  })
}

// ## Races and failures

test "newcomers that come at once, just after an outage, get no share of the time before" {
  with_server(() => {
    _ = send("before", "PUT acme ann a\nPUT acme ann b\nTAKE\nTAKE")
    power_loss()
    wait(20s)
    start([])
    replies = simulate(only: [], () => tasks.map_index(2, i => send("p{i}", "PUT new{i} ann x")))
    expect replies.sorted() == ["OK 3", "OK 4"]

    report = send("after", "REPORT")
    used = figures_in(report, "used")
    expect used[0] >= 40_000 and figures_in(report, "share") == [used[0], 0, 0]
  })
}

test "customers that leave at once each keep their share of a job that's still running" {
  with_server(() => {
    _ = send("producer", "PUT a ann x\nPUT b ann x\nPUT c ann x\nTAKE\nTAKE\nTAKE")
    wait(10s)
    replies = simulate(only: [], () => tasks.map_index(2, i => send("w{i}", "ACK {i + 1} 1")))
    expect replies.all(reply => reply.starts_with("OK "))
    expect figures_in(send("after", "REPORT"), "share").all(share => share >= 10_000)
  })
}

test "when two workers end one attempt at once, one succeeds and the time is charged once" {
  with_server(() => {
    simulate(only: [], () => {
      _ = send("producer", "PUT acme ann a\nTAKE")
      replies = tasks.map(["ACK", "DROP"], verb => send(verb, "{verb} 1 1")).sorted()
      expect replies[0] == "ERR ended"
      expect figures_in(send("producer", "REPORT"), "charged") == [number_in(replies[1], 1)]
    })
  })
}

// This runs many times, each with a different fault inside `simulate`: a crash, a power loss, a
// full disk or a failed sync, at each write and sync in turn.
test "whatever fails, an accepted job is run and is charged exactly what its attempts took" {
  with_server(() => {
    expect send("first", "PUT acme ann a") == "OK 1"
    (put, ack) = simulate(() => {
      reply = send("producer", "PUT acme ann b")
      _ = send("taker", "TAKE")
      (reply, send("acker", "ACK 1 1"))
    })

    // Any lease that was lost runs out, and a new worker finishes what's left.
    move_clock(1m)
    wait(2s)
    while send("after", "TAKE").words().list()[..] is ["RUN", job, attempt, ..] {
      expect send("after", "ACK {job} {attempt}").starts_with("OK ")
    }

    if ack.starts_with("OK") {
      expect send("after", "ATTEMPT 1 1") == "OK done 1000 {number_in(ack, 1)}"
    }

    var recorded = 0
    for job in 1..=2 {
      status = send("after", "JOB {job}")
      if job == 2 and put != "OK 2" and status == "ERR missing" { continue }
      expect status.starts_with("OK acme ann done ") and not (job == 2 and put == "ERR unavailable")
      for attempt in 1..=number_in(status, 4) {
        recorded += number_in(send("after", "ATTEMPT {job} {attempt}"), 3)
      }
    }

    for report in ["REPORT", "USERS acme"] {
      expect figures_in(send("after", report), "charged") == [recorded]
    }
  })
}
