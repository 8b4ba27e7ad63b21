// Plays a worker against the built server.
import tasks
import server/listener { Connection }
import ./harness { ask, check }

// A RUN line, and its attempt as a request names it.
pub data Delivery { line: Text, id: Text, customer: Text }

pub data Worker {
  wait_ms: Size = 0,        // How long each TAKE waits for a job.
  patience: Duration = 0s,  // How long it goes on asking after `ERR unavailable`.
}

pub const worker = Worker {}

fn Worker.send(self, edit client: Connection, request: Str) -> Text {
  started = Clock.monotonic()
  loop {
    reply = ask(edit client, request)
    if reply != "ERR unavailable" or Clock.monotonic() - started >= @patience { return reply }
    _ = tasks.sleep(50ms)
  }
}

// Returns none if there's no job.
pub fn Worker.try_take(self, edit client: Connection) -> Delivery? {
  line = @send(edit client, if @wait_ms == 0 { "TAKE" } else { "TAKE {@wait_ms}" })
  if line == "NONE" { return none }
  ["RUN", job, attempt, customer, ..] = line.words().list()[..] else panic("got {line}")
  Delivery { line, id: "{job} {attempt}", customer }
}

pub fn Worker.take_job(self, edit client: Connection) -> Delivery {
  @try_take(edit client) else panic("there's no job")
}

// Asks for a job this many times, and returns the attempts that it's given.
pub fn Worker.hold_jobs(self, edit client: Connection, takes: Size) -> List<Text> {
  var held = List<Text>()
  for _ in 0..takes {
    if @try_take(edit client) is some(job) { held.push(job.id) }
  }

  held
}

// Returns the time recorded.
pub fn Worker.acknowledge(self, edit client: Connection, job: Delivery) -> Int {
  reply = @send(edit client, "ACK {job.id}")
  reply.strip_prefix("OK ")?.to_int() else panic("got {reply}")
}

pub fn Worker.fail_job(self, edit client: Connection, id: Str) {
  check(@send(edit client, "FAIL {id}").starts_with("OK "), "a FAIL is accepted")
}

pub fn Worker.run_jobs(self, edit client: Connection, count: Size) {
  for _ in 0..count {
    job = @take_job(edit client)
    _ = @acknowledge(edit client, job)
  }
}

// Runs jobs until there's none, and returns the time recorded for each.
pub fn Worker.drain(self, edit client: Connection) -> List<Int> {
  var times = List<Int>()
  while @try_take(edit client) is some(job) { times.push(@acknowledge(edit client, job)) }
  times
}
