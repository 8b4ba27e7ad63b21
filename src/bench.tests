// A queue for tests to send requests to, with a clock that they move and no server or disk.
import server/saved_state
import ./batches
import ./commands
import ./policy { Policy }
import ./protocol
import ./state { State }

pub type Bench {
  pub state: State = State.new(),
  pub now: Moment = Moment.epoch(),
  pub policy: Policy = Policy {},
}

pub fn Bench.new() -> Bench { Bench {} }

// Handles a request as talk.stet does, but without waiting, and fails the test if its change breaks
// one of the rules.
pub fn Bench.send(edit self, line: Str) -> Text {
  loop {
    reply = @respond(protocol.parse(line)) catch e { return "ERR {e.name}" }
    return reply else continue
  }
}

// Sends a request for a report, and returns one figure from each of its lines.
pub fn Bench.figures(edit self, request: Str, label: Str) -> List<Int> {
  figures_in(@send(request), label)
}

pub fn figures_in(report: Str, label: Str) -> List<Int> {
  prefix = "{label}="
  report.words().filter_map(word => word.strip_prefix(prefix)?.to_int())
}

// Moves the clock, and then does the timer's work.
pub fn Bench.wait(edit self, time: Duration) {
  @now += time
  while @state.next_due() is some(due) and due <= @now {
    var draft = copy @state
    draft.catch_up(@now, batches.full_size)
    @commit(draft)
  }

  while not @state.finished_by(@now - @policy.history, batch: 1).is_empty() {
    var draft = copy @state
    draft.forget_finished(@now - @policy.history, batches.full_size)
    @commit(draft)
  }
}

// Puts jobs whose payload is the number of milliseconds that `work` takes over each.
pub fn Bench.put_jobs(edit self, owner: Str, count: Size, ms: Size) {
  for _ in 0..count { expect @send("PUT {owner} {ms}").starts_with("OK") }
}

fn Bench.commit(edit self, take draft: State) {
  var tx = saved_state.fake_tx("", @now)
  saved_state.run_rules(@state, draft, edit tx)
  expect tx.broken_rule is none
  @state = draft
}

fn Bench.respond(edit self, request: protocol.Request) -> Text? {
  var draft = copy @state
  reply: Text? = match request {
    :query(query) => return commands.answer(@state, query, @policy)
    :command(command) => commands.run(edit draft, command, @now, @now, @policy, batches.full_size)
    :take_job(_) => commands.take_job(edit draft, @now, @policy) else "NONE"
  }

  @commit(draft)
  reply
}

// Returns a bench that has accepted these requests.
pub fn bench_after(lines: [Str]) -> Bench {
  var bench = Bench.new()
  for line in lines { expect not bench.send(line).starts_with("ERR") }
  bench
}

// Two owners that compete, either as customers or as users of one customer. The report lists them
// in this order, and `other_weight` is how a request for the second one's weight begins.
pub table Rivals | busy: Str  | other: Str | report: Str  | other_weight: Str {
  customers      | "acme ann" | "zeta ann" | "REPORT"     | "WEIGHT zeta"
  users          | "acme ann" | "acme zed" | "USERS acme" | "WEIGHT acme zed"
}

// An attempt that a worker holds. Its id and its owner are as a request gives them.
pub data Held { id: Text, owner: Text, ms: Int }

// Takes a job whose payload is a time.
pub fn Bench.take_job(edit self) -> Held {
  reply = @send("TAKE")
  ["RUN", job, attempt, customer, user, _, payload] =
    reply.words().list()[..] else panic("got {reply}")
  ms = payload.to_int() else panic("the payload isn't a time")
  Held { id: "{job} {attempt}", owner: "{customer} {user}", ms }
}

pub fn Bench.take_jobs(edit self, count: Size) -> List<Held> {
  List.filled_by(count, _ => @take_job())
}

pub fn Bench.acknowledge(edit self, attempts: [Held]) {
  for held in attempts { expect @send("ACK {held.id}").starts_with("OK") }
}

// Has one worker take a job, and acknowledge it once its time has passed.
pub fn Bench.run_job(edit self) -> Held {
  held = @take_job()
  @wait(held.ms * 1ms)
  expect @send("ACK {held.id}") == "OK {held.ms}"
  held
}

// Has one worker run this many jobs, one after another. Returns their owners.
pub fn Bench.work(edit self, count: Size) -> List<Text> {
  List.filled_by(count, _ => @run_job().owner)
}

// The same, but returns how many of them were this owner's.
pub fn Bench.turns_of(edit self, owner: Str, count: Size) -> Size {
  @work(count).count(each => each == owner)
}
