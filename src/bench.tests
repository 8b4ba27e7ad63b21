// A queue for tests to send requests to, with a clock that they move and no server or disk.
import server/saved_state
import ./batches
import ./commands
import ./policy { Policy }
import ./protocol
import ./state { State }

pub type Bench {
  pub state: State = State.new(),
  pub now: Moment = Moment.epoch(),
  pub policy: Policy = Policy {},
  level: Level,
  limits_users: Bool = false,
  pool: List<Running> = [],
}

pub fn Bench.new(level: Level = :customers) -> Bench { Bench { level } }

// Handles a request as talk.stet does, but without waiting, and fails the test if its change breaks
// one of the rules.
pub fn Bench.send(edit self, line: Str) -> Text {
  loop {
    reply = @respond(protocol.parse(line)) catch e { return "ERR {e.name}" }
    return reply else continue
  }
}

// Sends a request for a report, and returns one figure from each of its lines.
pub fn Bench.figures(edit self, request: Str, label: Str) -> List<Int> {
  figures_in(@send(request), label)
}

pub fn figures_in(report: Str, label: Str) -> List<Int> {
  prefix = "{label}="
  report.words().filter_map(word => word.strip_prefix(prefix)?.to_int())
}

// Moves the clock, and then does the timer's work.
pub fn Bench.wait(edit self, time: Duration) {
  @now += time
  while @state.next_due() is some(due) and due <= @now {
    var draft = copy @state
    draft.catch_up(@now, batches.full_size)
    @commit(draft)
  }

  while not @state.finished_by(@now - @policy.history, batch: 1).is_empty() {
    var draft = copy @state
    draft.forget_finished(@now - @policy.history, batches.full_size)
    @commit(draft)
  }
}

// Puts jobs whose payload is the number of milliseconds that `work` takes over each.
pub fn Bench.put_jobs(edit self, owner: Str, count: Size, ms: Size) {
  for _ in 0..count { expect @send("PUT {owner} {ms}").starts_with("OK") }
}

fn Bench.commit(edit self, take draft: State) {
  var tx = saved_state.fake_tx("", @now)
  saved_state.run_rules(@state, draft, edit tx)
  expect tx.broken_rule is none
  @state = draft
}

fn Bench.respond(edit self, request: protocol.Request) -> Text? {
  var draft = copy @state
  reply: Text? = match request {
    :query(query) => return commands.answer(@state, query, @policy)
    :command(command) => commands.run(edit draft, command, @now, @now, @policy, batches.full_size)
    :take_job(_) => commands.take_job(edit draft, @now, @policy) else "NONE"
  }

  @commit(draft)
  reply
}

// Returns a bench that has accepted these requests.
pub fn bench_after(lines: [Str]) -> Bench {
  var bench = Bench.new()
  for line in lines { expect not bench.send(line).starts_with("ERR") }
  bench
}

// ## Rivals
//
// The same rules hold among customers and among one customer's users. So a test gives each rival
// one name, and the bench's level says which of those it is.

pub table Level | prefix: Str | suffix: Str | report: Str {
  customers     | ""          | " ann"      | "REPORT"
  users         | "firm "     | ""          | "USERS firm"
}

// Rivals that are customers may also have their limits set on their only users.
pub table LimitLevel | level: Level | limits_users: Bool {
  customers          | :customers   | false
  users              | :users       | true
  sole_users         | :customers   | true
}

pub fn LimitLevel.bench(self) -> Bench { Bench { level: @level, limits_users: @limits_users } }

// How a request names a rival's account, and the owner of its jobs.
fn Bench.account(self, name: Str) -> Text { "{@level.prefix}{name}" }
pub fn Bench.owner(self, name: Str) -> Text { "{@account(name)}{@level.suffix}" }

pub fn Bench.put(edit self, name: Str, count: Size, ms: Size = 1_000) {
  @put_jobs(@owner(name), count, ms)
}

pub fn Bench.set_weight(edit self, name: Str, weight: Int) {
  expect @send("WEIGHT {@account(name)} {weight}") == "OK"
}

// None removes the limit.
pub fn Bench.set_limit(edit self, name: Str, limit: Int?) {
  account = if @limits_users { @owner(name) } else { @account(name) }
  expect @send("LIMIT {account} {limit.map(most => "{most}") else "default"}") == "OK"
}

// Returns one figure for each rival, in the order of their names.
pub fn Bench.report(edit self, label: Str) -> List<Int> { @figures(@level.report, label) }

pub fn Bench.figure(edit self, name: Str, label: Str) -> Int {
  report = @send(@level.report)
  lines = report.lines()
  line = lines.first_where(each => each.starts_with("{name} ")) else panic("{name} isn't listed")
  figures_in(line, label)[0]
}

// ## Workers

// An attempt that a worker holds. Its id and its owner are as a request gives them, and its
// name is that owner's as a rival.
pub data Held { id: Text, owner: Text, name: Text, ms: Int }

// Takes a job whose payload is a time.
pub fn Bench.take_job(edit self) -> Held {
  reply = @send("TAKE")
  ["RUN", job, attempt, customer, user, _, payload] =
    reply.words().list()[..] else panic("got {reply}")
  ms = payload.to_int() else panic("the payload isn't a time")
  name = if @level is :customers { customer } else { user }
  Held { id: "{job} {attempt}", owner: "{customer} {user}", name, ms }
}

pub fn Bench.take_jobs(edit self, count: Size) -> List<Held> {
  List.filled_by(count, _ => @take_job())
}

pub fn Bench.acknowledge(edit self, attempts: [Held]) {
  for held in attempts { expect @send("ACK {held.id}").starts_with("OK") }
}

// Has one worker take a job, and acknowledge it once its time has passed.
pub fn Bench.run_job(edit self) -> Held {
  held = @take_job()
  @wait(held.ms * 1ms)
  expect @send("ACK {held.id}") == "OK {held.ms}"
  held
}

// Has one worker run this many jobs, one after another. Returns their owners.
pub fn Bench.work(edit self, count: Size) -> List<Text> {
  List.filled_by(count, _ => @run_job().owner)
}

// The same, but returns how many of them were this rival's.
pub fn Bench.turns_of(edit self, name: Str, count: Size) -> Size {
  @work(count).count(owner => owner == @owner(name))
}

// ## A pool of workers

data Running { held: Held, ends: Moment }

// Has one of the pool's workers spend this long on an attempt.
pub fn Bench.keep_busy(edit self, held: Held, time: Duration) {
  @pool.push(Running { held, ends: @now + time })
}

pub fn Bench.busy_workers(self) -> Size { @pool.size }

// Moves the clock to the end of the pool's next job, and returns it for the test to report on.
pub fn Bench.wait_for_next_end(edit self) -> Held {
  next = @pool.remove(@pool.find_min_by(each => each.ends) else panic("none is running"))
  @wait(next.ends - @now)
  next.held
}

pub fn Bench.has_job_ending_now(self) -> Bool { @pool.any(each => each.ends == @now) }
