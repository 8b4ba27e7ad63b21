// Rules 3 and 7 among three or more rivals. These tests know nothing of floors or kept places, and
// look only at replies.
import sim
import ./bench { Bench, Held, Level }

// A report lists them in this order.
const rivals = ["acme", "beta", "gamma", "zeta"]

fn index_of(rival: Str) -> Size { rivals.find(rival) else panic("it isn't a rival") }

type Weight = Int where 1 <= it <= 7
type Workers = Int where 1 <= it <= 4

// Returns a queue that knows all the rivals, and whose leases are too long to run out.
fn contest(level: Level, weights: [Weight; 4] = [1; 4]) -> Bench {
  var bench = Bench(level)
  bench.policy.lease = 24h
  for i, rival in rivals { bench.set_weight(rival, weights[i]) }
  bench
}

// Runs jobs up to the next one that isn't this rival's, and returns how many came first.
fn Bench.turns_in_a_row(edit self, rival: Str) -> Size {
  var turns = 0
  while @run_job().name == rival { turns += 1 }
  turns
}

// ## Newcomers

// Beta is owed 41 turns, and zeta starts a second after it.
test "a newcomer goes as far ahead of a busy account as one that was kept waiting could" {
  (beta_jobs, turns) = each((0, 1), (1, 40))
  var bench = contest(each(Level.all))
  bench.put("acme", 50)
  running = bench.take_jobs(4)
  bench.put("beta", beta_jobs)
  bench.wait(10_001ms)  // The odd millisecond rules out a tie.
  bench.put("zeta", 50)
  bench.acknowledge(running)

  expect bench.figure("zeta", "share") == 0
  expect bench.run_job().name == if beta_jobs == 0 { "acme" } else { "beta" }
  expect bench.turns_in_a_row("zeta") == turns
}

type Seconds = Int where 0 <= it <= 4
type Jobs = Int where 1 <= it <= 4

// Acme has every worker, first by itself and then while beta waits. Then zeta comes.
test "a newcomer takes turns with the least served, and is owed a second less than that one" (
  level: Level,
  workers: Workers,
  alone: Seconds,
  waiting: Seconds,
  beta_jobs: Jobs,
  has_run_before: Bool,
) {
  var bench = contest(level)
  if has_run_before {
    bench.put("zeta", 1)
    _ = bench.run_job().name
  }

  bench.put("acme", workers + 1)
  running = bench.take_jobs(workers)
  bench.wait(alone * 1s)
  bench.put("beta", beta_jobs)
  bench.wait(waiting * 1s)

  // This is in turns. An attempt counts for at least 1 ms, and it takes a turn to make that up.
  owed = if alone + waiting == 0 { 1 } else { workers * waiting }
  bench.put("zeta", owed + 1)
  bench.acknowledge(running)

  for turn in 0..owed {
    if turn < beta_jobs { expect bench.run_job().name == "beta" }

    // Zeta starts later by beta's share of the time that it waited, up to a second.
    if turn > 0 or owed == 1 { expect bench.run_job().name == "zeta" }
  }

  expect bench.run_job().name == "acme"
}

// Makes random requests, with jobs for these rivals.
fn Bench.act_at_random(edit self, names: [Str], edit running: List<Held>) {
  for _ in 0..20 {
    match Sim.below(9) {
      0 | 1 => @put(sim.one_of(names), 1)
      2..=4 => if @state.ready_jobs > 0 { running.push(@take_job()) }
      5 | 6 => @wait(sim.one_of([1ms, 400ms, 999ms, 3s, 20s]))
      else => if not running.is_empty() {
        (at, verb) = (Sim.below(running.size), ["ACK", "ACK", "FAIL", "TOUCH"][Sim.below(4)])
        expect @send("{verb} {running[at].id}").starts_with("OK")
        if verb != "TOUCH" { running.remove(at) }
      }
    }
  }
}

test "after any history, a newcomer is ahead of the least served by at most a second for each job" (
  level: Level,
  weights: [Weight; 4],
) {
  set_time_limit(120s)
  var bench = contest(level, weights), running = List<Held>()
  others = ["acme", "beta", "gamma"]
  bench.act_at_random(rivals, edit running)
  while bench.figure("zeta", "ready") + bench.figure("zeta", "delayed") > 0 {
    bench.wait(1s)
    if bench.state.ready_jobs > 0 { running.push(bench.take_job()) }
  }

  bench.acknowledge(running.filter(held => held.name == "zeta"))
  running.retain(held => held.name != "zeta")
  share_before = bench.figure("zeta", "share")
  bench.act_at_random(others, edit running)

  // Zeta has been idle, and comes back just before the running jobs end. A second of another's time
  // can be worth as many of zeta's turns as its weight.
  if bench.state.ready_jobs == 0 { bench.put(sim.one_of(others), 1) }
  most_turns = 1 + running.size * weights[index_of("zeta")]
  bench.put("zeta", most_turns + 1)
  bench.acknowledge(running)

  expect bench.figure("zeta", "share") - share_before <= running.size * 1_000
  expect bench.turns_in_a_row("zeta") <= most_turns
}

// ## Workflows

// With several workers, jobs take under a second. Rule 7 in NOTES.md doesn't cover a workflow that
// has nothing ready for longer than that while others' jobs run.
type Length = Int where 1 <= it <= 999

// Acme has an import, beta and zeta have workflows, and gamma has a few jobs.
data Load {
  level: Level,
  weights: [Weight; 4],
  lengths: [[Length; 2]; 4],
  workers: Workers,
  gamma_jobs: Jobs,
}

// When a workflow's next job is put: they're all there from the start, or it's put as soon as the
// last is delivered, or only when a worker is about to finish a job or ask for one.
type Supply = all_at_once | after_delivery | just_in_time

data Turn { rival: Text, time: Duration }

const deliveries = 30
const workflows = ["beta", "zeta"]

fn Load.unit(self) -> Duration {
  if @workers == 1 { 25ms } else { 1ms }
}

// Returns the jobs in the order that they were delivered. If gamma returns, that's at random, while
// a job is running.
fn Load.turns(self, supply: Supply, gamma_returns: Bool) -> List<Turn> {
  var bench = contest(@level, @weights), turns = List<Turn>()
  bench.put("acme", deliveries + 1)
  bench.put("gamma", @gamma_jobs)
  for rival in workflows {
    bench.put(rival, if supply is :all_at_once { deliveries + 1 } else { 1 })
  }

  for delivery in 0..deliveries {
    if bench.busy_workers() == @workers {
      next = bench.wait_for_next_end()
      if gamma_returns and Sim.below(3) == 0 { bench.put("gamma", 1) }
      bench.top_up()
      bench.acknowledge([next])
    }

    bench.top_up()
    held = bench.take_job()
    if supply is :after_delivery { bench.top_up() }

    rival = held.name
    time = @lengths[index_of(rival)][delivery % 2] * @unit()
    bench.keep_busy(held, time)
    turns.push(Turn { rival, time })
  }

  turns
}

fn Bench.top_up(edit self) {
  for rival in workflows {
    if @figure(rival, "ready") == 0 { @put(rival, 1) }
  }
}

test "two workflows among other rivals are served just as if they had queued all their jobs" (
  load: Load,
  is_late: Bool,
) {
  set_time_limit(120s)
  supply: Supply = if is_late { :just_in_time } else { :after_delivery }
  expect load.turns(supply, gamma_returns: false) == load.turns(:all_at_once, gamma_returns: false)
}

// A lone worker has no job running when it asks, so no estimate comes into this.
test "while another rival comes and goes, no steady one is served before one that has had less" (
  load: Load,
  supply: Supply,
) {
  set_time_limit(120s)
  var micros = [0; 4]
  for turn in Load { ..load, workers: 1 }.turns(supply, gamma_returns: true) {
    served = List.filled_by(4, i => micros[i] / load.weights[i])
    if turn.rival != "gamma" {
      expect ["acme", "beta", "zeta"].all(
        other => served[index_of(turn.rival)] <= served[index_of(other)]
      )
    }

    micros[index_of(turn.rival)] += turn.time.micros()
  }
}

// ## Beside a kept place

test "of two workflows that have had the same, neither shuts the other out" {
  var bench = contest(each(Level.all))
  bench.put("gamma", 2)
  long_job = bench.take_job()
  for rival in workflows { bench.put(rival, 1) }
  bench.wait(50s)
  bench.acknowledge([long_job])

  steps = bench.take_jobs(2)
  for rival in workflows { bench.put(rival, 60) }
  bench.acknowledge(steps)
  for _ in 0..3 {
    for rival in ["zeta", "beta"] { expect bench.run_job().name == rival }
  }
}

// Gamma has one long job while acme and zeta wait. Then workers take all of theirs in turn, so
// those two are level, and zeta's place is kept. Returns the attempts that are running.
fn Bench.hold_after_waiting(edit self, time: Duration, jobs_each: Jobs) -> List<Held> {
  @put("gamma", 1)
  long_job = @take_job()
  for rival in ["acme", "zeta"] { @put(rival, jobs_each) }
  @wait(time)
  @acknowledge([long_job])
  @take_jobs(2 * jobs_each)
}

test "two that are level take turns, in whatever order they put more jobs and end their last" (
  level: Level,
  waiting: Seconds,
  jobs_each: Jobs,
) {
  set_time_limit(120s)
  var bench = contest(level), to_put: List<Text> = ["acme", "zeta"]
  var running = bench.hold_after_waiting(waiting * 5s, jobs_each)
  while running.size + to_put.size > 0 {
    at = Sim.below(running.size + to_put.size)
    if at < running.size {
      bench.acknowledge([running.remove(at)])
    } else {
      bench.put(to_put.remove(at - running.size), 6)
    }
  }

  for _ in 0..3 { expect bench.run_job().name != bench.run_job().name }
}

test "one that joins beside a kept place is owed the time that its estimates then keep it waiting" {
  var bench = contest(each(Level.all))
  running = bench.hold_after_waiting(1s, jobs_each: 4)
  bench.put("acme", 10)
  bench.acknowledge(running.filter(held => held.name == "zeta"))
  bench.put("gamma", 30)
  expect bench.turns_in_a_row("gamma") == 3

  // Acme has now had four jobs for four seconds, and a fifth for one.
  bench.acknowledge(running)
  expect bench.turns_in_a_row("gamma") == 17 - 3
}

test "holding a job saves up no credit, even if an account that's now idle has had more" {
  var bench = contest(each(Level.all))
  running = bench.hold_after_waiting(50s, jobs_each: 4)
  bench.acknowledge(running.filter(held => held.name == "zeta")[1..])
  bench.wait(10s)
  for rival in ["zeta", "acme"] { bench.put(rival, 40) }
  bench.acknowledge(running)
  expect bench.turns_in_a_row("zeta") == 1
}

test "one that was level when it took its last job still is, whatever a third account has had" (
  level: Level,
  waiting: Seconds,
  holding: Seconds,
  jobs_each: Jobs,
  acme_waits: Bool,
) {
  set_time_limit(120s)
  var bench = contest(level)
  running = bench.hold_after_waiting(waiting * 5s, jobs_each)
  bench.acknowledge(running.filter(held => held.name == "zeta")[1..])
  if acme_waits { bench.put("acme", 1) }
  for _ in 0..holding {
    bench.wait(1s)
    _ = bench.send("TOUCH {running[Sim.below(running.size)].id}")
  }

  for rival in ["zeta", "acme"] { bench.put(rival, 8) }
  bench.acknowledge(running)

  // Zeta wins the tie, and may be owed a second of each of acme's jobs.
  expect 1 <= bench.turns_in_a_row("zeta") <= 1 + jobs_each
}

// ## The limits of rule 3

test "holding a job gains as much on a busy account as one that's kept waiting does" {
  var bench = contest(each(Level.all))
  bench.put("acme", 5)
  running = bench.take_jobs(4)
  for rival in ["zeta", "beta"] { bench.put(rival, 1) }
  held = bench.take_jobs(1)
  bench.wait(10s)
  bench.put("zeta", 50)
  bench.acknowledge(running + held)
  expect bench.run_job().name == "beta"
  expect bench.turns_in_a_row("zeta") == 30
}

test "a newcomer waits for an account that a refund has left below the floor" {
  var bench = Bench.new()
  bench.put_jobs("acme ann", 1, 20_000)
  _ = bench.work(1)
  bench.put_jobs("beta ann", 2, 25_000)
  bench.put_jobs("acme ann", 30, 1_000)
  _ = bench.work(1)
  running = bench.take_jobs(2)
  bench.wait(1s)
  bench.acknowledge(running)
  bench.put_jobs("zeta ann", 1, 1_000)
  expect bench.work(26).find("zeta ann") == 25
}
