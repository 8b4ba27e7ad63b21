// What a steady account gets while newcomers keep coming, and how long those newcomers wait. These
// tests look only at replies.
import ./bench { Bench, Held, Level }

// Steady's jobs are all there from the start, or each is put just before it acknowledges the last.
type Supply = all_at_once | before_ack

type Stream {
  bench: Bench = Bench.new(),
  supply: Supply = :all_at_once,
  newcomers: Size = 0,

  // The newcomers that have a job ready, and how many TAKEs each has seen.
  in_line: Map<Text, Int> = Map(),
  longest_wait: Int = 0,

  // The newcomers whose first job has been delivered, and who haven't had the chance of a second.
  on_first_step: Set<Text> = Set(),
}

// Has newcomers put one job each, until this many of them have one ready.
fn Stream.top_up(edit self, count: Size, ms: Size = 1_000) {
  while @in_line.size < count {
    @newcomers += 1
    @bench.put("new{@newcomers}", 1, ms)
    @in_line["new{@newcomers}"] = 0
  }
}

fn Stream.start_job(edit self) -> Held {
  job = @bench.take_job()
  for waiting in @in_line.keys() { @in_line.increment(waiting) }
  @longest_wait = max(@longest_wait, @in_line.values().max() else 0)
  if @in_line.swap_remove(job.name) is not none { @on_first_step.add(job.name) }
  job
}

// Has a lone worker run a job that it has just started, and renew its lease meanwhile.
fn Stream.finish(edit self, job: Held) {
  ends = @bench.now + job.ms * 1ms
  while ends - @bench.now > 20s {
    @bench.wait(20s)
    expect @bench.send("TOUCH {job.id}").starts_with("OK")
  }

  @bench.wait(ends - @bench.now)
  @resupply(job)
  @bench.acknowledge([job])
}

// Puts steady's next job, if that's due before this one is acknowledged.
fn Stream.resupply(edit self, job: Held) {
  if job.name == "steady" and @supply is :before_ack { @bench.put("steady", 1, job.ms) }
}

// Has one worker run this many jobs, with this many newcomers in line at each TAKE. Returns whose
// they were.
fn Stream.run(edit self, deliveries: Size, in_line: Size, ms: Size = 1_000) -> List<Text> {
  List.filled_by(deliveries, _ => {
    @top_up(in_line, ms)
    job = @start_job()
    @finish(job)
    job.name
  })
}

fn turns(order: [Text], name: Str) -> Size { order.count(each => each == name) }

test "a steady account gets its share of a stream, and no newcomer waits long" {
  set_time_limit(120s)
  var stream = Stream { bench: Bench(each(Level.all)), supply: each(Supply.all) }
  stream.bench.put("steady", if stream.supply is :all_at_once { 200 } else { 1 })
  expect 20 <= turns(stream.run(100, in_line: 2), "steady") <= 40
  expect stream.longest_wait <= 6

  // It hasn't been left with a credit or a debt.
  stream.bench.put("zeta", 50)
  order = stream.run(12, in_line: 0)
  expect turns(order, "steady") >= 4 and turns(order, "zeta") >= 4
}

test "a steady account with a higher weight gets more of a stream" {
  var stream = Stream { bench: Bench(each(Level.all)) }
  stream.bench.set_weight("steady", 9)
  stream.bench.put("steady", 200)
  expect 35 <= turns(stream.run(100, in_line: 2), "steady") <= 90
}

test "a steady account that starts out ahead of a stream waits, but not forever" {
  var stream = Stream { bench: Bench(each(Level.all)) }
  stream.bench.put("steady", 1, 10_000)
  stream.bench.put("steady", 199)
  expect stream.run(1, in_line: 1) == ["steady"]
  order = stream.run(100, in_line: 2)
  expect turns(order[..5], "steady") == 0 and turns(order, "steady") >= 10
}

test "a newcomer doesn't wait while an import catches up on another's long job" {
  (weight, ms, takes) = each((1, 1_000, 4), (1_000, 1_000, 4), (1, 100, 15))
  var stream = Stream { bench: Bench(each(Level.all)) }
  stream.bench.set_weight("acme", weight)
  stream.bench.put("gamma", 1, 60_000)
  stream.bench.put("acme", 200, ms)
  expect stream.run(1, in_line: 0) == ["gamma"]
  stream.bench.put("zeta", 1)
  expect stream.run(takes, in_line: 0).has("zeta")
}

// README.md gives these figures.
test "with long jobs or a high weight, a steady account gets less than its share of a stream" {
  (weight, ms, expected) = each((1, 1_000, 33), (1, 10_000, 9), (9, 1_000, 47))
  var stream = Stream {}
  stream.bench.set_weight("steady", weight)
  stream.bench.put("steady", 100, ms)
  expect turns(stream.run(100, in_line: 2, ms), "steady") == expected
}

// ## Beside an account that has no eligible job

// Has an account take this many jobs and hold them. If it's at its limit, it has another ready.
fn Stream.hold_jobs(edit self, name: Str, weight: Int, jobs: Size, is_at_limit: Bool) {
  @bench.policy.lease = 1h
  @bench.set_weight(name, weight)
  if is_at_limit { @bench.set_limit(name, jobs) }
  @bench.put(name, if is_at_limit { jobs + 1 } else { jobs })
  _ = @bench.take_jobs(jobs)
}

test "a heavy account's long job doesn't let newcomers starve a steady one" {
  set_time_limit(120s)
  var stream = Stream { bench: Bench(each(Level.all)) }
  (weight, is_at_limit) = each((1, false), (10, false), (100, false), (1_000, false), (1_000, true))
  stream.hold_jobs("heavy", weight, jobs: 1, is_at_limit)
  stream.bench.put("steady", 200, 100)
  expect 20 <= turns(stream.run(100, in_line: 2, ms: 100), "steady") <= 60
}

// README.md gives these figures. Heavy has an eligible job each time that one of its own ends.
test "a heavy account that keeps coming back from its limit does hold back a steady one" {
  set_time_limit(120s)
  (rounds_per_job, expected) = each((1, 1), (10, 27))
  var stream = Stream {}, order = List<Text>()
  stream.bench.set_weight("heavy", 1_000)
  stream.bench.set_limit("heavy", 1)
  stream.bench.put("heavy", 200)
  var held = stream.start_job()
  stream.bench.put("steady", 200, 100)
  for round in 0..100 {
    order.append(stream.run(1, in_line: 2, ms: 100))
    if round % rounds_per_job == 0 {
      stream.bench.acknowledge([held])
      stream.top_up(2, 100)
      held = stream.start_job()
    }
  }

  expect turns(order, "steady") == expected
}

// ## Any stream

type Few = Int where 1 <= it <= 4
type Weight = Int where 1 <= it <= 9
type Length = Int where 500 <= it <= 3_000

// When newcomers put their jobs. At the last two, another's place is often being kept.
type Arrival = before_take | after_take | before_ack

data Load {
  level: Level,
  supply: Supply,
  workers: Few,
  in_line: Few,
  arrival: Arrival,
  has_second_steps: Bool,  // Whether each newcomer puts another job before its first ACK.
  steady_ms: Length,
  newcomer_ms: Length,
}

// Waits for a free worker if there's none, and has it take a job. Returns whose that is.
fn Stream.deliver(edit self, load: Load) -> Text {
  if @bench.busy_workers() == load.workers {
    next = @bench.wait_for_next_end()
    @resupply(next)
    if load.arrival is :before_ack { @top_up(load.in_line + 1, load.newcomer_ms) }
    was_first = @on_first_step.swap_remove(next.name)
    if load.has_second_steps and was_first { @bench.put(next.name, 1, next.ms) }
    @bench.acknowledge([next])
  }

  @top_up(load.in_line, load.newcomer_ms)
  job = @start_job()
  @bench.keep_busy(job, job.ms * 1ms)
  if load.arrival is :after_take { @top_up(load.in_line + 1, load.newcomer_ms) }
  job.name
}

test "whatever the stream, a steady account keeps getting turns" (
  load: Load,
  weight: Weight,
  first_ms: Length,
) {
  set_time_limit(120s)
  var stream = Stream { bench: Bench(load.level), supply: load.supply }
  stream.bench.set_weight("steady", weight)
  stream.bench.put("steady", 1, first_ms)
  if load.supply is :all_at_once { stream.bench.put("steady", 3, load.steady_ms) }

  // Its share is at least a 20th, and its jobs are at most six times as long as the others.
  for _ in 0..4 {
    var passed_over = 0
    while stream.deliver(load) != "steady" {
      passed_over += 1
      expect passed_over <= 20 * 6
    }
  }
}

test "at equal weights, with jobs of up to a second, a steady account gets its share of a stream" (
  drawn: Load,
) {
  set_time_limit(120s)
  load = Load {
    ..drawn,
    steady_ms: 500 + drawn.steady_ms / 6,
    newcomer_ms: 500 + drawn.newcomer_ms / 6,
  }

  var stream = Stream { bench: Bench(load.level) }
  stream.bench.put("steady", 60, load.steady_ms)
  for _ in 0..60 { _ = stream.deliver(load) }

  // It may be a turn behind, and have a job that isn't recorded yet.
  expect stream.bench.figure("steady", "ahead") >= -2_000
}

type AnyWeight = Int where 1 <= it <= 1_000
data Holder { weight: AnyWeight, jobs: Few, is_at_limit: Bool }
type Holders = List<Holder> where 1 <= it.size <= 4
data Crowd { level: Level, workers: Few, in_line: Few, steady_weight: Weight }

// Returns how many of 60 jobs go to steady, while the holders keep other workers for themselves.
fn Crowd.steady_turns(self, holders: [Holder]) -> Size {
  var stream = Stream { bench: Bench(@level) }, order = List<Text>()
  for i, Holder { weight, jobs, is_at_limit } in holders {
    stream.hold_jobs("holder{i}", weight, jobs, is_at_limit)
  }

  stream.bench.set_weight("steady", @steady_weight)
  stream.bench.put("steady", 61, 200)
  while order.size < 60 {
    running = List.filled_by(@workers, _ => {
      stream.top_up(@in_line, 200)
      stream.start_job()
    })

    stream.bench.wait(200ms)
    for job in running {
      stream.bench.acknowledge([job])
      order.push(job.name)
    }
  }

  turns(order, "steady")
}

test "however heavy they are, accounts with no eligible job cost a steady one none of its turns" (
  crowd: Crowd,
  holders: Holders,
) {
  set_time_limit(120s)
  steady_turns = crowd.steady_turns(holders)
  expect steady_turns >= 6

  // One that's no heavier than the newcomers is a rival like them, as README.md says. The others'
  // time is still recorded, which can move a round's turns to just after the last.
  like_newcomers = holders.filter(holder => holder.weight == 1)
  expect steady_turns >= crowd.steady_turns(like_newcomers) - crowd.workers
}

// ## Any wait

type Seconds = Int where 1 <= it <= 600

test "however long they've waited, a newcomer waits for at most a second and a job of each rival's" (
  level: Level,
  weights: [AnyWeight; 3],
  lengths: [Length; 3],
  long_job: Seconds,
  earlier: Few,
) {
  // Each rival is timed first, since a refund of a high estimate can add to a newcomer's wait.
  var stream = Stream { bench: Bench(level) }
  for i in 0..3 { stream.bench.put("rival{i}", 1, lengths[i]) }
  _ = stream.run(3, in_line: 0)

  stream.bench.put("gamma", 1, long_job * 1_000)
  for i in 0..3 {
    stream.bench.set_weight("rival{i}", weights[i])
    stream.bench.put("rival{i}", 10, lengths[i])
  }

  _ = stream.run(earlier, in_line: 0)
  stream.bench.put("zeta", 1)
  var waited = [0; 3]
  while stream.run(1, in_line: 0)[0].strip_prefix("rival")?.to_int() is some(i) {
    expect waited[i] <= 1_000
    waited[i] += lengths[i]
  }
}

// ## Weights of any size

// Has a newcomer put one job, and returns how many others go ahead of it.
fn Stream.wait_of_newcomer(edit self, name: Str, ms: Size) -> Size {
  @bench.put(name, 1, ms)
  var ahead = 0
  while @run(1, in_line: 0) != [name] { ahead += 1 }
  ahead
}

// slow/weights.stet runs 2,000 jobs first, on the built server.
test "at equal weights of any size, a lone newcomer waits for about a job of each rival's" {
  set_time_limit(120s)
  var stream = Stream { bench: Bench(each(Level.all)) }
  weight = each(1, 10, 100, 1_000)
  stream.bench.set_weight("small", weight)
  for i in 0..20 {
    stream.bench.set_weight("rival{i}", weight)
    stream.bench.put("rival{i}", 20, 5)
  }

  _ = stream.run(300, in_line: 0)
  expect stream.wait_of_newcomer("small", 5) <= 40
}

type Factor = Int where 100 <= it <= 250
type Short = Int where 1 <= it <= 5
data Rival { weight: Few, ms: Short }
type BusyRivals = List<Rival> where 1 <= it.size <= 6
data History { level: Level, rivals: BusyRivals, newcomer: Rival, newcomers: Few }

// Returns how many jobs each newcomer waited for, with every weight multiplied by this.
fn History.waits(self, factor: Int) -> List<Size> {
  var stream = Stream { bench: Bench(@level) }
  for i, rival in @rivals {
    stream.bench.set_weight("rival{i}", rival.weight * factor)
    stream.bench.put("rival{i}", 1, rival.ms)
  }

  List.filled_by(@newcomers, i => {
    for _ in 0..100 / @newcomers { _ = stream.run_busy_job() }
    stream.bench.set_weight("small{i}", @newcomer.weight * factor)
    stream.bench.put("small{i}", 1, @newcomer.ms)
    var ahead = 0
    while stream.run_busy_job() != "small{i}" { ahead += 1 }
    ahead
  })
}

// Runs a job and returns whose it was. A rival's is replaced as it's delivered.
fn Stream.run_busy_job(edit self) -> Text {
  job = @start_job()
  if job.name.starts_with("rival") { @bench.put(job.name, 1, job.ms) }
  @finish(job)
  job.name
}

test "multiplying every weight by the same number moves no newcomer by more than a job of each rival's" (
  history: History,
  factor: Factor,
) {
  set_time_limit(120s)
  (plain, scaled) = (history.waits(1), history.waits(factor))
  for i, wait in plain { expect (scaled[i] - wait).abs() <= history.rivals.size }
}
