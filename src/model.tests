// Compares the queue with a slow, plain model of the same rules. The model keeps no
// totals and no indexes, shares out time by visiting everyone, and calls nothing of the real code.
import sim
import ./bench { Bench, figures_in }
import ./policy { MaxRunning }

const customers: List<Text> = ["acme", "bolt", "cask"]
const users: List<Text> = ["ann", "bo"]
const lease = 30_000

// Each run uses one of these, which all include the weight that an account starts with. Only the
// first set divides a millisecond with nothing left over.
table Weights | values: [Int; 3] {
  whole       | [1, 2, 4]
  small       | [1, 3, 7]
  large       | [1, 7, 999]
  greatest    | [1, 6, 1_000]
}

// Returns a number that every sum of up to three of the weights divides. Shares are counted in that
// many parts of a millisecond, so the model's are exact.
fn parts_for(weights: [Int; 3]) -> i128 {
  choices = [0, weights[0], weights[1], weights[2]]
  var parts: i128 = 1
  for first in weights {
    for second in choices {
      for third in choices {
        total = first + second + third
        parts *= total / total.gcd(Int(parts % total))
      }
    }
  }

  parts
}

// A customer, in the group "", or a user, in its customer's group.
data Party {
  group: Text,
  name: Text,
  weight: Int = 1,
  limit: Int? = none,
  joined: Int = 0,
  is_provisional: Bool = false,
  floor_on_joining: Int = 0,

  // Where it was when it was last lifted or given a new weight, and the time that it has had since.
  // That's divided all at once, so the model has no remainder to carry.
  start: Int = 0,
  time_since: Int = 0,

  // From when its last eligible job is delivered or cancelled until it returns, goes idle or misses
  // a delivery: when it left the line, and the position that it can come back to.
  left: Int? = none,
  own_floor: Int = 0,
  owed_until: Int? = none,  // Where its rival was, if its last delivery left it held back.

  estimate: Int? = none,
  share_parts: i128 = 0,
}

data ModelJob { customer: Text, user: Text, stage: Text = "ready", due: Int = 0, attempts: Int = 0 }

data Run {
  job: Int,
  number: Int,
  started: Int,
  estimate: Int,
  time: Int = 0,
  outcome: Text = "running",
}

type Model {
  weights: [Int; 3],
  parts: i128,
  max_running: Int?,
  now: Int = 0,
  parties: List<Party> = [],
  jobs: List<ModelJob> = [],
  runs: List<Run> = [],
  floors: Map<Text, Int> = Map(),
  floors_on_return: Map<Text, Int> = Map(),
  tides: Map<Text, Int> = Map(),
  tide_parts: Map<Text, i128> = Map(),  // What's left over, in exact parts of a microsecond.
  newcomer_weights: Map<Text, Int> = Map(),
  joins: Int = 0,
}

fn Party.owns(self, job: ModelJob) -> Bool {
  if @group == "" { job.customer == @name } else { job.customer == @group and job.user == @name }
}

fn Party.position(self) -> Int { @start + @time_since * 1_000 / @weight }

fn Party.restart_at(edit self, position: Int) { (@start, @time_since) = (position, 0) }

fn Party.lift_to(edit self, level: Int) {
  if @position() < level { @restart_at(level) }
}

fn Party.set_weight(edit self, weight: Int) {
  if weight != @weight { @restart_at(@position()) }
  @weight = weight
}

fn Model.count(self, party: Party, stage: Str) -> Int {
  @jobs.count(job => job.stage == stage and party.owns(job))
}

fn Model.room(self, party: Party) -> Int {
  limit = party.limit else (if party.group == "" { @max_running } else { none })
  max((limit else return @jobs.size) - @count(party, "running"), 0)
}

// How many jobs it could start. A user's limit counts for its customer, but not the other way
// round.
fn Model.startable(self, party: Party) -> Int {
  wanted = if party.group == "" {
    @parties.filter(user => user.group == party.name).sum(user => @startable(user))
  } else {
    @count(party, "ready")
  }

  min(wanted, @room(party))
}

fn Model.waits(self, party: Party) -> Bool { @startable(party) > 0 }

fn Model.is_held(self, party: Party) -> Bool { @count(party, "ready") > 0 and not @waits(party) }

fn Model.used(self, party: Party) -> Int {
  @runs.sum(run => if party.owns(@jobs[run.job]) { run.time } else { 0 })
}

// What it has been charged beyond the time that it has used.
fn Model.reserved(self, party: Party) -> Int {
  @runs
    .filter(run => run.outcome == "running" and party.owns(@jobs[run.job]))
    .sum(run => max(run.estimate, run.time) - run.time)
}

fn Model.service(self, party: Party) -> Int {
  party.start + (party.time_since + @reserved(party)) * 1_000 / party.weight
}

fn Model.least_served(self, group: Str, apart_from: Str = "") -> Party? {
  waiting = @parties.filter(party => party.group == group and @waits(party))
  waiting.filter(party => party.name != apart_from).min_by(party => (@service(party), party.joined))
}

fn Model.find(self, group: Str, name: Str) -> Size {
  @parties.find_where(party => party.group == group and party.name == name) else panic("unknown")
}

fn Model.owners(self, job: ModelJob) -> [Size; 2] {
  [@find("", job.customer), @find(job.customer, job.user)]
}

fn Model.find_absent(self, group: Str) -> Size? {
  @parties.find_where(party => party.group == group and party.left is not none)
}

// Time that a job has just had recorded, and the pace of each of its owners' groups before that.
data Spell { job: ModelJob, from: Int, until: Int, paces: [Int; 2] }

fn Model.pace(self, group: Str) -> Int {
  running = @parties.filter(party => party.group == group and @count(party, "running") > 0)
  @least_served(group)?.position()
    else running.map(party => party.position()).max()
    else panic("a job is running")
}

fn Model.raise_floors(edit self, customer: Str, spell: Spell? = none) {
  for i, group in ["", customer] {
    highest = @parties.filter(party => party.group == group).map(party => party.position()).max()
    level = @least_served(group)?.position() else highest else 0
    floor = max(level, @floors.get(group) else 0)
    @floors[group] = floor

    // An absent party is owed nothing for time that passed while it was away.
    absent = @find_absent(group) else continue
    Spell { job, from, until, paces } = spell else continue
    left = @parties[absent].left else panic("it's absent")
    var away_from = if @least_served(group) is none { left - 1_000 } else { left + 1_000 }
    if @is_held(@parties[absent]) { away_from = from }
    owner = copy @parties[@owners(job)[i]]
    advance = max((@least_served(group) else owner).position() - paces[i], 0)
    rise = min(advance, max(until - max(from, away_from), 0) * 1_000 / owner.weight)
    @parties[absent].own_floor = min(@parties[absent].own_floor + rise, floor)
  }

  for group in ["", customer] { @settle_tide(group) }
}

// A newcomer waits for at most a second more of the work of each party that's waiting or absent.
fn Model.settle_tide(edit self, group: Str) {
  var limits = List<Int>()
  for party in @parties.filter(each => each.group == group) {
    second = 1_000_000 / party.weight
    if @waits(party) { limits.push(party.position() + second) }
    if party.left is not none { limits.push(max(party.position(), party.own_floor) + second) }
  }

  tide = max(@tides.get(group) else 0, @level(group))
  @tides[group] = if @least_served(group) is none {
    @level(group)
  } else {
    min(tide, limits.min() else tide)
  }
}

fn Model.level(self, group: Str) -> Int {
  floor = @floors.get(group) else 0
  absent = @find_absent(group) else return floor
  min(floor, max(@parties[absent].position(), @parties[absent].own_floor))
}

// If any running attempt has a second that isn't recorded, they're all brought up to date.
fn Model.record_if_lagging(edit self) {
  lagging = List
    .filled_by(@runs.size, i => i)
    .filter(i => @runs[i].outcome == "running" and @runs[i].started + @runs[i].time < @now)
    .sorted_by(i => (@runs[i].started + @runs[i].time, @runs[i].job))
  if lagging.all(i => @now - @runs[i].started - @runs[i].time < 1_000) { return }
  for i in lagging {
    spell = @record(i, @now)
    @raise_floors(spell.job.customer, spell)
  }
}

fn Model.make_ready(edit self, index: Size) {
  job = copy @jobs[index]
  if @owners(job).any(at => @count(@parties[at], "ready") == 0) { @record_if_lagging() }
  outside = @out_of_line(@owners(job))
  @jobs[index].stage = "ready"
  @admit(outside, by_ending: false)
  @raise_floors(job.customer)
}

fn Model.out_of_line(self, parties: [Size]) -> List<Size> {
  parties.filter(at => not @waits(@parties[at]))
}

// Those of these parties that now have an eligible job join the line.
fn Model.admit(edit self, outside: [Size], by_ending: Bool) {
  for at in outside {
    if @waits(@parties[at]) { @join(at, by_ending) }
  }
}

// The floor for a party, when one of its attempts has just ended and brought it back.
fn Model.floor_after_limit(self, party: Party, floor: Int) -> Int {
  rival = @least_served(party.group, apart_from: party.name) else return floor
  running =
    1 + @parties.filter(each => each.group == party.group).sum(each => @count(each, "running"))
  allowance = min(1_000_000 / rival.weight, running * 1_000_000 / party.weight)
  owed = party.owed_until.map(until => until - party.position()) else 0
  lead = max(allowance, min(owed, (rival.estimate else 0) * 1_000 / rival.weight))
  min(floor - lead, rival.position())
}

fn Model.join(edit self, at: Size, by_ending: Bool) {
  party = copy @parties[at]
  var floor = @floors.get(party.group) else 0
  if by_ending { floor = @floor_after_limit(party, floor) }
  if party.left is not none {
    @parties[at].left = none
    @parties[at].lift_to(min(party.own_floor, floor))
    @floors[party.group] = party.own_floor
    @floors_on_return[party.group] = party.own_floor
    return
  }

  @joins += 1
  @parties[at].lift_to(min(@level(party.group), floor))
  if @count(party, "running") == 0 and not by_ending {
    @parties[at].lift_to(@tides.get(party.group) else 0)
    @newcomer_weights[party.group] = party.weight
  }

  @parties[at].joined = @joins
  @parties[at].is_provisional = @parties[at].position() < floor
  @parties[at].floor_on_joining = floor
}

fn Model.serve(edit self, at: Size) {
  var party = copy @parties[at]
  if @find_absent(party.group) is some(absent) { @parties[absent].left = none }
  if party.is_provisional {
    floor = @floors_on_return.get(party.group) else @floors.get(party.group) else 0
    party.lift_to(min(floor, party.floor_on_joining))
  }

  rival = @least_served(party.group, apart_from: party.name)
  party.owed_until = if @is_held(party) { rival?.position() } else { none }
  left: Int? = if @waits(party) { none } else { @now }
  if left is not none { @floors_on_return.swap_remove(party.group) }
  @parties[at] = Party { ..party, is_provisional: false, left, own_floor: party.position() }
}

// Others that have a weight above 1 and no eligible job are left out, if on average such parties
// outweigh the latest newcomer.
fn Model.tide_weight(self, charged: Party) -> Int {
  active = @parties.filter(party => {
    party.group == charged.group and (@waits(party) or @count(party, "running") > 0)
  })

  holders = active.filter(party => party.weight > 1 and not @waits(party))
  newcomer = @newcomer_weights.get(charged.group) else 1_000
  are_heavy = holders.sum(party => party.weight - newcomer) > 0
  left_out = holders.filter(party => are_heavy and party.name != charged.name)
  active.sum(party => party.weight) - left_out.sum(party => party.weight)
}

fn Model.record(edit self, index: Size, until: Int) -> Spell {
  run = copy @runs[index]
  paces = [@pace(""), @pace(@jobs[run.job].customer)]
  added = max(max(until - run.started, 1) - run.time, 0)
  @runs[index].time += added
  for at in @owners(@jobs[run.job]) {
    @parties[at].time_since += added
    active = List.filled_by(@parties.size, i => i).filter(i => {
      @parties[i].group == @parties[at].group
        and (@waits(@parties[i]) or @count(@parties[i], "running") > 0)
    })

    total_weight = active.sum(i => @parties[i].weight)
    group = copy @parties[at].group
    rise = (@tide_parts.get(group) else 0) + @parts / @tide_weight(@parties[at]) * added * 1_000
    @tides.get_or_insert(group, 0) += Int(rise / @parts)
    @tide_parts[group] = rise % @parts
    for i in active {
      @parties[i].share_parts += @parts / total_weight * @parties[i].weight * added
    }
  }

  from = run.started + run.time
  Spell { job: @jobs[run.job], from, until: from + added, paces }
}

fn Model.end(edit self, index: Size, outcome: Str, at: Int) {
  owners = @owners(@jobs[@runs[index].job])
  is_last_job =
    owners.any(owner => @count(@parties[owner], "ready") + @count(@parties[owner], "running") == 1)
  if is_last_job or owners.any(owner => @is_held(@parties[owner])) { @record_if_lagging() }

  outside = @out_of_line(owners)
  spell = @record(index, at)
  @runs[index].outcome = outcome
  run = copy @runs[index]
  for owner in @owners(@jobs[run.job]) {
    before = @parties[owner].estimate else run.time
    gap = run.time - before
    @parties[owner].estimate = before + (gap + 3 * gap.sign()) / 4
  }

  @jobs[run.job].stage = if outcome is "failed" | "expired" { "delayed" } else { outcome }
  @jobs[run.job].due = at + min(1_000 << min(run.number - 1, 20), 3_600_000)
  @admit(outside, by_ending: true)
  for owner in owners {
    if @count(@parties[owner], "running") == 0 { @parties[owner].left = none }
  }

  @raise_floors(spell.job.customer, spell)
}

// ## Each request, with the reply that it should get

fn Model.put(edit self, customer: Str, user: Str) -> Text {
  @jobs.push(ModelJob { customer, user, stage: "new" })
  @make_ready(@jobs.size - 1)
  "OK {@jobs.size}"
}

fn Model.take_job(edit self) -> Text {
  customer = @least_served("") else return "NONE"
  user = @least_served(customer.name) else panic("a job is ready")
  index = @jobs.find_where(job => user.owns(job) and job.stage == "ready") else panic("it's ready")
  number = @jobs[index].attempts + 1
  @jobs[index] = ModelJob { ..@jobs[index], stage: "running", due: @now + lease, attempts: number }
  estimate = user.estimate else customer.estimate else 1_000
  @runs.push(Run { job: index, number, started: @now, estimate })
  for at in @owners(@jobs[index]) { @serve(at) }
  @raise_floors(customer.name)
  "RUN {index + 1} {number} {customer.name} {user.name} {lease} x"
}

fn Model.finish(edit self, index: Size, outcome: Str) -> Text {
  if @runs[index].outcome == "running" { @end(index, outcome, @now) }
  if @runs[index].outcome == outcome { "OK {@runs[index].time}" } else { "ERR ended" }
}

fn Model.touch(edit self, index: Size) -> Text {
  if @runs[index].outcome != "running" { return "ERR ended" }
  spell = @record(index, @now)
  job = @runs[index].job
  @jobs[job].due = @now + lease
  @raise_floors(spell.job.customer, spell)
  "OK {@runs[index].time}"
}

fn Model.cancel(edit self, index: Size) -> Text {
  match @jobs[index].stage[..] {
    "done" | "dropped" => return "ERR ended"
    "running" => @end(@latest_run(index), "cancelled", @now)
    "ready" => @cancel_ready_job(index)
    else => @jobs[index].stage = "cancelled"
  }

  "OK"
}

fn Model.cancel_ready_job(edit self, index: Size) {
  owners = @owners(@jobs[index])
  if owners.any(at => @count(@parties[at], "ready") == 1) { @record_if_lagging() }
  in_line = owners.filter(at => @waits(@parties[at]))
  @jobs[index].stage = "cancelled"
  for at in @out_of_line(in_line) {
    party = copy @parties[at]
    if @count(party, "running") == 0 or party.is_provisional { continue }
    if @find_absent(party.group) is not none { continue }
    own_floor = min(party.position(), @floors.get(party.group) else 0)
    @parties[at] = Party { ..party, left: @now, own_floor }
    @floors_on_return.swap_remove(party.group)
  }

  @raise_floors(copy @jobs[index].customer)
}

fn Model.latest_run(self, job: Size) -> Size {
  @runs.find_last_where(run => run.job == job) else panic("it has been delivered")
}

fn Model.set_limit(edit self, customer: Str, user: Str?, limit: Int?) {
  @record_if_lagging()
  var affected: List<Size> = [@find("", customer)]
  if user is some(name) { affected.push(@find(customer, name)) }
  outside = @out_of_line(affected)
  @parties[affected[affected.size - 1]].limit = limit
  @admit(outside, by_ending: false)
  @raise_floors(customer)
}

fn Model.tick(edit self) {
  for index in 0..@jobs.size {
    job = copy @jobs[index]
    if job.due != @now { continue }
    if job.stage == "delayed" { @make_ready(index) }
    if job.stage == "running" { @end(@latest_run(index), "expired", @now) }
  }
}

fn Model.next_due(self) -> Int? {
  @jobs.filter(job => job.stage is "running" | "delayed").map(job => job.due).min()
}

// ## The comparison

fn pass_time(edit bench: Bench, edit model: Model, ms: Int) {
  end = model.now + ms
  while model.now < end {
    step = min(model.next_due() else end, end) - model.now
    model.now += step
    model.tick()
    bench.wait(Duration.from_ms(step))
  }
}

fn take_step(edit bench: Bench, edit model: Model) {
  (customer, user) = (customers[Sim.below(3)], users[Sim.below(2)])
  match Sim.below(12) {
    0..=2 => expect bench.send("PUT {customer} {user} x") == model.put(customer, user)
    3..=5 => expect bench.send("TAKE") == model.take_job()
    6..=8 => report_on_attempt(edit bench, edit model)
    9 | 10 => pass_time(edit bench, edit model, [1, 7, 300, 1_000, 16_000][Sim.below(5)])
    else => {
      (group, name) = if Sim.below(2) == 0 { ("", customer[..]) } else { (customer[..], user[..]) }
      weight = model.weights[Sim.below(3)]
      expect bench.send("WEIGHT {"{group} {name}".trim()} {weight}") == "OK"
      at = model.find(group, name)
      model.record_if_lagging()
      model.parties[at].set_weight(weight)
      model.raise_floors(customer)
    }
  }
}

fn change_a_limit(edit bench: Bench, edit model: Model) {
  customer = customers[Sim.below(3)]
  user: Str? = if Sim.below(2) == 0 { none } else { users[Sim.below(2)][..] }
  limits: [Int?; 5] = [none, 0, 1, 1, 2]
  limit = limits[Sim.below(5)]
  account = "{customer} {user else ""}".trim()
  expect bench.send("LIMIT {account} {limit.map(most => "{most}") else "default"}") == "OK"
  model.set_limit(customer, user, limit)
}

// The attempt is a recent one, which may have ended already.
fn report_on_attempt(edit bench: Bench, edit model: Model) {
  if model.runs.is_empty() { return }
  index = model.runs.size - 1 - Sim.below(min(model.runs.size, 3))
  id = "{model.runs[index].job + 1} {model.runs[index].number}"
  match Sim.below(5) {
    0 | 1 => expect bench.send("ACK {id}") == model.finish(index, "done")
    2 => expect bench.send("FAIL {id}") == model.finish(index, "failed")
    3 => expect bench.send("DROP {id}") == model.finish(index, "dropped")
    else => expect bench.send("TOUCH {id}") == model.touch(index)
  }
}

// The job is a recent one, or one that has been delivered recently, and may be finished already.
fn cancel_a_job(edit bench: Bench, edit model: Model) {
  recent = List.filled_by(model.jobs.size, i => i).last_items(4)
    + model.runs.last_items(2).map(run => run.job)
  if recent.is_empty() { return }
  index = recent[Sim.below(recent.size)]
  expect bench.send("CANCEL {index + 1}") == model.cancel(index)
}

fn compare_jobs(edit bench: Bench, model: Model) {
  for index, ModelJob { customer, user, stage, attempts, .. } in model.jobs {
    expect bench.send("JOB {index + 1}") == "OK {customer} {user} {stage} {attempts}"
  }

  for Run { job, number, outcome, estimate, time, .. } in model.runs {
    expect bench.send("ATTEMPT {job + 1} {number}") == "OK {outcome} {estimate} {time}"
  }
}

fn compare_report(edit bench: Bench, model: Model, group: Str) {
  report = bench.send(if group == "" { "REPORT" } else { "USERS {group}" })
  parties = model.parties.filter(party => party.group == group)
  used = parties.map(party => model.used(party))
  expect figures_in(report, "used") == used
  expect figures_in(report, "charged")
    == List.filled_by(parties.size, i => used[i] + model.reserved(parties[i]))
  for stage in ["ready", "running", "delayed"] {
    expect figures_in(report, stage) == parties.map(party => model.count(party, stage))
  }

  // Each share is a nearest millisecond to the exact one, and the exact ones add up.
  for i, share in figures_in(report, "share") {
    expect (share * model.parts - parties[i].share_parts).abs() <= model.parts / 2
  }

  expect parties.sum(party => party.share_parts) == used.sum() * model.parts
}

// A slip in rounding would seldom change the order of jobs, so this looks at the places themselves.
fn compare_line(bench: Bench, model: Model, group: Str) {
  roster = if group == "" { bench.state.customers } else { bench.state.users }
  expect roster.group(group).floor == (model.floors.get(group) else 0)
  expect roster.group(group).tide == (model.tides.get(group) else 0)
  for party in model.parties.filter(each => each.group == group) {
    account = roster.accounts.get((party.group, party.name)) else panic("it was given a weight")
    expect account.position == party.position() and account.service() == model.service(party)
  }
}

fn compare(weights: Weights, has_limits: Bool, max_running: MaxRunning?, cancels: Bool = false) {
  var bench = Bench.new()
  bench.policy.max_running = max_running
  var model = Model { weights: weights.values, parts: parts_for(weights.values), max_running }
  for customer in customers {
    model.parties.push(Party { group: "", name: customer })
    for user in users {
      model.parties.push(Party { group: customer, name: user })
      _ = bench.send("WEIGHT {customer} {user} 1")
    }
  }

  for _ in 0..10 {
    if has_limits {
      change_a_limit(edit bench, edit model)

      // A limit only shows when there are jobs for it to hold back.
      (customer, user) = (customers[Sim.below(3)], users[Sim.below(2)])
      for _ in 0..3 {
        expect bench.send("PUT {customer} {user} x") == model.put(customer, user)
      }
    }

    for _ in 0..12 {
      take_step(edit bench, edit model)
      if cancels and Sim.below(6) == 0 { cancel_a_job(edit bench, edit model) }
    }

    expect bench.state.startable_jobs()
      == model.parties.filter(party => party.group == "").sum(party => model.startable(party))
    for group in [""] + customers {
      compare_report(edit bench, model, group)
      compare_line(bench, model, group)
    }
  }

  compare_jobs(edit bench, model)
}

test "the queue agrees with a plain model" (weights: Weights) {
  set_time_limit(120s)
  compare(weights, has_limits: false, max_running: none)
}

type OneOrTwo = Int where 1 <= it <= 2

test "with limits, the queue agrees with a plain model" (weights: Weights, max_running: OneOrTwo?) {
  set_time_limit(120s)
  compare(weights, has_limits: true, max_running)
}

test "with cancellations, the queue agrees with a plain model" (
  weights: Weights,
  has_limits: Bool,
  max_running: OneOrTwo?,
) {
  set_time_limit(120s)
  compare(weights, has_limits, max_running, cancels: true)
}
