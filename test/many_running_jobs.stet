// Checks that the built server records the time of thousands of running jobs, and keeps its speed
// while one customer has 50,000.
import net
import settings
import tasks
import server/listener { Connection }
import ./support/harness {
  ask, check, next_line, start_server, stop_server, with_client, with_clients,
}
import ./support/worker { worker }

const clients = 50
const jobs_per_client = 1_000

fn send_many(edit client: Connection, request: Str, reply: Str) {
  for _ in 0..jobs_per_client {
    check(ask(edit client, request).starts_with(reply), "the import gets going")
  }
}

fn start_import(port: net.Port) {
  for (request, reply) in [("PUT big ann x", "OK "), ("TAKE", "RUN ")] {
    _ = with_clients(port, clients, (client, _) => send_many(edit client, request, reply))
  }
}

// Sends each request after the last one's reply. Returns false as soon as they've taken too long.
fn is_done_within(edit client: Connection, limit: Duration, requests: [Text]) -> Bool {
  started = Clock.monotonic()
  for request in requests {
    check(ask(edit client, request).starts_with("OK"), "the request is accepted")
    if Clock.monotonic() - started >= limit { return false }
  }

  true
}

// The other requests that may have to wait for running time to be recorded. Each names a job or an
// account by a number, and `first` is the first in the run.
table Run         | before: Str      | first: Int | after: Str {
  fail_paused     | "FAIL "          | 3_001      | " 1"
  drop_paused     | "DROP "          | 4_001      | " 1"
  new_customer    | "PUT c"          | 1          | " ann x"
  cancel_last     | "CANCEL "        | 50_022     | ""
  customer_weight | "WEIGHT c"       | 1          | " 2"
  user_weight     | "WEIGHT small u" | 1          | " 2"
  customer_limit  | "LIMIT c"        | 1          | " 2"
  user_limit      | "LIMIT small u"  | 1          | " 2"
}

fn Run.requests(self) -> List<Text> { List.filled_by(200, i => "{@before}{@first + i}{@after}") }

fn requests_are_quick(edit client: Connection) -> Bool {
  check(ask(edit client, "PUT big ann x").starts_with("OK "), "the import has a job ready")
  _ = tasks.sleep(2s)
  if not is_done_within(edit client, 5s, List.filled_by(20, i => "PUT small u{i + 1} x")) {
    return false
  }

  check(ask(edit client, "LIMIT big 0") == "OK", "the import is paused")
  is_done_within(edit client, 10s, List.filled_by(1_000, i => "CANCEL {i + 1}"))
    and is_done_within(edit client, 10s, List.filled_by(1_000, i => "ACK {i + 1_001} 1"))
    and Run.all.all(run => is_done_within(edit client, 5s, run.requests()))
}

// README.md allows 21 seconds for each of this many jobs.
fn check_time_is_still_recorded(edit client: Connection, import_started: MonotonicTime) {
  _ = tasks.sleep(24s - (Clock.monotonic() - import_started))
  least = Clock.monotonic() - import_started - 21s
  check(ask(edit client, "PUT late ann x").starts_with("OK "), "a newcomer's job is accepted")
  reply = ask(edit client, "ATTEMPT 50000 1")
  recorded = reply.strip_prefix("OK running 1000 ")?.to_int() else panic("got {reply}")
  check(recorded >= least.ms(), "a running job is recorded to within its allowance")
}

fn keeps_its_speed(port: net.Port, data: Str) -> Bool {
  server = start_server(port, data, "1G")
  start_import(port)
  started = Clock.monotonic()
  is_quick = with_client(port, client => requests_are_quick(edit client))
  with_client(port, client => check_time_is_still_recorded(edit client, started))
  stop_server(server)
  is_quick
}

// Returns the attempts, as a request names them.
fn put_and_take(edit client: Connection, users: Size) -> List<Text> {
  for user in 0..users {
    check(ask(edit client, "PUT small u{user} x").starts_with("OK "), "a job is accepted")
  }

  List.filled_by(users, _ => {
    delivery = worker.take_job(edit client)
    check(delivery.customer == "small", "small's jobs go first")
    delivery.id
  })
}

fn acks_are_quick(edit client: Connection) -> Bool {
  held = put_and_take(edit client, users: 200)
  started = Clock.monotonic()
  client.send(held.map(id => "ACK {id}\n").join(""))
  var recorded = 0
  for _ in held {
    reply = next_line(edit client)
    recorded += reply.strip_prefix("OK ")?.to_int() else panic("got {reply}")
  }

  time = Clock.monotonic() - started
  check(ask(edit client, "REPORT big") == "OK 1", "small comes after big")
  check(next_line(edit client).words().has("used={recorded}"), "it's charged just those times")
  time < 5s
}

fn keeps_short_leases(port: net.Port, data: Str) -> Bool {
  first = start_server(port, data, "1G")
  start_import(port)
  stop_server(first)

  server = start_server(port, data, "1G", lease: "30s")
  is_quick = with_client(port, client => acks_are_quick(edit client))
  stop_server(server)
  is_quick
}

const held_per_client = 100

fn start_own_jobs(edit client: Connection) {
  for _ in 0..held_per_client {
    check(ask(edit client, "PUT big ann row").starts_with("OK "), "a job is accepted")
    _ = worker.take_job(edit client)
  }
}

fn check_newcomer_has_no_share(edit client: Connection, at_least_used: Int) {
  check(ask(edit client, "PUT small bo row").starts_with("OK "), "a newcomer's job is accepted")
  check(ask(edit client, "REPORT") == "OK 2", "there are two customers")
  used = next_line(edit client).words().filter_map(word => word.strip_prefix("used=")?.to_int())
  check(used[0] >= at_least_used, "the running jobs' time is recorded")
  check(next_line(edit client).words().has("share=0"), "the newcomer has no share of it")
}

fn check_time_is_recorded_for_newcomer(port: net.Port) {
  server = start_server(port, "running", "1G")
  _ = with_clients(port, clients, (client, _) => start_own_jobs(edit client))
  _ = tasks.sleep(2s)
  at_least_used = clients * held_per_client * 2_000
  with_client(port, client => check_newcomer_has_no_share(edit client, at_least_used))
  stop_server(server)
}

// The machine may be busy with something else during a try.
const tries = ["a", "b", "c"]

fn main() {
  port = settings.port("PORT") else panic("PORT isn't set")
  check_time_is_recorded_for_newcomer(port)
  check(tries.any(name => keeps_its_speed(port, "speed-{name}")), "a run of requests is quick")
  check(
    tries.any(name => keeps_short_leases(port, "leases-{name}")),
    "ACKs sent together are quick",
  )
}
