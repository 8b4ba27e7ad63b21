// Checks the built server with a great many accounts held back by their limits.
import net
import settings
import server/listener { Connection }
import ./support/harness {
  ask, check, start_server, stop_server, try_to_start, with_client, with_clients,
}
import ./support/worker { worker }

const clients = 50
const accounts_per_client = 400

fn add_paused_accounts(edit client: Connection, number: Int) {
  for i in 0..accounts_per_client {
    name = "p{number}-{i}"
    for request in [
      "LIMIT {name} 0",
      "PUT {name} ann x",
      "LIMIT acme {name} 0",
      "PUT acme {name} x",
    ] {
      check(ask(edit client, request).starts_with("OK"), "a paused account can put a job")
    }
  }
}

// Returns how long one worker needs for a thousand of ann's jobs.
fn time_for_jobs(edit client: Connection) -> Duration {
  for _ in 0..1_000 {
    check(ask(edit client, "PUT acme ann x").starts_with("OK "), "ann gets in")
  }

  started = Clock.monotonic()
  for _ in 0..1_000 {
    delivery = worker.take_job(edit client)
    check(delivery.line.ends_with(" acme ann 3600000 x"), "only ann's jobs are delivered")
    _ = worker.acknowledge(edit client, delivery)
  }

  time = Clock.monotonic() - started
  check(ask(edit client, "TAKE") == "NONE", "the other jobs are held back")
  time
}

fn time_on(port: net.Port, data: Str) -> Duration {
  server = start_server(port, data, "1G")
  time = with_client(port, client => time_for_jobs(edit client))
  stop_server(server)
  time
}

fn check_take_is_no_slower(port: net.Port) {
  server = start_server(port, "paused", "1G")
  _ = with_clients(port, clients, (client, i) => add_paused_accounts(edit client, i))
  stop_server(server)

  // The machine may be busy with something else during a try.
  for _ in 0..5 {
    if time_on(port, "paused") < time_on(port, "empty") * 2 { return }
  }

  panic("paused accounts slow down a worker")
}

fn add_busy_customers(edit client: Connection, number: Int) {
  for i in 0..accounts_per_client {
    for _ in 0..2 {
      check(ask(edit client, "PUT c{number}-{i} ann x").starts_with("OK "), "a job is accepted")
    }
  }
}

fn take_all(edit client: Connection) -> Int {
  var taken = 0
  while worker.try_take(edit client) is not none { taken += 1 }
  taken
}

fn check_new_default_reaches_everyone(port: net.Port) {
  first = start_server(port, "busy", "1G")
  _ = with_clients(port, clients, (client, i) => add_busy_customers(edit client, i))
  stop_server(first)

  if try_to_start(port, "busy", "1G", ["--max-running", "0"]) is some(server) {
    stop_server(server)
    panic("the server started with --max-running 0")
  }

  for most in 1..=2 {
    server = try_to_start(port, "busy", "1G", ["--max-running", "{most}"]) else panic("it failed")
    taken = with_clients(port, clients, (client, _) => take_all(edit client))
    check(taken.sum() == clients * accounts_per_client, "each customer starts one more job")
    stop_server(server)
  }
}

fn main() {
  port = settings.port("PORT") else panic("PORT isn't set")
  check_take_is_no_slower(port)
  check_new_default_reaches_everyone(port)
}
