// Checks that the built server can call off a large import while workers take it, and is then
// killed.
import exec
import settings
import tasks
import server/listener { Connection }
import ./support/harness {
  ask, check, next_line, start_server, stop_server, with_client, with_clients,
}
import ./support/worker { worker }

const clients = 50
const jobs_per_client = 400
const import_size = clients * jobs_per_client
const held_per_worker = 50

// Each job has a user of its own, so every CANCEL leaves one idle.
fn put_import(edit client: Connection, number: Int) {
  for i in 0..jobs_per_client {
    payload = if i == 0 { "p".repeat(65_536) } else { "row" }
    check(
      ask(edit client, "PUT big u{number}-{i} {payload}").starts_with("OK "),
      "a job is accepted",
    )
  }
}

fn cancel_jobs(edit client: Connection, number: Int) {
  for job in number + 1..=import_size by clients {
    check(ask(edit client, "CANCEL {job}") == "OK", "a job is cancelled")
  }
}

fn check_only_one_job_is_left(edit client: Connection, held: [Text]) {
  var recorded = 0
  for id in held {
    check(ask(edit client, "ACK {id}") == "ERR ended", "a worker is told that its job has ended")
    reply = ask(edit client, "ATTEMPT {id}")
    ["OK", "cancelled", _, time] = reply.words().list()[..] else panic("got {reply}")
    recorded += time.to_int() else panic("got {reply}")
  }

  check(ask(edit client, "REPORT") == "OK 1", "there's one customer")
  figures = " charged={recorded} ready=1 running=0 delayed=0"
  check(next_line(edit client).ends_with(figures), "it pays for just the time until each CANCEL")
  check(ask(edit client, "TAKE").ends_with(" wanted"), "the job that wasn't cancelled is delivered")
  check(ask(edit client, "TAKE") == "NONE", "no other job is")
}

fn main() {
  port = settings.port("PORT") else panic("PORT isn't set")
  killed = start_server(port, "cancelled", "1G")
  _ = with_clients(port, clients, (client, i) => put_import(edit client, i))
  held_first =
    with_clients(port, clients, (client, _) => worker.hold_jobs(edit client, held_per_worker))
  _ = tasks.sleep(1s)

  (_, held_later) = tasks.all(
    () => with_clients(port, clients, (client, i) => cancel_jobs(edit client, i)),
    () => with_clients(
      port,
      clients,
      (client, _) => worker.hold_jobs(edit client, held_per_worker),
    ),
  )
  reply = with_client(port, client => ask(edit client, "PUT big ann wanted"))
  check(reply == "OK {import_size + 1}", "no id is used again")
  _ = exec.stop(killed, :kill, 10s)

  server = start_server(port, "cancelled", "1G")
  held = (held_first + held_later).flat_map(each => copy each)
  with_client(port, client => check_only_one_job_is_left(edit client, held))
  stop_server(server)
}
