// Checks the built server for what a simulation can't show: real sockets, a real kill, a large
// import and the longest request.
import exec
import net
import settings
import server/listener { Connection }
import ./support/harness {
  ask, check, next_line, start_server, stop_server, with_client, with_clients,
}
import ./support/worker { Worker, worker }

const producers = 20
const jobs_per_producer = 1_000
const import_size = producers * jobs_per_producer
const workers = 50

fn put_import(edit client: Connection) {
  for user in 0..jobs_per_producer {
    check(ask(edit client, "PUT big u{user} row").starts_with("OK "), "a job is accepted")
  }
}

fn check_longest_job_goes_first(edit client: Connection) {
  name = "n".repeat(128)
  payload = "p".repeat(65_536)
  id = import_size + 1
  check(ask(edit client, "PUT {name} {name} {payload}") == "OK {id}", "no job was lost")

  // It's level with the import, whose first job wins the tie. That job's estimate then decides.
  _ = worker.take_job(edit client)
  delivery = worker.take_job(edit client)
  check(delivery.line == "RUN {id} 1 {name} {name} 3600000 {payload}", "a new customer is next")
  _ = worker.acknowledge(edit client, delivery)
}

fn check_report(edit client: Connection, acknowledged: Int) {
  // The import's first job is still held, and its time was recorded as other users went idle.
  reply = ask(edit client, "ATTEMPT 1 1")
  held = reply.strip_prefix("OK running 1000 ")?.to_int() else panic("got {reply}")
  (used, charged) = (acknowledged + held, acknowledged + max(held, 1_000))

  check(ask(edit client, "REPORT") == "OK 2", "there are two customers")
  words = next_line(edit client).words().map(word => copy word)
  for figure in ["used={used}", "charged={charged}", "ready=0", "running=1"] {
    check(words.has(figure), "the import has {figure}")
  }
}

fn check_import(port: net.Port) {
  killed = start_server(port, "import", "1G")
  _ = with_clients(port, producers, (client, _) => put_import(edit client))
  _ = exec.stop(killed, :kill, 10s)

  server = start_server(port, "import", "1G")
  with_client(port, client => check_longest_job_goes_first(edit client))
  times = with_clients(port, workers, (client, _) => Worker { wait_ms: 200 }.drain(edit client))
  check(times.sum(each => each.size) == import_size - 1, "every other job ran once")
  with_client(port, client => check_report(edit client, times.sum(each => each.sum())))
  stop_server(server)
}

fn main() {
  port = settings.port("PORT") else panic("PORT isn't set")
  check_import(port)
}
