// Checks on the built server that equal weights mean the same at any size, however long the rivals
// have been busy.
import settings
import tasks
import server/listener { Connection }
import ../test/support/harness { ask, check, start_server, stop_server, with_client }
import ../test/support/worker { worker }

// How a request names a rival, for a weight and for a job.
table Level | account: Str | user: Str {
  customers | ""           | " ann"
  users     | "firm "      | ""
}

fn Level.set_up(self, edit client: Connection, name: Str, weight: Int, jobs: Size) {
  check(ask(edit client, "WEIGHT {@account}{name} {weight}") == "OK", "a weight is set")
  for _ in 0..jobs { @put(edit client, name) }
}

fn Level.put(self, edit client: Connection, name: Str) {
  check(ask(edit client, "PUT {@account}{name}{@user} {name}").starts_with("OK "), "a job is put")
}

// Runs a job for 5 ms, and returns whether it was small's.
fn run_job(edit client: Connection) -> Bool {
  delivery = worker.take_job(edit client)
  _ = tasks.sleep(5ms)
  _ = worker.acknowledge(edit client, delivery)
  delivery.line.ends_with(" small")
}

fn Level.check_wait(self, edit client: Connection, weight: Int) {
  @set_up(edit client, "small", weight, jobs: 0)
  for i in 0..20 { @set_up(edit client, "rival{i}", weight, jobs: 400) }
  for _ in 0..2_000 { _ = run_job(edit client) }

  @put(edit client, "small")
  var ahead = 0
  while not run_job(edit client) { ahead += 1 }
  check(ahead <= 40, "at most 40 jobs go ahead of small's")
}

fn main() {
  port = settings.port("PORT") else panic("PORT isn't set")
  for level in Level.all {
    for weight in [1, 10, 100, 1_000] {
      server = start_server(port, "{level.name}-{weight}", "1G")
      with_client(port, client => level.check_wait(edit client, weight))
      stop_server(server)
    }
  }
}
