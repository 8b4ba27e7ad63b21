// Checks who the built server refuses as its memory runs short.
import net
import settings
import server/listener { Connection }
import ./support/backlogs { check_backlog_drains }
import ./support/harness {
  ask, check, is_accepted, start_server, stop_server, with_client, with_clients,
}
import ./support/worker { worker }

const producers = 20
const workers = 50

// Returns the number that were accepted. No customer gets enough of them to be refused early.
fn put_new_users_until_refused(edit client: Connection, producer: Int) -> Int {
  for user in 0..100_000 {
    request = "PUT c{producer}-{user / 1_000} {user.zero_pad(128)} row"
    if not is_accepted(edit client, request) { return user }
  }

  panic("memory never ran short")
}

fn check_full_memory(port: net.Port) {
  server = start_server(port, "crowd", "64M")
  accepted =
    with_clients(port, producers, (client, i) => put_new_users_until_refused(edit client, i))
  check(accepted.sum() >= 80_000, "small customers can use half of the memory")

  // New users are refused a little sooner, but one step in the caches' growth may pass both points.
  known = "c0-0 {0.zero_pad(128)}"
  reply = with_client(port, client => ask(edit client, "PUT {known} row"))
  if reply == "ERR unavailable" {
    check_backlog_drains(port, accepted.sum(), [known])
  } else {
    check(reply.starts_with("OK "), "a user that's already known can put a job")
    _ = with_clients(port, workers, (client, _) => worker.run_jobs(edit client, 200))
  }

  stop_server(server)
}

fn main() {
  port = settings.port("PORT") else panic("PORT isn't set")
  check_full_memory(port)
}
