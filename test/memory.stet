// Checks who the built server refuses as its memory runs short.
import net
import settings
import tasks
import server/listener { Connection }
import ./harness { acknowledge, ask, check, start_server, stop_server, with_client }

const producers = 20
const workers = 50

fn put_new_users_until_refused(edit client: Connection, customer: Int) {
  for user in 0..100_000 {
    reply = ask(edit client, "PUT c{customer} {user.zero_pad(128)} row")
    if not reply.starts_with("OK ") { return check(reply == "ERR unavailable", "memory ran short") }
  }

  panic("memory never ran short")
}

fn check_queue_still_works(edit client: Connection) {
  reply = ask(edit client, "PUT c0 {0.zero_pad(128)} row")
  check(reply.starts_with("OK "), "a user that's already known can put a job")
  for _ in 0..200 {
    delivery = ask(edit client, "TAKE")
    _ = acknowledge(edit client, delivery)
  }
}

fn check_full_memory(port: net.Port) {
  server = start_server(port, "crowd", "64M")
  _ = tasks.map_index(
    producers,
    i => with_client(port, client => put_new_users_until_refused(edit client, i)),
  )
  _ = tasks.map_index(
    workers,
    _ => with_client(port, client => check_queue_still_works(edit client)),
  )
  stop_server(server)
}

fn main() {
  port = settings.port("PORT") else panic("PORT isn't set")
  check_full_memory(port)
}
