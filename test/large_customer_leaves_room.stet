// Checks that other customers still have room after a large one has done its worst with the users
// that it was allowed, however it brought them and however long the names are.
import net
import settings
import tasks
import server/listener { Connection }
import ./support/harness { acknowledge, ask, check, start_server, stop_server, with_client }

const producers = 50

data Crowd { customer_size: Size, user_size: Size, comes_by_put: Bool }

// Names that differ from their first character take the most memory.
fn Crowd.owner(self, producer: Int, number: Int) -> Text {
  user = "{number}-{producer}-".pad_end(@user_size, 'u')
  "{"a".repeat(@customer_size)} {user}"
}

fn is_accepted(edit client: Connection, request: Str) -> Bool {
  reply = ask(edit client, request)
  check(reply.starts_with("OK") or reply == "ERR unavailable", "only memory runs short")
  reply.starts_with("OK")
}

// Returns the number of users that were accepted.
fn Crowd.add_users(self, edit client: Connection, producer: Int) -> Int {
  for number in 0..100_000 {
    owner = @owner(producer, number)
    request = if @comes_by_put { "PUT {owner} row" } else { "WEIGHT {owner} 1" }
    if not is_accepted(edit client, request) { return number }
  }

  panic("memory never ran short")
}

// A user takes the most memory when it has a weight and a job ready.
fn Crowd.use_users(self, edit client: Connection, producer: Int, count: Int) {
  for number in 0..count {
    owner = @owner(producer, number)
    check(is_accepted(edit client, "WEIGHT {owner} 2"), "a known user can get a weight")
    if not @comes_by_put {
      check(is_accepted(edit client, "PUT {owner} row"), "a known user can put a job")
    }
  }
}

fn check_others_get_in(edit client: Connection) {
  for number in 0..1_000 {
    check(is_accepted(edit client, "PUT c{number} ann row"), "a new customer gets in")
  }

  for _ in 0..200 {
    delivery = ask(edit client, "TAKE")
    _ = acknowledge(edit client, delivery)
  }
}

fn Crowd.check_room_is_left(self, port: net.Port, data: Str) {
  server = start_server(port, data, "48M")
  counts = tasks.map_index(producers, i => with_client(port, client => @add_users(edit client, i)))
  _ = tasks.map_index(
    producers,
    i => with_client(port, client => @use_users(edit client, i, counts[i])),
  )
  with_client(port, client => check_others_get_in(edit client))
  stop_server(server)
}

fn main() {
  port = settings.port("PORT") else panic("PORT isn't set")
  for i, (customer_size, user_size) in [(4, 128), (128, 128), (128, 16)] {
    for comes_by_put in [true, false] {
      Crowd { customer_size, user_size, comes_by_put }.check_room_is_left(
        port,
        "{i}-{comes_by_put}",
      )
    }
  }
}
