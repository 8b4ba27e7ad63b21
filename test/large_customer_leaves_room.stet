// Checks that other customers still have room after a large one has done its worst with the users
// that it was allowed, however it brought them and however long the names are.
import net
import settings
import server/listener { Connection }
import ./support/harness {
  check, check_new_customers_get_in, is_accepted, start_server, stop_server, with_client,
  with_clients,
}
import ./support/worker { worker }

const producers = 50

data LargeCustomer { name_size: Size, user_name_size: Size, comes_by_put: Bool }

// Names that differ from their first character take the most memory.
fn LargeCustomer.owner(self, producer: Int, number: Int) -> Text {
  user = "{number}-{producer}-".pad_end(@user_name_size, 'u')
  "{"a".repeat(@name_size)} {user}"
}

// Returns the number of users that were accepted.
fn LargeCustomer.add_users(self, edit client: Connection, producer: Int) -> Int {
  for number in 0..100_000 {
    owner = @owner(producer, number)
    request = if @comes_by_put { "PUT {owner} row" } else { "WEIGHT {owner} 1" }
    if not is_accepted(edit client, request) { return number }
  }

  panic("memory never ran short")
}

// A user takes the most memory when it has a weight and a job ready.
fn LargeCustomer.use_users(self, edit client: Connection, producer: Int, count: Int) {
  for number in 0..count {
    owner = @owner(producer, number)
    check(is_accepted(edit client, "WEIGHT {owner} 2"), "a known user can get a weight")
    if not @comes_by_put {
      check(is_accepted(edit client, "PUT {owner} row"), "a known user can put a job")
    }
  }
}

fn LargeCustomer.check_room_is_left(self, port: net.Port, data: Str) {
  server = start_server(port, data, "48M")
  counts = with_clients(port, producers, (client, i) => @add_users(edit client, i))
  _ = with_clients(port, producers, (client, i) => @use_users(edit client, i, counts[i]))
  with_client(port, client => {
    check_new_customers_get_in(edit client)
    worker.run_jobs(edit client, 200)
  })

  stop_server(server)
}

fn main() {
  port = settings.port("PORT") else panic("PORT isn't set")
  for i, (name_size, user_name_size) in [(4, 128), (128, 128), (128, 16)] {
    for comes_by_put in [true, false] {
      LargeCustomer { name_size, user_name_size, comes_by_put }.check_room_is_left(
        port,
        "{i}-{comes_by_put}",
      )
    }
  }
}
