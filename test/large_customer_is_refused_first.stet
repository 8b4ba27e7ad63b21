// Checks that one customer's users leave room in the built server's memory for other customers.
import net
import settings
import server/listener { Connection }
import ./support/harness {
  ask, check, check_new_customers_get_in, is_accepted, start_server, stop_server, with_client,
  with_clients,
}
import ./support/worker { worker }

const producers = 50

// How a request brings a new user.
table Opening | verb: Str | last_word: Str {
  by_put      | "PUT"     | "row"
  by_weight   | "WEIGHT"  | "2"
}

fn Opening.request(self, customer: Str, user: Str) -> Text {
  "{@verb} {customer} {user} {@last_word}"
}

// Adds users until this producer has had its part of 20,000 refusals. Returns how many were
// accepted before the first.
fn add_users(edit client: Connection, opening: Opening, producer: Int) -> Int {
  var accepted = 0, refused = 0
  for number in 0..100_000 {
    user = (number * producers + producer).zero_pad(128)
    if is_accepted(edit client, opening.request("acme", user)) {
      if refused == 0 { accepted += 1 }
    } else {
      refused += 1
      if refused == 20_000 / producers { return accepted }
    }
  }

  panic("memory never ran short")
}

fn add_999_users(edit client: Connection) {
  for user in 1..1_000 {
    check(ask(edit client, "WEIGHT mid {user} 1") == "OK", "there's room at first")
  }
}

// The memory in use rises and falls by a megabyte or two, so it may be back under the point where
// acme was refused. These 3,000 users need about 5 MB for good, which takes it well past that.
fn add_small_customer(edit client: Connection, producer: Int) {
  for user in 0..3_000 / producers {
    reply = ask(edit client, "WEIGHT {producer.zero_pad(128)} {user.zero_pad(128)} 1")
    check(reply == "OK", "a small customer's users get in")
  }
}

fn check_thousandth_user_is_last(edit client: Connection, opening: Opening) {
  check(ask(edit client, opening.request("mid", "1000")).starts_with("OK"), "999 users aren't many")
  reply = ask(edit client, opening.request("mid", "zed"))
  check(reply == "ERR unavailable", "another customer with 1,000 users is refused too")
  check(ask(edit client, "USERS mid 999") == "OK 0", "a refusal changes nothing")
}

fn check_other_requests_go_on(edit client: Connection) {
  check_new_customers_get_in(edit client)
  check(ask(edit client, "PUT beta bo row").starts_with("OK "), "a small customer adds a user")
  reply = ask(edit client, "PUT acme {0.zero_pad(128)} row")
  check(reply.starts_with("OK "), "a user that's already known can put a job")
  worker.run_jobs(edit client, 200)
}

fn check_room_is_left(port: net.Port, opening: Opening) {
  server = start_server(port, opening.name, "64M")
  with_client(port, client => check(ask(edit client, "PUT beta ann row") == "OK 1", "beta is in"))
  with_client(port, client => add_999_users(edit client))
  accepted = with_clients(port, producers, (client, i) => add_users(edit client, opening, i))
  check(accepted.sum() >= 30_000, "a customer can have 30,000 users")
  with_client(port, client => check_other_requests_go_on(edit client))
  _ = with_clients(port, producers, (client, i) => add_small_customer(edit client, i))
  with_client(port, client => check_thousandth_user_is_last(edit client, opening))
  stop_server(server)
}

fn main() {
  port = settings.port("PORT") else panic("PORT isn't set")
  for opening in Opening.all { check_room_is_left(port, opening) }
}
