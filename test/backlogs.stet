// Fills the built server's memory with a crowd's jobs, and checks that workers can finish them.
import codec
import net
import sha256
import tasks
import server/listener { Connection }
import ./harness { acknowledge, ask, check, start_server, stop_server, with_client }

const producers = 50
const workers = 20

// Users whose names are random, since those take the most memory. A UUID has 36 characters.
pub data Crowd { users: Size, per_customer: Size, name_size: Size }

fn Crowd.name(self, seed: Str) -> Text {
  digits = codec.hex(sha256.sha256(seed)) + codec.hex(sha256.sha256("{seed}+"))
  digits.first_bytes(@name_size)
}

fn Crowd.owners(self) -> List<Text> {
  List.filled_by(@users, i => "{@name("c{i / @per_customer}")} {@name("u{i}")}")
}

// The owners whose requests were accepted, and those whose requests weren't.
data Replies { accepted: List<Text> = [], refused: List<Text> = [] }

// Sends a request for each owner, from all the producers at once.
fn send_for(port: net.Port, owners: [Text], verb: Str, last_word: Str) -> Replies {
  parts = tasks.map_index(producers, producer => with_client(port, client => {
    var replies = Replies {}
    for i in producer..owners.size by producers {
      reply = ask(edit client, "{verb} {owners[i]} {last_word}")
      check(reply.starts_with("OK") or reply == "ERR unavailable", "only memory runs short")
      if reply.starts_with("OK") {
        replies.accepted.push(owners[i])
      } else {
        replies.refused.push(owners[i])
      }
    }

    replies
  }))

  Replies {
    accepted: parts.flat_map(part => copy part.accepted),
    refused: parts.flat_map(part => copy part.refused),
  }
}

// Returns the number of jobs that it finished.
fn work(edit client: Connection) -> Int {
  var finished = 0
  loop {
    delivery = ask(edit client, "TAKE")
    if delivery == "NONE" { return finished }
    _ = acknowledge(edit client, delivery)
    finished += 1
  }
}

// `known` has users that have an account, and the first has to get in afterward.
pub fn check_backlog_drains(port: net.Port, jobs: Size, known: [Text]) {
  finished = tasks.map_index(workers, _ => with_client(port, client => work(edit client)))
  check(finished.sum() == jobs, "every job that was accepted is finished")

  owner = known.first() else panic("memory never ran short")
  reply = with_client(port, client => ask(edit client, "PUT {owner} x"))
  check(reply.starts_with("OK "), "a known user gets in afterward")
}

// Each user gets a weight and then a job, before any worker starts.
pub fn Crowd.check_jobs_are_finished(self, port: net.Port, restarts: Bool) {
  data = "crowd-{@users}-{restarts}"
  var server = start_server(port, data, "64M")
  users = send_for(port, @owners(), "WEIGHT", "2").accepted
  puts = send_for(port, users, "PUT", "x")
  check(puts.accepted.size >= 10_000, "at least 10,000 jobs are accepted")
  if restarts {
    stop_server(server)
    server = start_server(port, data, "64M")
  }

  check_backlog_drains(port, puts.accepted.size, puts.refused)
  stop_server(server)
}
