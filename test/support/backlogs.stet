// Fills the built server's memory with a crowd's jobs, and checks that workers can finish them.
import codec
import net
import sha256
import tasks
import ./harness { ask, check, is_accepted, start_server, stop_server, with_client, with_clients }
import ./worker { Worker }

const producers = 50
const workers = 20

// Users whose names are random, since those take the most memory. A UUID has 36 characters.
pub data Crowd { users: Size, per_customer: Size, name_size: Size }

fn Crowd.name(self, seed: Str) -> Text {
  digits = codec.hex(sha256.sha256(seed)) + codec.hex(sha256.sha256("{seed}+"))
  digits.first_bytes(@name_size)
}

fn Crowd.owners(self) -> List<Text> {
  List.filled_by(@users, i => "{@name("c{i / @per_customer}")} {@name("u{i}")}")
}

// The owners whose requests were accepted, and those whose requests weren't.
data Replies { accepted: List<Text> = [], refused: List<Text> = [] }

// Sends a request for each owner, from all the producers at once.
fn send_for(port: net.Port, owners: [Text], verb: Str, last_word: Str) -> Replies {
  parts = with_clients(port, producers, (client, producer) => {
    var replies = Replies {}
    for i in producer..owners.size by producers {
      if is_accepted(edit client, "{verb} {owners[i]} {last_word}") {
        replies.accepted.push(owners[i])
      } else {
        replies.refused.push(owners[i])
      }
    }

    replies
  })

  Replies {
    accepted: parts.flat_map(part => copy part.accepted),
    refused: parts.flat_map(part => copy part.refused),
  }
}

// `known` has users that have an account, and the first has to get in afterward.
pub fn check_backlog_drains(port: net.Port, jobs: Size, known: [Text], worker: Worker = Worker {}) {
  finished = with_clients(port, workers, (client, _) => worker.drain(edit client).size)
  check(finished.sum() == jobs, "every job that was accepted is finished")

  owner = known.first() else panic("memory never ran short")
  reply = with_client(port, client => ask(edit client, "PUT {owner} x"))
  check(reply.starts_with("OK "), "a known user gets in afterward")
}

// Each user gets a weight and then a job, before any worker starts.
pub fn Crowd.check_jobs_are_finished(self, port: net.Port, restarts: Bool) {
  data = "crowd-{@users}-{restarts}"
  var server = start_server(port, data, "64M")
  users = send_for(port, @owners(), "WEIGHT", "2").accepted
  puts = send_for(port, users, "PUT", "x")
  check(puts.accepted.size >= 10_000, "at least 10,000 jobs are accepted")
  if restarts {
    stop_server(server)
    server = start_server(port, data, "64M")
  }

  check_backlog_drains(port, puts.accepted.size, puts.refused)
  stop_server(server)
}

// ## Any backlog

// What makes a backlog need more memory than it took when it was accepted.
pub type Growth =
  | just_running
  | later_weights  // Its users get weights.
  | pause_lifted   // It was put while its users were paused.
  | retries        // It was put in two parts, and the first fails once the second is in.
  | all_held       // Each user has two jobs, and has one running while the other waits.
  | long_payloads  // The jobs are 16 KB each.
  | one_import     // The jobs are all one user's.

// Has the producers take this many jobs between them. Returns the attempts.
fn start_jobs(port: net.Port, count: Size, worker: Worker) -> List<Text> {
  parts = with_clients(port, producers, (client, number) => {
    worker.hold_jobs(edit client, takes: (count - number).ceil_div(producers))
  })

  held = parts.flat_map(part => copy part)
  check(held.size == count, "each TAKE gets a job")
  held
}

fn fail_jobs(port: net.Port, held: [Text], worker: Worker) {
  _ = with_clients(port, producers, (client, number) => {
    for i in number..held.size by producers { worker.fail_job(edit client, held[i]) }
  })
}

fn set_limits(port: net.Port, users: [Text], limit: Str) {
  check(send_for(port, users, "LIMIT", limit).refused.is_empty(), "LIMIT is never refused")
}

// Whatever is accepted until the memory is full, workers can finish it.
pub fn Crowd.check_backlog_can_grow(self, port: net.Port, growth: Growth) {
  server = start_server(port, "{growth.name}-{@per_customer}-{@name_size}", "48M")
  first_weight = if growth is :later_weights | :all_held { "1" } else { "2" }
  users = send_for(port, @owners(), "WEIGHT", first_weight).accepted
  check(users.size < @users, "the crowd fills the memory")
  if growth is :pause_lifted { set_limits(port, users, "0") }

  owners = match growth {
    :all_held => users.flat_map(owner => List.filled(2, copy owner))
    :one_import => List.filled(400_000, copy users[0])
    else => copy users
  }

  payload = "x".repeat(if growth is :long_payloads { 16 << 10 } else { 1 })
  var puts = send_for(port, owners, "PUT", payload)
  var jobs = puts.accepted.size
  check(jobs >= 100, "jobs are accepted")

  // With thousands of jobs running and the memory full, README.md says that workers may be refused
  // for a moment.
  worker = Worker { patience: if growth is :retries { 10s } else { 0s } }
  match growth {
    :later_weights => _ = send_for(port, puts.accepted, "WEIGHT", "2")
    :pause_lifted => set_limits(port, users, "default")
    :retries | :all_held => {
      held = start_jobs(port, if growth is :retries { jobs } else { jobs / 2 }, worker)
      jobs += send_for(port, puts.refused, "PUT", payload).accepted.size
      fail_jobs(port, held, worker)
      _ = tasks.sleep(2s)
    }
    :just_running | :long_payloads | :one_import => {}
  }

  check_backlog_drains(port, jobs, puts.refused + users, worker)
  stop_server(server)
}
