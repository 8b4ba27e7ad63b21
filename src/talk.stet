// Handles one connection. A command gets its reply only once its change is safely on disk.
import error
import net
import semaphore
import tasks
import server/listener
import server/store
import ./batches
import ./commands
import ./dispatch
import ./memory
import ./policy { Policy }
import ./protocol
import ./rejection { Rejection }
import ./state { database }

// While memory is short, only one request at a time records a batch of running time.
pub shared port Batches = semaphore.Semaphore

pub const options: listener.Options = listener.Options {
  idle_timeout: 5m,
  request_read_timeout: 30s,
  shutdown_timeout: 4s,
  memory_per_connection: 4 * protocol.max_line_size,
}

pub fn handle_connection(edit connection: listener.Connection, policy: Policy) {
  connection.idle_timeout += policy.lease  // A worker may be silent for as long as it holds a job.
  loop {
    connection.mark_idle()  // A shutdown doesn't wait for a connection that is between requests.
    line = connection.read_line(protocol.max_line_size)
    reply = respond(edit connection, line, policy) catch e {
      match e {
        // The client may be speaking another protocol, so its later lines mustn't run as commands.
        Rejection(:unknown) => return connection.send("ERR unknown\n")
        Rejection(reason) => "ERR {reason.name}"
        listener.EndReason(reason) => fail reason
        error.Error(failure) => {
          Log.line("the store failed: {failure}")
          if failure.had_no_effect() { "ERR unavailable" } else { "ERR unconfirmed" }
        }
      }
    }

    connection.send("{reply}\n")
  }
}

fn respond(edit connection: listener.Connection, line: [u8], policy: Policy) -> Text {
  match protocol.parse(line) {
    :command(command) => {
      memory.check_room(database.state(), command)
      run_command(command, arrived: Clock.now(), policy)
    }
    :query(query) =>
      store.read_state(database.state(), state => commands.answer(state, query, policy))
    :take_job(timeout) => dispatch.wait_for_job(edit connection, timeout, policy) else "NONE"
  }
}

pub fn run_command(command: protocol.Command, arrived: Moment, policy: Policy) -> Text {
  is_essential = memory.is_essential(database.state(), command)

  // Most commands have nothing to record first, so the first try doesn't wait for a turn.
  first_batch = if batches.is_memory_short() { 1 } else { batches.full_size }
  var reply = try_command(command, is_essential, arrived, policy, first_batch)
  loop {
    if reply is some(text) { return text }
    reply = in_turn(() => try_command(command, is_essential, arrived, policy, batches.size()))
  }
}

fn in_turn(record: fn() -> Text? fails error.Error | Rejection) -> Text? {
  if not batches.is_memory_short() { return record() }
  semaphore.with_permit(Batches, () => record()) catch tasks.CancelReason(_) {
    fail Rejection.unavailable
  }
}

// Returns none if it recorded a batch of running time instead.
fn try_command(
  command: protocol.Command,
  is_essential: Bool,
  arrived: Moment,
  policy: Policy,
  batch: Size,
) -> Text? {
  dispatch.change(
    is_essential,
    (state, now) => commands.run(edit state, command, arrived, now, policy, batch),
  )
}

pub fn send_goodbye(socket: net.Conn, reason: listener.EndReason) {
  match reason {
    :full => _ = Net.write(socket, "ERR busy\n")
    :too_long => _ = Net.write(socket, "ERR too_long\n")
    :draining | :idle | :stopped(_) | :closed | :aborted => {}
  }
}
