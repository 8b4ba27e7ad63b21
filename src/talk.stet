// Handles one connection. A command gets its reply only once its change is safely on disk.
import error
import net
import semaphore
import tasks
import server/config
import server/listener
import server/store
import ./batches
import ./commands
import ./dispatch
import ./memory { Needs }
import ./policy { Policy }
import ./protocol
import ./rejection { Rejection }
import ./state { database, State }

// While memory is short, only one request at a time records a batch of running time.
pub shared port Batches = semaphore.Semaphore

pub const options: listener.Options = listener.Options {
  idle_timeout: 5m,
  request_read_timeout: 30s,
  shutdown_timeout: 4s,
  memory_per_connection: 4 * protocol.max_line_size,
}

// `uncounted` is what the saved totals of the accounts' needs leave out.
pub fn handle_connection(edit connection: listener.Connection, policy: Policy, uncounted: Needs) {
  connection.idle_timeout += policy.lease  // A worker may be silent for as long as it holds a job.
  loop {
    connection.mark_idle()  // A shutdown doesn't wait for a connection that is between requests.
    line = connection.read_line(protocol.max_line_size)
    reply = respond(edit connection, line, policy, uncounted) catch e {
      match e {
        // The client may be speaking another protocol, so its later lines mustn't run as commands.
        Rejection(:unknown) => return connection.send("ERR unknown\n")
        Rejection(reason) => "ERR {reason.name}"
        listener.EndReason(reason) => fail reason
        error.Error(failure) => {
          Log.line("the store failed: {failure}")
          if failure.had_no_effect() { "ERR unavailable" } else { "ERR unconfirmed" }
        }
      }
    }

    connection.send("{reply}\n")
  }
}

fn respond(
  edit connection: listener.Connection,
  line: [u8],
  policy: Policy,
  uncounted: Needs,
) -> Text {
  match protocol.parse(line) {
    :command(command) => {
      is_essential = admit(database.state(), command, uncounted)
      run_command(command, is_essential, arrived: Clock.now(), policy)
    }
    :query(query) =>
      store.read_state(database.state(), state => commands.answer(state, query, policy))
    :take_job(timeout) => dispatch.wait_for_job(edit connection, timeout, policy) else "NONE"
  }
}

// Refuses a command that there's no memory for, and otherwise returns whether it's essential.
fn admit(state: State, command: protocol.Command, uncounted: Needs) -> Bool {
  opened = commands.account_opened_by(state, command)
  opens_account = opened is not none
  if commands.is_essential(command, opens_account) { return true }

  gauge = memory.read_gauge() else return false
  needs = state.customers.needs.plus(state.users.needs).plus(uncounted)
  own_jobs = commands.backlog_of_customer(state, command)
  if not gauge.has_room_for(needs, own_jobs, opens_account) { fail Rejection.unavailable }
  if opened is some(account) and not has_memory_for(account, needs, gauge.limit) {
    fail Rejection.unavailable
  }

  false
}

pub fn run_command(
  command: protocol.Command,
  is_essential: Bool,
  arrived: Moment,
  policy: Policy,
) -> Text {
  // Most commands have nothing to record first, so the first try doesn't wait for a turn.
  first_batch = if batches.is_memory_short() { 1 } else { batches.full_size }
  var reply = try_command(command, is_essential, arrived, policy, first_batch)
  loop {
    if reply is some(text) { return text }
    reply = in_turn(() => try_command(command, is_essential, arrived, policy, batches.size()))
  }
}

fn in_turn(record: fn() -> Text? fails error.Error | Rejection) -> Text? {
  if not batches.is_memory_short() { return record() }
  semaphore.with_permit(Batches, () => record()) catch tasks.CancelReason(_) {
    fail Rejection.unavailable
  }
}

// Returns none if it recorded a batch of running time instead.
fn try_command(
  command: protocol.Command,
  is_essential: Bool,
  arrived: Moment,
  policy: Policy,
  batch: Size,
) -> Text? {
  dispatch.change(
    is_essential,
    (state, now) => commands.run(edit state, command, arrived, now, policy, batch),
  )
}

// Accounts stay in memory for good. If they grew until the store refused them, the tables on disk
// would have no room for their caches, and workers couldn't take jobs. So they stop where they'd
// take about half of the limit once they had all run a job, which is a fifth sooner than the
// library's own test.
//
// Large customers' users stop a twentieth sooner still, to leave room for the rest. That counts the
// memory that known users would need if they all had a weight and a job.
fn has_memory_for(account: commands.NewAccount, needs: Needs, limit: Size) -> Bool {
  config.has_memory_for_growth(match account {
    :ordinary => limit / 5 + needs.unused
    :user_of_large_customer => limit / 4 + database.state().users.room_to_grow()
  })
}

pub fn send_goodbye(socket: net.Conn, reason: listener.EndReason) {
  match reason {
    :full => _ = Net.write(socket, "ERR busy\n")
    :too_long => _ = Net.write(socket, "ERR too_long\n")
    :draining | :idle | :stopped(_) | :closed | :aborted => {}
  }
}
