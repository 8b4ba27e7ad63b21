// fairq --listen HOST:PORT [OPTIONS]
//
// A job queue that shares worker time among customers and their users by weight. README.md
// describes its protocol.
import cli
import net
import semaphore
import system
import tasks
import server/listener
import server/saved_state
import server/saved_state_disk
import ./dispatch { WaitingWorkers, Workers }
import ./memory { Shortfall, Uncounted }
import ./policy { History, Lease, MaxRunning, Policy, Quota }
import ./startup
import ./state { database }
import ./talk { Batches }
import ./timer

// There's no way to save a change without waking the workers.
claim never uses saved_state.Database.change except [dispatch.change]

data Options is cli.Cli {
  listen: net.Address,  // where producers and workers connect
  data: cli.File?,  // the folder that holds the queue (data by default)
  lease: Lease = policy.default_lease,  // how long a worker keeps a job without TOUCH
  history: History = policy.default_history,  // how long a finished job can be looked up
  backlog_mb: Quota = policy.default_backlog_mb,  // room for one customer's unfinished jobs
  max_users: Quota = policy.default_max_users,  // how many users one customer may have
  max_running: MaxRunning?,  // how many jobs a customer may have running, unless it has a LIMIT
}

fn Options.to_policy(self) -> Policy {
  Policy {
    lease: @lease,
    history: @history,
    backlog_mb: @backlog_mb,
    max_users: @max_users,
    max_running: @max_running,
  }
}

fn run_queue(address: net.Address, policy: Policy) {
  startup.apply_max_running(policy)
  with Uncounted = Shortfall(database.state()) { serve(address, policy) }
}

fn serve(address: net.Address, policy: Policy) {
  has_listened = listener.serve(
    address.host,
    address.port,
    talk.options,
    port => Console.line("listening on {address.line_with_port(port)}"),
    connection => talk.handle_connection(edit connection, policy),
    talk.send_goodbye,
    background: () => timer.run(policy.history),
  )
  if not has_listened { tasks.quit(1) }
}

fn main() {
  system.private_file_modes()  // so that this machine's other users can't read the payloads
  options = cli.read<Options>("fairq")
  data: Path = options.data?.path() else "data"
  with saved_state.Store = saved_state_disk.open_in(database, data),
      Workers = WaitingWorkers(),
      Batches = semaphore.Semaphore.new(1) {
    database.upkeep().run(() => run_queue(options.listen, options.to_policy()))
  }
}
