// Starts the built server for a script, and talks to it.
import exec
import net
import tasks
import unix
import server/listener { Connection }

pub fn start_server(port: net.Port, data: Str, memory: Setting, lease: Str = "1h") -> exec.Child {
  try_to_start(port, data, memory, [], lease) else panic("the server didn't start")
}

// Returns none if the server ends without listening.
pub fn try_to_start(
  port: net.Port,
  data: Str,
  memory: Setting,
  options: [Text],
  lease: Str = "1h",
) -> exec.Child? {
  program = Env.get("PROGRAM") else panic("PROGRAM isn't set")
  usual: List<Text> = ["--listen", "127.0.0.1:{port}", "--lease", lease, "--data", data]
  command = exec.any_program(program, usual + options)
  limit = exec.EnvVar { name: "STET_MEMORY", value: memory }
  :started(server) = exec.start(command, exec.Start {
    output: :pipe,
    error: :inherit,
    settings: [limit],
  }) else panic("the server didn't start")

  if Exec.stream(server, :output)?.next() is none { return none }
  server
}

pub fn stop_server(server: exec.Child) {
  // On Windows, :term is a kill.
  stopped = exec.stop(server, :term, 10s)
  check(stopped is :exited(0) or Process.system() is :windows, "the server stops cleanly")
}

pub fn check(holds: Bool, what: Str) {
  if not holds { panic("it isn't true that {what}") }
}

// ## Clients

pub fn with_client<T: Owned, E>(
  port: net.Port,
  talk: concurrent fn(edit Connection) -> T fails E,
) -> T {
  socket = net.connect("127.0.0.1", port)
  var connection = listener.wrap_outgoing(socket.id(), 60s)
  talk(edit connection)
}

// Has this many clients talk at once, each of which is given its number.
pub fn with_clients<T: Owned>(
  port: net.Port,
  count: Size,
  talk: concurrent fn(edit Connection, Int) -> T fails listener.EndReason,
) -> List<T> {
  tasks.map_index(count, number => with_client(port, client => talk(edit client, number)))
}

pub fn next_line(edit client: Connection) -> Text { client.read_line(100_000).utf8_lossy() }

pub fn ask(edit client: Connection, request: Str) -> Text {
  client.send("{request}\n")
  next_line(edit client)
}

// Returns false if the request is refused for want of memory.
pub fn is_accepted(edit client: Connection, request: Str) -> Bool {
  reply = ask(edit client, request)
  check(reply.starts_with("OK") or reply == "ERR unavailable", "only memory runs short")
  reply.starts_with("OK")
}

pub fn check_new_customers_get_in(edit client: Connection) {
  for number in 0..1_000 {
    check(ask(edit client, "PUT c{number} ann row").starts_with("OK "), "a new customer gets in")
  }
}
