// Starts the built server for a script, and talks to it.
import exec
import net
import unix
import server/listener { Connection }

pub fn start_server(port: net.Port, data: Str, memory: Setting, lease: Str = "1h") -> exec.Child {
  try_to_start(port, data, memory, [], lease) else panic("the server didn't start")
}

// Returns none if the server ends without listening.
pub fn try_to_start(
  port: net.Port,
  data: Str,
  memory: Setting,
  options: [Text],
  lease: Str = "1h",
) -> exec.Child? {
  program = Env.get("PROGRAM") else panic("PROGRAM isn't set")
  usual: List<Text> = ["--listen", "127.0.0.1:{port}", "--lease", lease, "--data", data]
  command = exec.any_program(program, usual + options)
  limit = exec.EnvVar { name: "STET_MEMORY", value: memory }
  :started(server) = exec.start(command, exec.Start {
    output: :pipe,
    error: :inherit,
    settings: [limit],
  }) else panic("the server didn't start")

  if Exec.stream(server, :output)?.next() is none { return none }
  server
}

pub fn with_client<T: Owned, E>(
  port: net.Port,
  talk: concurrent fn(edit Connection) -> T fails E,
) -> T {
  socket = net.connect("127.0.0.1", port)
  var connection = listener.wrap_outgoing(socket.id(), 60s)
  talk(edit connection)
}

pub fn next_line(edit client: Connection) -> Text { client.read_line(100_000).utf8_lossy() }

pub fn ask(edit client: Connection, request: Str) -> Text {
  client.send("{request}\n")
  next_line(edit client)
}

pub fn check(holds: Bool, what: Str) {
  if not holds { panic("it isn't true that {what}") }
}

// Acknowledges the job that a reply delivered, and returns the time recorded.
pub fn acknowledge(edit client: Connection, delivery: Str) -> Int {
  ["RUN", job, attempt, ..] = delivery.words().list()[..] else panic("got {delivery}")
  reply = ask(edit client, "ACK {job} {attempt}")
  reply.strip_prefix("OK ")?.to_int() else panic("got {reply}")
}

pub fn stop_server(server: exec.Child) {
  // On Windows, :term is a kill.
  stopped = exec.stop(server, :term, 10s)
  check(stopped is :exited(0) or Process.system() is :windows, "the server stops cleanly")
}
