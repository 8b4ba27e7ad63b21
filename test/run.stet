// Starts the built server, has a hundred producers put a job at once, and stops it.
import exec
import net
import settings
import unix

fn main() {
  program = Env.get("PROGRAM") else panic("PROGRAM isn't set")
  port = settings.port("PORT") else panic("PORT isn't set")
  command = exec.any_program(program, ["--listen", "127.0.0.1:{port}"])
  :started(server) = exec.start(command, exec.Start { output: :pipe, error: :inherit })
    else panic("the server didn't start")
  if Exec.stream(server, :output)?.next() is none { panic("the server didn't start") }

  var clients = List<net.Conn>(), ids = List<Int>()
  for _ in 0..100 { clients.push(net.connect("127.0.0.1", port)) }
  for client in clients { client.add("PUT acme ann x\n".bytes) }
  for client in clients {
    ids.push(
      (client.next() else []).utf8_lossy().trim().trim_prefix("OK ").to_int() else panic("no id")
    )
  }

  if ids.sorted() != List.filled_by(100, i => i + 1) { panic("wrong ids") }

  // On Windows, :term is a kill.
  stopped = exec.stop(server, :term, 10s)
  if stopped is not :exited(0) and Process.system() is not :windows {
    panic("the server didn't stop cleanly")
  }
}
