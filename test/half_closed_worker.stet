// Checks that a worker that closes its sending side while it waits isn't given a job. A scene can't
// close half of a connection.
import net
import settings
import tasks
import server/listener { Connection }
import ./support/harness { ask, check, start_server, stop_server, with_client }

fn wait_and_leave(edit waiting: Connection, port: net.Port) {
  waiting.send("TAKE 60000\n")
  waiting.flush()
  _ = tasks.sleep(200ms)
  Net.shutdown(waiting.socket)
  _ = tasks.sleep(200ms)
  reply = with_client(port, client => ask(edit client, "PUT acme ann a"))
  check(reply == "OK 1", "a job is accepted")

  sent = waiting.read_some(100) catch :closed { return }
  panic("the worker was sent {sent.utf8_lossy()}")
}

fn main() {
  port = settings.port("PORT") else panic("PORT isn't set")
  server = start_server(port, "half-closed", "1G")
  with_client(port, waiting => wait_and_leave(edit waiting, port))
  reply = with_client(port, client => ask(edit client, "JOB 1"))
  check(reply == "OK acme ann ready 0", "the job wasn't delivered")
  stop_server(server)
}
