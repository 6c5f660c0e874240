// Runs the built server on real sockets. PROGRAM is its path, and PORT is a free port.
import exec
import net
import settings
import unix

fn main() {
  program = Env.get("PROGRAM") else panic("PROGRAM isn't set")
  port = settings.port("PORT") else panic("PORT isn't set")
  command = exec.any_program(program, ["--listen", "127.0.0.1:{port}", "--pages", "100"])
  :started(server) = exec.start(command, exec.Start { output: :pipe, error: :inherit })
    else panic("the server didn't start")
  if Exec.stream(server, :output)?.next() is none { panic("the server didn't start") }

  tracker = net.connect("127.0.0.1", port)
  tracker.add("write 99 1\n".bytes)
  if (tracker.next() else []).utf8_lossy() != "ok\n" { panic("the write wasn't recorded") }

  // On Windows, :term is a kill.
  stopped = exec.stop(server, :term, 10s)
  if stopped is not :exited(0) and Process.system() is not :windows {
    panic("the server didn't stop cleanly")
  }
}
