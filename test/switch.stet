// Aborts switches on the built server, to see real timers, disconnects and signals do it.
import exec
import net
import settings
import tasks
import unix
import server/listener { Connection }

fn read_reply(edit connection: Connection) -> Text { connection.read_line(1024).utf8_lossy() }

fn expect_reply(edit connection: Connection, line: Str, expected: Str) {
  connection.send("{line}\n")
  reply = read_reply(edit connection)
  if reply != expected { panic("`{line}` got `{reply}`") }
}

fn wait_for_phase(edit operator: Connection, phase: Str) {
  for _ in 0..500 {
    operator.send("status\n")
    if read_reply(edit operator).contains(" phase={phase} ") { return }
    _ = tasks.sleep(20ms)
  }

  panic("the phase never became {phase}")
}

fn expect_timeouts(edit operator: Connection) {
  expect_reply(edit operator, "switch 0", "aborted timeout")
  started = Clock.monotonic()
  expect_reply(edit operator, "switch 300", "aborted timeout")
  if Clock.monotonic() - started < 300ms { panic("the switch timed out too soon") }
}

type Leaving = closes | resets | stops_sending

fn expect_leaving_aborts(port: net.Port, edit operator: Connection, leaving: Leaving) {
  socket = net.connect("127.0.0.1", port)
  _ = Net.write(socket, "switch\n")
  wait_for_phase(edit operator, "switching")
  if leaving is :stops_sending {
    Net.shutdown(socket)
    var reply = List<u8>()
    _ = Net.read(socket, edit reply, 1024)
    if not reply.is_empty() { panic("a client that left got `{reply.utf8_lossy()}`") }
  }

  if leaving is :resets { Net.reset_on_close(socket) }
  _ = take socket
  wait_for_phase(edit operator, "copying")
}

fn main() {
  program = Env.get("PROGRAM") else panic("PROGRAM isn't set")
  port = settings.port("PORT") else panic("PORT isn't set")
  command = exec.any_program(program, ["--listen", "127.0.0.1:{port}", "--pages", "1"])
  :started(server) = exec.start(command, exec.Start { output: :pipe, error: :discard })
    else panic("the program didn't run")
  if Exec.stream(server, :output)?.next() is none { panic("the server didn't start") }

  socket = net.connect("127.0.0.1", port)
  var operator = listener.wrap_outgoing(socket.id(), 60s)
  expect_timeouts(edit operator)
  for leaving in Leaving.all { expect_leaving_aborts(port, edit operator, leaving) }

  // On Windows, :term is a kill.
  if Process.system() is :windows { return }
  waiter_socket = net.connect("127.0.0.1", port)
  var waiter = listener.wrap_outgoing(waiter_socket.id(), 60s)
  expect_reply(edit waiter, "await 1\nawait 0", "ready 1")
  switcher_socket = net.connect("127.0.0.1", port)
  var switcher = listener.wrap_outgoing(switcher_socket.id(), 60s)
  switcher.send("switch\n")
  wait_for_phase(edit operator, "switching")
  if exec.stop(server, :term, 10s) is not :exited(0) { panic("the server didn't stop cleanly") }
  if read_reply(edit switcher) != "aborted shutdown" { panic("the switch wasn't aborted") }
  if read_reply(edit waiter) != "none" { panic("the wait wasn't ended") }
}
