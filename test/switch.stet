// Aborts switches on the built server, to see real timers, disconnects and signals do it.
import exec
import net
import tasks
import unix
import ./support/built_server { Setup }
import ./support/client { Client, connect }

fn wait_for_phase(edit operator: Client, phase: Str) {
  for _ in 0..500 {
    if operator.ask("status").contains(" phase={phase} ") { return }
    _ = tasks.sleep(20ms)
  }

  panic("the phase never became {phase}")
}

fn expect_timeouts(edit operator: Client) {
  operator.expect_reply("switch 0", "aborted timeout")
  started = Clock.monotonic()
  operator.expect_reply("switch 300", "aborted timeout")
  if Clock.monotonic() - started < 300ms { panic("the switch timed out too soon") }
}

type Leaving = closes | resets | stops_sending

fn expect_leaving_aborts(edit operator: Client, leaving: Leaving) {
  socket = connect()
  _ = Net.write(socket, "switch\n")
  wait_for_phase(edit operator, "switching")
  if leaving is :stops_sending {
    Net.shutdown(socket)
    var reply = List<u8>()
    _ = Net.read(socket, edit reply, 1024)
    if not reply.is_empty() { panic("a client that left got `{reply.utf8_lossy()}`") }
  }

  if leaving is :resets { Net.reset_on_close(socket) }
  _ = take socket
  wait_for_phase(edit operator, "copying")
}

fn main() {
  server = built_server.start(Setup { flags: "--pages 1" })
  var operator = Client()
  expect_timeouts(edit operator)
  for leaving in Leaving.all { expect_leaving_aborts(edit operator, leaving) }

  // On Windows, :term is a kill.
  if Process.system() is :windows { return }
  var waiter = Client()
  waiter.expect_reply("await 1\nawait 0", "ready 1")
  var switcher = Client()
  switcher.send("switch\n")
  wait_for_phase(edit operator, "switching")
  if exec.stop(server, :term, 10s) is not :exited(0) { panic("the server didn't stop cleanly") }
  if switcher.read_reply() != "aborted shutdown" { panic("the switch wasn't aborted") }
  if waiter.read_reply() != "none" { panic("the wait wasn't ended") }
}
