// A scene runs the real main on a simulated network and clock. Those here are about starting and
// stopping, and scenes/ has a file for each other subject.
import server/scenarios { checkpoint, kill, run_command, send_sigterm, start }
import ./scenes/helpers { ask, next_batch, receive, status }

with scenarios

pub fn with_server(flags: Str, scene: fn()) {
  scenarios.run(main, settings: "--listen 127.0.0.1:8090 {flags}".words().list(), scene)
}

test "an id from before a restart acknowledges nothing" {
  with_server("--pages 2", () => {
    (old_id, _) = next_batch("ann")
    kill()
    start([])
    expect next_batch("bob").1 == "0:0 1:0"
    expect ask("ann again", "ack {old_id} bob") == "error no such batch"
  })
}

test "the server doesn't start with limits that it can't work with" {
  flags = each(
    "",
    "--pages 0",
    "--pages 67108865",
    "--pages 1 --page-size 0",
    "--pages 1 --batch-size 0",
    "--pages 1 --byte-budget 4095",
  )
  scenarios.run(main, autostart: false, () => {
    expect run_command("--listen 127.0.0.1:8090 {flags}").exit_code == 2
  })
}

test "a second server at the same address exits with 1, and the first carries on" {
  with_server("--pages 2", () => {
    expect run_command("--listen 127.0.0.1:8090 --pages 1").exit_code == 1
    expect status("dirty") == "dirty=2"
  })
}

test "a shutdown doesn't wait for an idle client or a waiting sender" {
  with_server("--pages 4", () => {
    _ = next_batch("ann")
    expect ask("bob", "next bob") == ""
    expect ask("tracker", "write 0 1") == "ok"
    since = checkpoint()
    send_sigterm()
    expect since.exit_codes() == [0]
    expect checkpoint().at - since.at < 1000
    expect receive("bob") == "none"
  })
}
