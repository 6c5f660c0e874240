// Lines that are bad, too long, cut off or slow to come.
import server/scenarios { close, wait, write_bytes }
import ../main { with_server }
import ./helpers { ask, expect_bad_command, next_batch, status }

with scenarios

test "a bad line closes the connection, and what follows it isn't run" {
  line = each(
    "",
    "eat 1",
    "write 1",
    "write -1 1",
    "write 1 -1",
    "write 1 9223372036854775808",
    "next",
    "next a=b",
    "next a -1",
    "next {"a".repeat(65)}",
    "ack 1",
    "ack 1 a=b",
  )
  with_server("--pages 4", () => {
    expect_bad_command("a", "{line}\nwrite 1 1")
    expect ask("b", "write 1 1") == "ok"
  })
}

test "a command may have any spacing and leading zeros, but has to be lowercase text" {
  with_server("--pages 2", () => {
    expect ask("tracker", "write 1 007\r") == "ok"
    expect ask("tracker", "  page\t1 \r") == "page state=dirty latest=7 acknowledged=none"
    expect_bad_command("shouter", "WRITE 1 8")
    expect_bad_command("curt", "write")
    expect_bad_command("binary", [0xFF, 0xFE])
    expect status("broken_trackers") == "broken_trackers=0"
  })
}

test "a line that's cut off by a disconnect isn't run" {
  with_server("--pages 1", () => {
    (id, _) = next_batch("ann")
    expect write_bytes("ann", each("ack {id} ann", "write 0 12"), 1s).bytes() == ""
    close("ann")
    wait(1s)
    expect ask("operator", "page 0")
      == "page state=in_flight batch={id} sending=0 latest=0 acknowledged=none"
  })
}

test "a line may have 256 bytes and no more" {
  with_server("--pages 4", () => {
    expect ask("a", "write 1 {1.zero_pad(248)}") == "ok"
    expect ask("a", "write 1 {2.zero_pad(249)}") == "error line too long"
  })
}

test "a line that's too long closes the connection" {
  with_server("--pages 4", () => {
    reply = write_bytes("a", "write 1 {"0".repeat(300)}\n", 1s)
    expect reply.bytes() == "error line too long\n" and reply.is_closed()
  })
}

test "a client that has sent a command may stay silent, but not partway through a line" {
  with_server("--pages 4", () => {
    expect ask("quiet", "write 0 1") == "ok"
    expect write_bytes("stuck", "write 1 1\nwrite", 1s).bytes() == "ok\n"
    wait(5m)
    expect ask("quiet", "write 0 2") == "ok"
    expect write_bytes("stuck", "", 1s).is_closed()
  })
}

test "a client has 60 seconds for its first command, or for the rest of a line" {
  with_server("--pages 4", () => {
    _ = write_bytes("slow", each("", "write 1 1\nwrite"), 1s)
    wait(57s)
    expect not write_bytes("slow", "", 1s).is_closed()
    wait(2s)
    expect write_bytes("slow", "", 1s).is_closed()
  })
}
