// A server with so little memory that a crowd of a few hundred clients can fill it.
import net
import ./built_server { Setup }
import ./client { connect }

pub fn setup() -> Setup {
  Setup {
    flags: "--pages 65536 --batch-size 65536 --byte-budget 268435456",
    memory: "24M",
    log_level: "warn",
  }
}

// The server holds on to what this client has sent behind its wait.
pub fn join_crowd() -> net.Conn {
  socket = connect()
  _ = Net.write(socket, "await 0\n{"status\n".repeat(4000)}")
  socket
}
