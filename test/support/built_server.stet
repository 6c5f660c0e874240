// Starts the built server for a script. PROGRAM is its path, and PORT is a free port.
import exec
import net
import settings

pub data Setup {
  flags: Text,
  memory: Setting? = none,
  log_level: Setting = "info",
  keeps_log: Bool = false,  // in a pipe, for the script to read
}

pub fn port() -> net.Port { settings.port("PORT") else panic("PORT isn't set") }

// Returns once the server is listening.
pub fn start(setup: Setup) -> exec.Child {
  server = launch(setup)
  if not is_listening(server) { panic("the server didn't start") }
  server
}

// Returns at once, for a script that expects that the server may refuse to start.
pub fn launch(setup: Setup) -> exec.Child {
  program = Env.get("PROGRAM") else panic("PROGRAM isn't set")
  arguments = "--listen 127.0.0.1:{port()} {setup.flags}".words().map(word => Text(word))
  var variables: List<exec.EnvVar> = [exec.EnvVar { name: "LOG_LEVEL", value: setup.log_level }]
  if setup.memory is some(limit) {
    variables.push(exec.EnvVar { name: "STET_MEMORY", value: limit })
  }

  how = exec.Start {
    output: :pipe,
    error: if setup.keeps_log { :pipe } else { :discard },
    settings: variables,
  }

  :started(server) =
    exec.start(exec.any_program(program, arguments), how) else panic("the program didn't run")
  server
}

// Waits for the server's first line, so ask only once.
pub fn is_listening(server: exec.Child) -> Bool { Exec.stream(server, :output)?.next() is not none }

pub fn kill(take server: exec.Child) { _ = exec.stop(server, :kill, 10s) }
