// Runs the built server in ways that keep it from starting, to see that it says why.
import exec
import ./harness { ensure, script_port, server_command, start_server, stop_server }

fn main() {
  port = script_port()
  address = "127.0.0.1:{port}"
  fails_to_start(["--listen", address, "--search-seconds", "0"], 2, "--search-seconds")
  fails_to_start([], 2, "--listen")

  server = start_server(port)
  fails_to_start(["--listen", address], 1, "in use")
  stop_server(server)
}

fn fails_to_start(arguments: List<Text>, exit_code: Int, reason: Str) {
  outcome = exec.run(server_command(arguments), timeout: 30s)
  ensure(outcome.status == :exited(exit_code), "the server exits with {exit_code}")
  ensure(outcome.error.contains(reason), "its standard error has {reason}")
}
