// A timing server that bounds the response times of onboard tasks. README.md has its protocol.
import cli
import net
import runtime
import tasks
import server/listener
import ./memory { Budgets, Memory }
import ./talk

type Seconds = Int where it >= 1

data Options is cli.Cli {
  listen: net.Address,            // where clients connect
  search_seconds: Seconds = 300,  // how long a search may run
}

// The exit code is 2 for a bad option, and 1 for any other failure.
fn main() {
  options = cli.read<Options>("timing-server")
  serve(options, Size(runtime.read(:memory_limit) else Size.largest()))
}

fn serve(options: Options, memory_limit: Size) {
  Options { listen: address, search_seconds } = options
  with Memory = Budgets.new(memory_limit) {
    has_listened = listener.serve(
      address.host,
      address.port,
      talk.options,
      port => Console.line("listening on {address.line_with_port(port)}"),
      connection => talk.handle_connection(edit connection, Duration.from_seconds(search_seconds)),
      talk.send_goodbye,
    )
    if not has_listened { tasks.quit(1) }
  }
}
