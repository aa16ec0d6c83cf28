// pacemaker --listen HOST:PORT
//
// A pretend pacemaker and heart, against which to test a programming console.

import cli
import net
import tasks
import server/listener
import ./session
import ./shared_bench { Shared }

data Options is cli.Cli {
  listen: net.Address,  // where consoles connect
}

// The exit code is 2 for a bad option, and 1 for any other failure.
fn main() {
  Options { listen: address } = cli.read<Options>("pacemaker")
  with Shared = shared_bench.new() {
    has_listened = listener.serve(
      address.host,
      address.port,
      session.options,
      port => Console.line("listening on {address.line_with_port(port)}"),
      connection => session.handle_connection(edit connection),
      session.send_goodbye,
    )
    if not has_listened { tasks.quit(1) }
  }
}
