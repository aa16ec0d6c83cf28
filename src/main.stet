// pacemaker --listen HOST:PORT [--clock real|manual]
//
// A pretend pacemaker and heart, against which to test a programming console.

import cli
import net
import tasks
import server/listener
import ./programs { Programs }
import ./session
import ./shared_bench { ClockKind, Shared }

data Options {
  listen: net.Address,       // where consoles connect
  clock: ClockKind = :real,  // A manual clock only moves when a console advances it.
}

Options is cli.Cli { clock as "--clock" }

// Temporary settings can only be made where their console is proved to be released.
claim never uses Programs.change_temporary except [session.handle_connection]

// The exit code is 2 for a bad option, and 1 for any other failure.
fn main() {
  Options { listen: address, clock } = cli.read<Options>("pacemaker")
  with Shared = shared_bench.new(clock) {
    has_listened = listener.serve(
      address.host,
      address.port,
      session.options,
      port => Console.line("listening on {address.line_with_port(port)}"),
      connection => session.handle_connection(edit connection),
      session.send_goodbye,
      background: shared_bench.keep_time,
    )
    if not has_listened { tasks.quit(1) }
  }
}
