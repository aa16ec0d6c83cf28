// Handles one console's connection: it reads each frame, runs the request, and sends the reply.
import net
import shared_state
import server/listener
import ./bench { Shared }
import ./commands
import ./programs { ConsoleId }
import ./protocol { Goodbye, GoodbyeReason, Message, Request, header_size, max_request_size }

pub const options: listener.Options = listener.Options {
  shutdown_timeout: 4s,
  files_per_connection: 0,
}

// However the connection ends, even in a panic, its Session is dropped, and that runs the cleanup.
unique type Session { console: ConsoleId } cleanup release(console)

fn release(console: ConsoleId) {
  shared_state.change(Shared, (state, _) => state.programs.release(console))
}

pub fn handle_connection(edit connection: listener.Connection) fails listener.EndReason {
  session = Session { console: shared_state.change(Shared, (state, _) => state.new_console_id()) }
  loop {
    connection.mark_idle()
    size = connection.read_exact(header_size).be16(0) else panic("a header has two bytes")
    if size > max_request_size { fail :too_long }
    body = connection.read_exact(size)

    // The client may be speaking some other protocol, so nothing more that it sends is run.
    if not protocol.is_json(body) { return connection.send(goodbye(:not_json)) }
    reply = session.run(protocol.parse_request(body)) catch refusal { Message.error(refusal) }
    connection.send(reply.framed())
  }
}

fn Session.run(self, request: Request) -> Message {
  shared_state.change(Shared, (state, _) => commands.run(edit state, @console, request))
}

fn goodbye(reason: GoodbyeReason) -> List<u8> { Message.goodbye(Goodbye { reason }).framed() }

// The listener calls this whenever a connection ends, unless handle_connection returned normally.
pub fn send_goodbye(socket: net.Conn, end: listener.EndReason) {
  reason: GoodbyeReason = match end {
    :too_long => :too_long
    :idle => :silent
    :full => :full
    :draining => :shutdown
    :stopped(_) | :closed | :aborted => return
  }

  _ = Net.write(socket, goodbye(reason))
}
