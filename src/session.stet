// Handles one console's connection: it reads each frame, runs the request, and sends the reply.
import net
import shared_state
import server/listener
import ./bench { Shared }
import ./commands
import ./protocol { Goodbye, GoodbyeReason, Message, Request, header_size, max_request_size }

pub const options: listener.Options = listener.Options {
  shutdown_timeout: 4s,
  files_per_connection: 0,
}

pub fn handle_connection(edit connection: listener.Connection) fails listener.EndReason {
  loop {
    connection.mark_idle()
    size = connection.read_exact(header_size).be16(0) else panic("a header has two bytes")
    if size > max_request_size { fail :too_long }
    body = connection.read_exact(size)

    // The client may be speaking some other protocol, so nothing more that it sends is run.
    if not protocol.is_json(body) { return connection.send(goodbye(:not_json)) }
    reply = run_request(protocol.parse_request(body)) catch refusal { Message.error(refusal) }
    connection.send(reply.framed())
  }
}

fn run_request(request: Request) -> Message {
  shared_state.change(Shared, (state, _) => commands.run(edit state, request))
}

fn goodbye(reason: GoodbyeReason) -> List<u8> { Message.goodbye(Goodbye { reason }).framed() }

// The listener calls this whenever a connection ends, unless handle_connection returned normally.
pub fn send_goodbye(socket: net.Conn, end: listener.EndReason) {
  reason: GoodbyeReason = match end {
    :too_long => :too_long
    :idle => :silent
    :full => :full
    :draining => :shutdown
    :stopped(_) | :closed | :aborted => return
  }

  _ = Net.write(socket, goodbye(reason))
}
