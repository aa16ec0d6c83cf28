// The frames that pass over one console's connection, and the minute of silence that ends it.
//
// The listener's own writes can't tell that a request has arrived while they're stuck. So a link
// writes for a moment at a time, and listens in between.
import net
import tasks
import server/listener { Connection, EndReason }
import ./protocol { first_frame, frame_size }

const max_silence = 60s
const listen_interval = 100ms
const max_unsent_size = 64 << 10
const never_woken = tasks.Notify.new()

pub type Link {
  silence_deadline: MonotonicTime,
  is_answering: Bool = false,
  unsent: List<u8> = [],

  // How much of the connection's buffer is requests that were heard while a write was stuck.
  heard_size: Size = 0,
}

pub fn Link.new() -> Link { Link { silence_deadline: Clock.monotonic() + max_silence } }

fn Link.restart_minute(edit self) { @silence_deadline = Clock.monotonic() + max_silence }

pub fn Link.is_minute_up(self) -> Bool { Clock.monotonic() >= @silence_deadline }

fn has_frame(connection: Connection) -> Bool { first_frame(connection.buffered()) is :whole(_) }

// Waits between requests, until there's input to look at, `test` holds or the minute is up.
pub fn Link.wait_for_input_or(
  edit self,
  edit connection: Connection,
  key: tasks.Notify,
  test: concurrent nonblocking fn() -> Bool,
) fails EndReason {
  // The listener doesn't count a frame that was read during a write as new input.
  is_frame_waiting = has_frame(connection)
  timeout = @silence_deadline - Clock.monotonic()
  connection.mark_idle()
  _ = connection.wait_for_more_input_or(key, timeout, () => is_frame_waiting or test()) catch end {
    // A shutdown may cut short a run of requests. The listener then sends the replies so far.
    connection.send(@unsent)
    connection.mark_idle()
    fail end
  }
}

// Consumes the next frame and returns its body, if all of it has arrived.
pub fn Link.take_frame(edit self, edit connection: Connection) -> List<u8>? fails EndReason {
  body = match first_frame(connection.buffered()) {
    :whole(found) => copy found
    :unfinished => return none
    :too_long => fail :too_long
  }

  connection.skip(frame_size(body))
  @heard_size = max(@heard_size - frame_size(body), 0)
  @is_answering = true
  @restart_minute()
  body
}

pub fn Link.mark_answered(edit self) { @is_answering = false }

// If another request is waiting, the bytes may be held back, to go out with its reply.
pub fn Link.send(edit self, edit connection: Connection, bytes: [u8]) fails EndReason {
  @unsent.extend(bytes)
  if @unsent.size >= max_unsent_size or not has_frame(connection) { @flush(edit connection) }
}

// Fails if the console has gone, or falls silent before it has taken everything.
pub fn Link.flush(edit self, edit connection: Connection) fails EndReason {
  // This tells the listener that a response has begun, which a shutdown then waits for.
  connection.send([])

  socket = connection.socket
  while not @unsent.is_empty() {
    if @is_minute_up() {
      @listen(edit connection)
      if @is_minute_up() { fail :aborted }
    }

    (outcome, sent_size) =
      tasks.limit_waits(listen_interval, () => net.write_counted(socket, @unsent, forever))
    if outcome is not :sent | :timed_out { fail :aborted }
    @unsent.remove_range(0, sent_size)

    // A console that's reading its way to a reply isn't silent.
    if sent_size > 0 and (@is_answering or @heard_size > 0) { @restart_minute() }
    if not @unsent.is_empty() { @listen(edit connection) }
  }
}

// Reads what has arrived, until the connection holds 64 KB. Each new request restarts the minute,
// though it has to wait for its turn.
fn Link.listen(edit self, edit connection: Connection) fails EndReason {
  _ = connection.wait_for(never_woken, 0s, () => false)
  while first_frame(connection.buffered()[@heard_size..]) is :whole(body)
      and protocol.is_json(body) {
    @heard_size += frame_size(body)
    @restart_minute()
  }
}
