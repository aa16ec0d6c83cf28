// The frames that pass over one console's connection, and the minute of silence that ends it. A
// pulled cable closes nothing, so silence has to count as a dropped connection.
//
// The listener's own writes can't tell that a request has arrived while they're stuck. So a link
// writes for a moment at a time, and listens in between.
import net
import tasks
import server/listener { Connection, EndReason }
import ./protocol { first_frame, frame_size }

const max_silence = 60s
const listen_interval = 100ms

// How much output may be held back to share one write. It doesn't limit the requests that may wait.
const write_batch_size = 64 << 10

pub type Link {
  silence_deadline: MonotonicTime,
  unsent: List<u8> = [],
  replies_owed: Size = 0,  // for the frame that's being answered, and each request heard behind it
  heard_size: Size = 0,    // how much of the connection's buffer `listen` has counted as requests
  has_hung_up: Bool = false,
}

pub fn Link.new() -> Link { Link { silence_deadline: Clock.monotonic() + max_silence } }

// Returns the body of the next frame, which is to be answered by `reply`. It returns none if the
// wait ends without a whole frame, as it does when `test` holds.
pub fn Link.next_frame(
  edit self,
  edit connection: Connection,
  key: tasks.Notify,
  test: concurrent nonblocking fn() -> Bool,
) -> List<u8>? fails EndReason {
  @wait_for_input_or(edit connection, key, test)
  is_silent = @has_fallen_silent(edit connection)
  body = match first_frame(connection.buffered()) {
    :whole(found) => copy found
    :too_long => fail :too_long
    :unfinished if not is_silent => return none
    :unfinished => fail if @has_hung_up { :closed } else { :idle }
  }

  // If `listen` has heard anything, it began with this frame, and has counted its reply already.
  if @heard_size > 0 { @heard_size -= frame_size(body) } else { @replies_owed += 1 }
  connection.skip(frame_size(body))
  @restart_minute()
  body
}

// Waits between requests, until there's input to look at, `test` holds or the minute is up.
fn Link.wait_for_input_or(
  edit self,
  edit connection: Connection,
  key: tasks.Notify,
  test: concurrent nonblocking fn() -> Bool,
) fails EndReason {
  // The listener doesn't count a frame that was read during a write as new input.
  is_frame_waiting = has_frame(connection)
  timeout = @silence_deadline - Clock.monotonic()
  connection.mark_idle()
  _ = connection.wait_for_more_input_or(key, timeout, () => is_frame_waiting or test()) catch end {
    // A shutdown may cut short a run of requests. The listener then sends the replies so far.
    connection.send(@unsent)
    connection.mark_idle()
    fail end
  }
}

fn has_frame(connection: Connection) -> Bool { first_frame(connection.buffered()) is :whole(_) }

// Sends the reply to the frame that `next_frame` last returned.
pub fn Link.reply(edit self, edit connection: Connection, bytes: [u8]) fails EndReason {
  @send(edit connection, bytes)
  @replies_owed -= 1
}

// If another request is waiting, the bytes may be held back, to go out with its reply.
pub fn Link.send(edit self, edit connection: Connection, bytes: [u8]) fails EndReason {
  @unsent.extend(bytes)
  if @unsent.size >= write_batch_size or not has_frame(connection) { @flush(edit connection) }
}

// Fails if the console has gone, or falls silent before it has taken everything.
pub fn Link.flush(edit self, edit connection: Connection) fails EndReason {
  // This tells the listener that a response has begun, which a shutdown then waits for.
  connection.send([])

  socket = connection.socket
  while not @unsent.is_empty() {
    if @has_fallen_silent(edit connection) { fail :aborted }
    (outcome, sent_size) =
      tasks.limit_waits(listen_interval, () => net.write_counted(socket, @unsent, forever))
    if outcome is not :sent | :timed_out { fail :aborted }
    @unsent.remove_range(0, sent_size)

    // A console that's reading its way to a reply isn't silent.
    if sent_size > 0 and @replies_owed > 0 { @restart_minute() }
    if not @unsent.is_empty() { @listen(edit connection) }
  }
}

fn Link.restart_minute(edit self) { @silence_deadline = Clock.monotonic() + max_silence }

fn Link.is_minute_up(self) -> Bool { Clock.monotonic() >= @silence_deadline }

// A request that was sent in time may not have been read yet, so this listens once more first.
fn Link.has_fallen_silent(edit self, edit connection: Connection) -> Bool fails EndReason {
  if not @is_minute_up() { return false }
  @listen(edit connection)
  @is_minute_up()
}

// Each new request restarts the minute, though it has to wait for its turn. This stops at a frame
// that's too long or isn't JSON, since that one will end the connection.
fn Link.listen(edit self, edit connection: Connection) fails EndReason {
  @read_without_waiting(edit connection)
  while first_frame(connection.buffered()[@heard_size..]) is :whole(body)
      and protocol.is_json(body) {
    @heard_size += frame_size(body)
    @replies_owed += 1
    @restart_minute()
  }
}

const never_woken = tasks.Notify.new()

// The listener's reads would wait for input. But `wait_for` buffers what has arrived while it waits
// for something else, so this has it wait no time, for nothing. It stops once the buffer holds
// 64 KB, and that is README.md's limit on the requests that may wait.
fn Link.read_without_waiting(edit self, edit connection: Connection) fails EndReason {
  if connection.wait_for(never_woken, 0s, () => false) is :peer_closed { @has_hung_up = true }
}
