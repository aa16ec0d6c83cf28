// Handles one console's connection: it answers each request, and sends events to a subscriber.
import net
import server/listener { Connection, EndReason }
import ./bench { Bench }
import ./commands
import ./event_log { EventLog }
import ./feed { Feed }
import ./link { Link }
import ./programs { ConsoleId, Programs }
import ./protocol { Goodbye, GoodbyeReason, Message }
import ./shared_bench { events_added }

const max_batch_size = 256

pub const options: listener.Options = listener.Options {
  // A link times silence itself, since the listener allows more to a console that's reading.
  idle_timeout: forever,
  shutdown_timeout: 4s,
  files_per_connection: 0,
  memory_per_connection: 256 << 10,
}

// However the connection ends, even in a panic, its Session is dropped, and that runs the cleanup.
unique type Session { console: ConsoleId } cleanup release(console)

fn release(console: ConsoleId) {
  claim Programs.release(console: console) returned _
  claim before Programs.release(_, released) { released == console }

  shared_bench.change(bench => bench.programs.release(console))
}

pub fn handle_connection(edit connection: Connection) fails EndReason {
  // Every request is run as this connection's own console, and before that is released.
  claim before commands.run(_, asker, _) {
    last Bench.new_console_id returned console and asker == console and not release called
  }

  // However this returns or fails, that console has been released.
  claim last Bench.new_console_id returned console
    and last release(released) returned _
    and released == console

  // The connection is only closed after that, by the listener.
  claim never uses Net.close
  claim never uses Net.shutdown

  claim never uses commands.run except [answer]

  // It has one feed, which only moves where that's proved to be right.
  claim Feed.new.calls.size <= 1
  claim never uses Feed.tell except [send_events]
  claim never uses Feed.subscribe except [answer]
  claim never uses Feed.unsubscribe except [answer]

  // Nothing is sent around the link, which may be holding earlier frames back.
  claim never uses Connection.send except [Link.flush, Link.wait_for_input_or]

  session = Session { console: shared_bench.change(bench => bench.new_console_id()) }
  var feed = Feed(), link = Link()
  loop {
    if link.next_frame(edit connection, events_added, () => is_behind(feed)) is some(body) {
      // The client may be speaking some other protocol, so nothing more that it sends is run.
      if not protocol.is_json(body) {
        link.reply(edit connection, goodbye(:not_json))
        return link.flush(edit connection)
      }

      answer(edit connection, edit link, edit feed, session.console, body)
    }

    if is_behind(feed) {
      send_events(edit connection, edit link, edit feed, end_of_log())
    }
  }
}

fn is_behind(feed: Feed) -> Bool { feed.next_seq is some(seq) and seq < end_of_log() }

fn end_of_log() -> Int { shared_bench.read(bench => bench.log.end_seq) }

// The reply follows all the events that happened before it, and comes before any later one.
fn answer(
  edit connection: Connection,
  edit link: Link,
  edit feed: Feed,
  console: ConsoleId,
  body: [u8],
) {
  // The last thing sent is the command's own reply, after the events up to the command's end.
  claim if succeeds { send_events returned _ }
  claim if succeeds and protocol.parse_request(body) succeeds {
    any commands.run(bench, _, request) returned reply {
      request == protocol.parse_request(body)
        and last send_events(_, _, _, end_seq) returned _
        and end_seq == bench.log.end_seq
        and last Link.send(_, _, bytes) returned _
        and bytes == reply.framed()
    }
  }

  // Nothing is run but the frame's own request, and that's run once and answered once.
  claim before commands.run(_, _, request) {
    last protocol.parse_request(body) returned parsed and request == parsed
  }

  claim shared_bench.change.calls.size <= 1
  claim if succeeds { Link.send.calls.size == Feed.tell.calls.size + 1 }
  claim if succeeds { Link.reply.calls.size == 1 }

  // A subscription begins and ends just when the console asks.
  claim if succeeds and protocol.parse_request(body) returns :subscribe {
    feed.next_seq is not none
  }

  claim if succeeds and protocol.parse_request(body) returns :unsubscribe { feed.next_seq is none }
  claim before Feed.subscribe(_, _) { last protocol.parse_request(body) returned :subscribe }
  claim before Feed.subscribe(_, first_seq) {
    any commands.run(bench, _, _) returned _ { first_seq == bench.log.end_seq }
  }

  claim before Feed.unsubscribe(_) { last protocol.parse_request(body) returned :unsubscribe }

  request = protocol.parse_request(body) catch refusal {
    send_events(edit connection, edit link, edit feed, end_of_log())
    return link.reply(edit connection, Message.error(refusal).framed())
  }

  (reply, end_seq) = shared_bench.change(bench => {
    claim commands.run.calls.size == 1

    (commands.run(edit bench, console, request), bench.log.end_seq)
  })

  send_events(edit connection, edit link, edit feed, end_seq)
  if request is :subscribe { feed.subscribe(end_seq) }
  if request is :unsubscribe { feed.unsubscribe() }
  link.reply(edit connection, reply.framed())
}

// Sends a subscriber what it hasn't been told of the events before `end_seq`.
fn send_events(edit connection: Connection, edit link: Link, edit feed: Feed, end_seq: Int) {
  claim if succeeds {
    feed.next_seq == (old feed.next_seq).map(seq => max(seq, end_seq))
  }

  // What's read from the log is told once, and what's told is sent once, before anything else is.
  claim before Feed.tell(_, batch) { last EventLog.read returned read and read == batch }
  claim before Link.send(_, _, bytes) {
    Link.send.calls.size + 1 == Feed.tell.calls.size
      and last Feed.tell returned messages
      and bytes == frames_of(messages)
  }

  claim if succeeds {
    Link.send.calls.size == Feed.tell.calls.size and Link.send never failed
  }

  while feed.next_seq is some(seq) and seq < end_seq {
    batch = shared_bench.read(bench => bench.log.read(seq, end_seq, max_batch_size))
    link.send(edit connection, frames_of(feed.tell(batch)))
  }
}

fn frames_of(messages: [Message]) -> List<u8> { messages.flat_map(message => message.framed()) }

fn goodbye(reason: GoodbyeReason) -> List<u8> { Message.goodbye(Goodbye { reason }).framed() }

// The listener calls this whenever a connection ends, unless handle_connection returned normally.
pub fn send_goodbye(socket: net.Conn, end: EndReason) {
  reason: GoodbyeReason = match end {
    :too_long => :too_long
    :idle => :silent
    :full => :full
    :draining => :shutdown
    :stopped(_) | :closed | :aborted => return
  }

  _ = Net.write(socket, goodbye(reason))
}
