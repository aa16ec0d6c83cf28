// A console that keeps sending requests is kept, even while they wait behind events that it hasn't
// read.
import server/scenarios { wait }
import ../protocol { frame }
import ./helpers {
  advance_by, dense_noise, has_temporary_settings, ping, status, tell, with_server,
}
import ./socket_helpers {
  Ending, Traffic, connect_holder, expect_whole_stream, flood_for, flood_late_in_the_minute,
  hang_up, make_traffic, read_some, read_until_ok, write,
}

with scenarios

const twenty_events_size = 1100

type Gap = Int where 1 <= it <= 59
type RequestSize = Int where 40 <= it <= 4096

// What happens from one of a console's whole requests to the next.
data Round {
  gap_seconds: Gap,
  traffic: Traffic,
  asks_for_flood: Bool,  // The request is an advance, and not a ping.
  size: RequestSize,
  sent_early: u8,
  read_size: u16?,
}

type Rounds = List<Round> where it.size <= 6

fn repeated(bytes: [u8], count: Size) -> List<u8> {
  List.filled(count, copy bytes).flat_map(part => part)
}

test "a request that's sent in time counts, even if the server is too stuck writing to read it" {
  set_time_limit(120s)
  with_server(() => {
    // However large it is, however much of it was read before, and whether or not more events come.
    request = frame(ping.pad_end(each(15, 1000, 4094, 4095, 4096)))
    sent_early = each(0, 1, 5, request.size - 1)
    later_ms = each(0, 1000)

    socket = connect_holder()
    wait(1s)
    write(socket, request[..sent_early])
    flood_late_in_the_minute()
    write(socket, request[sent_early..])
    wait(20s)
    if later_ms > 0 { tell("b", advance_by(later_ms)) }
    expect status().temporary is not none

    read_until_ok(socket, 10_000 + later_ms)
    expect status().temporary is not none
  })
}

test "64 KB of requests may wait behind events, and any more count only once the console reads" {
  set_time_limit(120s)
  with_server(() => {
    socket = connect_holder()
    flood_for(5000)

    // With the last of these, just 64 KB is waiting.
    request = frame(ping.pad_end(each(30, 4094)))
    count = (64 << 10) / request.size
    write(socket, repeated(request, count - 1))
    wait(50s)
    write(socket, request)
    wait(50s)
    write(socket, repeated(frame(ping.pad_end(4096)), 8))
    wait(9s)
    expect has_temporary_settings()

    if each(true, false) {
      var received = List<u8>()
      hang_up(socket, edit received)
      expect_whole_stream(received, replies: 2 + count + 8)
    } else {
      wait(2s)
      expect not has_temporary_settings()
    }
  })
}

test "a slow reader that pings keeps its temporary settings, and misses nothing" {
  set_time_limit(120s)
  with_server(() => {
    socket = connect_holder()
    flood_for(60_000)
    var received = List<u8>()
    for second in 1..=150 {
      wait(1s)
      read_some(socket, edit received, twenty_events_size)
      if second % 20 == 0 { write(socket, frame(ping)) }
    }

    expect has_temporary_settings()
    hang_up(socket, edit received)
    expect_whole_stream(received, replies: 2 + 7)
  })
}

test "a console that reads nothing keeps its temporary settings for a minute after its last ping" {
  with_server(() => {
    socket = connect_holder()
    flood_for(60_000)
    for _ in 0..4 {
      wait(20s)
      write(socket, frame(ping))
    }

    wait(50s)
    expect has_temporary_settings()
    wait(20s)
    expect not has_temporary_settings()
  })
}

test "a console that reads on without a word is kept only while a reply is on its way to it" {
  set_time_limit(120s)
  with_server(() => {
    socket = connect_holder()
    flood_for(60_000)
    is_reply_due = each(false, true)
    if is_reply_due { write(socket, frame(ping)) }
    var received = List<u8>()
    for _ in 0..(if is_reply_due { 130 } else { 59 }) {
      wait(1s)
      read_some(socket, edit received, twenty_events_size)
    }

    expect has_temporary_settings()
    wait(if is_reply_due { 61s } else { 2s })
    expect not has_temporary_settings()
  })
}

test "reading stops keeping a console once its waiting requests have all been answered" {
  set_time_limit(120s)
  with_server(() => {
    socket = connect_holder()
    flood_for(5000)
    write(socket, concat([frame(ping), frame(advance_by(1))]))
    wait(1s)
    read_until_ok(socket, 5001)

    flood_for(60_000)
    var received = List<u8>()
    for _ in 0..58 {
      wait(1s)
      read_some(socket, edit received, twenty_events_size)
    }

    expect has_temporary_settings()
    wait(3s)
    expect not has_temporary_settings()
  })
}

test "a console is kept for just as long as it sends whole requests, whatever it reads" (
  rounds: Rounds,
  ending: Ending,
) {
  set_time_limit(120s)
  with_server(() => {
    socket = connect_holder()
    var received = List<u8>(), asked_at = Clock.monotonic()
    tell("noise", dense_noise)
    for round in rounds {
      text = if round.asks_for_flood { advance_by(Traffic.flood.duration_ms) } else { ping }
      request = frame(text.pad_end(round.size))
      split = min(Int(round.sent_early), request.size - 1)
      write(socket, request[..split])
      make_traffic(round.traffic)

      read_some(socket, edit received, round.read_size else 0)
      wait(asked_at + 1s * round.gap_seconds - Clock.monotonic())
      expect has_temporary_settings()
      write(socket, request[split..])
      asked_at = Clock.monotonic()
    }

    if ending.closes_its_side {
      write(socket, ending.last_bytes())
      hang_up(socket, edit received)
      expect not has_temporary_settings()
      return expect_whole_stream(received, replies: 2 + rounds.size + Int(ending is :reverts))
    }

    wait(asked_at + 59s - Clock.monotonic())
    expect has_temporary_settings()
    write(socket, ending.last_bytes())
    wait(asked_at + 61s - Clock.monotonic())
    expect not has_temporary_settings()
  })
}
