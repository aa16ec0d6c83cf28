// These tests run the real main on a simulated network and clock.
import sim
import tasks
import server/scenarios { checkpoint, close, send_sigterm, wait, write_bytes }
import ./protocol { frame }
import ./scenes/helpers {
  advance_by, ask, bodies_of, dense_noise, has_temporary_settings, is_refused, ok, ping, receive,
  send_bytes, status, subscribe, tell, temporary_90, with_real_clock, with_server,
}
import ./scenes/socket_helpers {
  connect_backlogged_holder, connect_holder, expect_whole_stream, hang_up, read_some, read_until_ok,
  write,
}

with scenarios

test "a console that's silent for a minute is disconnected" {
  with_server(() => {
    expect ask("a", ping) == ok
    wait(59s)
    expect ask("a", ping) == ok
    wait(61s)
    expect receive("a") == [`{"type":"goodbye","reason":"silent"}`]
  })
}

test "a shutdown doesn't wait for an idle console" {
  with_server(() => {
    expect ask("a", ping) == ok
    since = checkpoint()
    send_sigterm()
    expect since.exit_codes() == [0]
    expect receive("a") == [`{"type":"goodbye","reason":"shutdown"}`]
  })
}

test "being sent events doesn't keep a silent console's temporary settings" {
  with_server(() => {
    tell("a", subscribe)
    tell("a", temporary_90)
    for _ in 0..7 {
      wait(9s)
      tell("b", advance_by(1000))
    }

    expect status().temporary is none
  })
}

test "temporary settings revert even if the server is stuck writing to their console" {
  with_server(() => {
    tell("a", subscribe)
    tell("a", temporary_90)
    tell("b", dense_noise)
    tell("b", advance_by(10_000))
    for _ in 0..3 {
      wait(25s)
      tell("observer", ping)
    }

    expect status().temporary is none
  })
}

// Waits until five seconds are left of a minute, and then makes more events than a connection
// holds.
fn flood_late_in_the_minute() {
  wait(55s)
  tell("b", dense_noise)
  tell("b", advance_by(10_000))
}

test "a minute of silence ends temporary settings, even if the server only just got stuck writing" {
  with_server(() => {
    tell("a", subscribe)
    tell("a", temporary_90)
    flood_late_in_the_minute()
    wait(3s)
    expect status().temporary is not none
    wait(2s)
    expect status().temporary is none
  })
}

test "a minute of silence ends temporary settings, even if the cable is pulled in mid-frame" {
  with_server(() => {
    tell("a", subscribe)
    tell("a", temporary_90)
    wait(10s)
    expect send_bytes("a", frame(ping)[..5]).is_empty()
    wait(45s)
    tell("b", dense_noise)
    for _ in 0..3 { tell("b", advance_by(2000)) }

    wait(5s)
    expect status().temporary is none
  })
}

test "a request that's sent in time counts, even if the server is too stuck writing to read it" {
  set_time_limit(120s)
  with_server(() => {
    // However large it is, however much of it was read before, and whether or not more events come.
    request = frame(ping.pad_end(each(15, 1000, 4094, 4095, 4096)))
    sent_early = each(0, 1, 5, request.size - 1)
    later_ms = each(0, 1000)

    socket = connect_holder()
    wait(1s)
    expect Net.write(socket, request[..sent_early]) is :sent
    flood_late_in_the_minute()
    expect Net.write(socket, request[sent_early..]) is :sent
    wait(20s)
    if later_ms > 0 { tell("b", advance_by(later_ms)) }
    expect status().temporary is not none

    read_until_ok(socket, 10_000 + later_ms)
    expect status().temporary is not none
  })
}

test "a request of the largest size counts too, when it's sent in time behind a stuck write" {
  with_server(() => {
    socket = connect_holder()
    flood_late_in_the_minute()
    expect Net.write(socket, frame(ping.pad_end(4096))) is :sent
    wait(20s)
    read_until_ok(socket, 10_000)
    expect status().temporary is not none
  })
}

type Traffic = quiet | trickle | flood

// Each of the last two is more than a connection holds.
fn make_traffic(traffic: Traffic) {
  match traffic {
    :quiet => {}
    :trickle => for _ in 0..5 { tell("b", advance_by(1000)) }
    :flood => tell("b", advance_by(7000))
  }
}

test "temporary settings end within a minute of a pulled cable, whatever was on its way" {
  set_time_limit(120s)
  with_server(() => {
    socket = connect_holder()
    tell("b", dense_noise)
    wait(10s)
    make_traffic(each(Traffic.quiet, Traffic.trickle))

    // These are the console's last bytes. It never reads, and never closes.
    requests: List<Text> = each([], [ping], [ping, advance_by(4000)])
    unfinished = frame(ping)[..each(0, 1, 5)]
    expect Net.write(socket, concat([requests.flat_map(text => frame(text)), unfinished])) is :sent
    pulled_at = Clock.monotonic()

    wait(each(1s, 45s))
    make_traffic(each(Traffic.all))
    wait(pulled_at + 61s - Clock.monotonic())
    expect status().temporary is none
  })
}

const twenty_events_size = 1100

test "a slow reader that pings keeps its temporary settings, and misses nothing" {
  set_time_limit(120s)
  with_server(() => {
    socket = connect_backlogged_holder()
    var received = List<u8>()
    for second in 1..=150 {
      wait(1s)
      read_some(socket, edit received, twenty_events_size)
      if second % 20 == 0 { write(socket, frame(ping)) }
    }

    expect has_temporary_settings()
    hang_up(socket, edit received)
    expect_whole_stream(received, replies: 7)
  })
}

test "a console that reads nothing keeps its temporary settings for a minute after its last ping" {
  with_server(() => {
    socket = connect_backlogged_holder()
    for _ in 0..4 {
      wait(20s)
      write(socket, frame(ping))
    }

    wait(50s)
    expect has_temporary_settings()
    wait(20s)
    expect not has_temporary_settings()
  })
}

type Gap = Int where 1 <= it <= 59
type RequestSize = Int where 40 <= it <= 4096
type Flood = no_flood | by_another | by_itself

// What a console does from one whole request to the next. A flood is more than a connection holds.
data Round { gap_seconds: Gap, flood: Flood, size: RequestSize, sent_early: u8, read_size: u16? }

type Rounds = List<Round> where it.size <= 6
type Parting = catches_up | falls_silent | stalls_mid_frame | babbles

test "a console is kept for just as long as it sends whole requests, whatever it reads" (
  rounds: Rounds,
  parting: Parting,
) {
  set_time_limit(120s)
  with_server(() => {
    socket = connect_holder()
    var received = List<u8>(), asked_at = Clock.monotonic()
    tell("noise", dense_noise)
    for round in rounds {
      text = if round.flood is :by_itself { advance_by(3500) } else { ping }
      request = frame(text.pad_end(round.size))
      split = min(Int(round.sent_early), request.size - 1)
      write(socket, request[..split])
      if round.flood is :by_another {
        tell("b", advance_by(3500))
        close("b")
      }

      read_some(socket, edit received, round.read_size else 0)
      wait(asked_at + 1s * round.gap_seconds - Clock.monotonic())
      expect has_temporary_settings()
      write(socket, request[split..])
      asked_at = Clock.monotonic()
    }

    if parting is :catches_up {
      hang_up(socket, edit received)
      expect not has_temporary_settings()
      return expect_whole_stream(received, replies: 2 + rounds.size)
    }

    wait(asked_at + 59s - Clock.monotonic())
    expect has_temporary_settings()
    if parting is :stalls_mid_frame { write(socket, frame(ping)[..5]) }
    if parting is :babbles { write(socket, concat([frame("hello"), frame(ping)])) }
    wait(asked_at + 61s - Clock.monotonic())
    expect not has_temporary_settings()
  })
}

test "a console that reads on without a word is kept only while a reply is on its way to it" {
  set_time_limit(120s)
  with_server(() => {
    socket = connect_backlogged_holder()
    is_reply_due = each(false, true)
    if is_reply_due { write(socket, frame(ping)) }
    var received = List<u8>()
    for _ in 0..(if is_reply_due { 130 } else { 59 }) {
      wait(1s)
      read_some(socket, edit received, twenty_events_size)
    }

    expect has_temporary_settings()
    wait(if is_reply_due { 61s } else { 2s })
    expect not has_temporary_settings()
  })
}

fn repeated(bytes: [u8], count: Size) -> List<u8> {
  List.filled(count, copy bytes).flat_map(part => part)
}

test "64 KB of requests may wait behind events, and any more count only once the console reads" {
  set_time_limit(120s)
  with_server(() => {
    socket = connect_holder()
    tell("b", dense_noise)
    tell("b", advance_by(5000))

    // With the last of these, just 64 KB is waiting.
    request = frame(ping.pad_end(each(30, 4094)))
    count = (64 << 10) / request.size
    write(socket, repeated(request, count - 1))
    wait(50s)
    write(socket, request)
    wait(50s)
    write(socket, repeated(frame(ping.pad_end(4096)), 8))
    wait(9s)
    expect has_temporary_settings()

    if each(true, false) {
      var received = List<u8>()
      hang_up(socket, edit received)
      expect_whole_stream(received, replies: 2 + count + 8)
    } else {
      wait(2s)
      expect not has_temporary_settings()
    }
  })
}

test "a shutdown lets a subscriber that's behind catch up, and resets one that doesn't" {
  with_server(() => {
    socket = connect_holder()
    tell("b", dense_noise)
    tell("b", advance_by(5000))
    is_in_time = each(true, false)
    var received = List<u8>()
    _ = tasks.all(
      () => {
        wait(if is_in_time { 1s } else { 5s })
        while Net.read(socket, edit received, 65_536) is :ok(_) {}
      },
      () => send_sigterm(),
    )

    if is_in_time {
      expect bodies_of(received).last() == `{"type":"goodbye","reason":"shutdown"}`
      expect received.contains(`"at_ms":5000`)
    } else {
      expect not received.contains("goodbye")
    }
  })
}

test "a real clock runs by itself, and can't be advanced" {
  with_real_clock(() => {
    expect is_refused(ask("a", advance_by(1000)), "clock_is_real")
    tell("a", subscribe)
    wait(1200ms)
    expect receive("a") == [
      `{"type":"event","seq":0,"at_ms":800,"label":"AS"}`,
      `{"type":"event","seq":1,"at_ms":940,"label":"VS"}`,
    ]
  })
}

test "a real clock doesn't drift" {
  sim.set_max_delay(0s)  // Otherwise a request takes a varying time to reach the server.
  with_real_clock(() => {
    first_offset = checkpoint().at - status().at_ms
    for _ in 0..4 {
      wait(50s)

      // The two clocks are each rounded to a millisecond, from different starts.
      expect (checkpoint().at - status().at_ms - first_offset).abs() <= 1
    }
  })
}

test "a shutdown says goodbye to a subscriber that's busy with events" {
  with_real_clock(() => {
    tell("a", dense_noise)
    _ = write_bytes("a", frame(subscribe), 50ms)
    since = checkpoint()
    send_sigterm()
    expect since.exit_codes() == [0]
    expect receive("a").last() == `{"type":"goodbye","reason":"shutdown"}`
  })
}
