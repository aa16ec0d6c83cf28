// The minute of silence: a console that sends no whole request for a minute is dropped, whatever is
// on its way to or from it. waiting_requests.tests has the consoles that have to be kept.
import server/scenarios { wait }
import ../protocol { frame }
import ./helpers {
  advance_by, ask, dense_noise, ok, ping, receive, send_bytes, status, subscribe, tell,
  temporary_90, with_server,
}
import ./socket_helpers {
  Traffic, connect_holder, flood_for, flood_late_in_the_minute, make_traffic, write,
}

with scenarios

test "a console that's silent for a minute is disconnected" {
  with_server(() => {
    expect ask("a", ping) == ok
    wait(59s)
    expect ask("a", ping) == ok
    wait(61s)
    expect receive("a") == [`{"type":"goodbye","reason":"silent"}`]
  })
}

test "being sent events doesn't keep a silent console's temporary settings" {
  with_server(() => {
    tell("a", subscribe)
    tell("a", temporary_90)
    for _ in 0..7 {
      wait(9s)
      tell("b", advance_by(1000))
    }

    expect status().temporary is none
  })
}

test "temporary settings revert even if the server is stuck writing to their console" {
  with_server(() => {
    tell("a", subscribe)
    tell("a", temporary_90)
    flood_for(10_000)
    for _ in 0..3 {
      wait(25s)
      tell("observer", ping)
    }

    expect status().temporary is none
  })
}

test "a minute of silence ends temporary settings, even if the server only just got stuck writing" {
  with_server(() => {
    tell("a", subscribe)
    tell("a", temporary_90)
    flood_late_in_the_minute()
    wait(3s)
    expect status().temporary is not none
    wait(2s)
    expect status().temporary is none
  })
}

test "a minute of silence ends temporary settings, even if the cable is pulled in mid-frame" {
  with_server(() => {
    tell("a", subscribe)
    tell("a", temporary_90)
    wait(10s)
    expect send_bytes("a", frame(ping)[..5]).is_empty()
    wait(45s)
    tell("b", dense_noise)
    for _ in 0..3 { tell("b", advance_by(2000)) }

    wait(5s)
    expect status().temporary is none
  })
}

test "temporary settings end within a minute of a pulled cable, whatever was on its way" {
  set_time_limit(120s)
  with_server(() => {
    socket = connect_holder()
    tell("b", dense_noise)
    wait(10s)
    make_traffic(each(Traffic.quiet, Traffic.trickle))

    // These are the console's last bytes. It never reads, and never closes.
    requests: List<Text> = each([], [ping], [ping, advance_by(4000)])
    unfinished = frame(ping)[..each(0, 1, 5)]
    write(socket, concat([requests.flat_map(text => frame(text)), unfinished]))
    pulled_at = Clock.monotonic()

    wait(each(1s, 45s))
    make_traffic(each(Traffic.all))
    wait(pulled_at + 61s - Clock.monotonic())
    expect status().temporary is none
  })
}
