// Scenes of the server as a whole: its start, clock and shutdown. The other subjects are in
// scenes/.
import sim
import tasks
import server/scenarios { checkpoint, run_command, send_sigterm, wait, write_bytes }
import ./protocol { frame }
import ./scenes/helpers {
  advance_by, ask, bodies_of, dense_noise, events_over, is_refused, ok, ping, receive, status,
  subscribe, tell, with_real_clock, with_server, with_subscriber,
}
import ./scenes/socket_helpers { connect_holder, flood_for }

with scenarios

test "a server exits with 2 for a bad option, and with 1 for an address that's in use" {
  with_subscriber(() => {
    expect run_command("--listen 127.0.0.1:8091 --clock fast").exit_code == 2
    expect run_command("--listen 127.0.0.1:8090").exit_code == 1
    expect events_over(1000) == "800 AS, 940 VS"
  })
}

test "a real clock runs by itself, and can't be advanced" {
  with_real_clock(() => {
    expect is_refused(ask("a", advance_by(1000)), "clock_is_real")
    tell("a", subscribe)
    wait(1200ms)
    expect receive("a") == [
      `{"type":"event","seq":0,"at_ms":800,"label":"AS"}`,
      `{"type":"event","seq":1,"at_ms":940,"label":"VS"}`,
    ]
  })
}

test "a real clock doesn't drift" {
  sim.set_max_delay(0s)  // Otherwise a request takes a varying time to reach the server.
  with_real_clock(() => {
    first_offset = checkpoint().at - status().at_ms
    for _ in 0..4 {
      wait(50s)

      // The two clocks are each rounded to a millisecond, from different starts.
      expect (checkpoint().at - status().at_ms - first_offset).abs() <= 1
    }
  })
}

test "a shutdown doesn't wait for an idle console" {
  with_server(() => {
    expect ask("a", ping) == ok
    since = checkpoint()
    send_sigterm()
    expect since.exit_codes() == [0]
    expect receive("a") == [`{"type":"goodbye","reason":"shutdown"}`]
  })
}

test "a shutdown says goodbye to a subscriber that's busy with events" {
  with_real_clock(() => {
    tell("a", dense_noise)
    _ = write_bytes("a", frame(subscribe), 50ms)
    since = checkpoint()
    send_sigterm()
    expect since.exit_codes() == [0]
    expect receive("a").last() == `{"type":"goodbye","reason":"shutdown"}`
  })
}

test "a shutdown lets a subscriber that's behind catch up, and resets one that doesn't" {
  with_server(() => {
    socket = connect_holder()
    flood_for(5000)
    is_in_time = each(true, false)
    var received = List<u8>()
    _ = tasks.all(
      () => {
        wait(if is_in_time { 1s } else { 5s })
        while Net.read(socket, edit received, 65_536) is :ok(_) {}
      },
      () => send_sigterm(),
    )

    if is_in_time {
      expect bodies_of(received).last() == `{"type":"goodbye","reason":"shutdown"}`
      expect received.contains(`"at_ms":5000`)
    } else {
      expect not received.contains("goodbye")
    }
  })
}
