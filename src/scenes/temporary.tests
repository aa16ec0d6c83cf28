// Who may hold temporary settings, and how they end. silence.tests has more on a console that stops
// sending.
import net
import tasks
import server/scenarios { close, wait, write_bytes }
import ../protocol { frame }
import ../timing { Parameters, nominal }
import ./helpers {
  advance_by, ask, counters, events_over, has_temporary_settings, is_refused, ok, ping, send_bytes,
  status, tell, temporary_90, with_real_clock, with_server, with_subscriber,
}
import ./socket_helpers { Ending, connect_holder, flood_for, hang_up, write }

with scenarios

test "only their owner can alter temporary settings, and nobody can program beneath them" {
  with_server(() => {
    tell("a", temporary_90)
    expect is_refused(ask("a", `{"type":"program"}`), "temporary_in_use")
    for request in [`{"type":"program"}`, `{"type":"temporary"}`, `{"type":"revert"}`] {
      expect is_refused(ask("b", request), "temporary_in_use")
    }

    close("b")
    wait(10ms)
    tell("a", `{"type":"temporary","av_delay_ms":200}`)
    expect is_refused(ask("a", `{"type":"temporary","upper_rate_bpm":80}`), "contradiction")
    expect status().temporary == Parameters { lower_rate_bpm: 90, av_delay_ms: 200 }
    expect status().permanent == nominal
  })
}

test "anyone may revert while none are held, and ones that change nothing are held all the same" {
  with_subscriber(() => {
    tell("b", `{"type":"revert"}`)
    tell("a", `{"type":"temporary"}`)
    held = status()
    expect held.temporary == held.permanent and not held.pending
    expect is_refused(ask("b", `{"type":"program"}`), "temporary_in_use")
    expect events_over(1000) == "800 AS, 940 VS"
  })
}

test "of several consoles that ask for temporary settings at once, one gets them" {
  with_server(() => {
    replies = simulate(only: [], () => tasks.map_index(3, i => ask("console-{i}", temporary_90)))
    expect replies.count(reply => reply == ok) == 1
    expect replies.count(reply => is_refused(reply, "temporary_in_use")) == 2
  })
}

test "temporary settings revert at the next beat, however their console leaves" {
  with_server(() => {
    tell("a", `{"type":"program","av_delay_ms":200}`)
    tell("a", temporary_90)
    tell("a", advance_by(1000))
    expect status().active == Parameters { av_delay_ms: 200, lower_rate_bpm: 90 }

    ending = each(Ending.all)
    _ = send_bytes("a", ending.last_bytes())
    match ending {
      :reverts | :babbles | :sends_too_much => {}  // These need no hang-up.
      :hangs_up | :hangs_up_mid_frame => close("a")
      :falls_silent | :stalls_mid_frame => for _ in 0..2 {
        wait(31s)
        tell("observer", ping)
      }
    }

    wait(10ms)
    left = status()
    expect left.temporary is none and left.pending and left.active.lower_rate_bpm == 90
    tell("b", advance_by(667))
    expect status().active == Parameters { av_delay_ms: 200 }
  })
}

test "temporary settings that are dropped before a beat never take effect" {
  with_server(() => {
    tell("a", temporary_90)
    close("a")
    wait(10ms)
    tell("b", advance_by(1000))
    expect counters() == "AS=1 VS=1"
  })
}

test "a console that leaves takes nothing with it but its temporary settings" {
  with_server(() => {
    tell("a", `{"type":"program","av_delay_ms":200}`)
    tell("a", `{"type":"set_heart","sinus_interval_ms":600}`)
    tell("a", `{"type":"pause","chamber":"both","duration_ms":5000}`)
    tell("a", advance_by(2000))
    before = status()
    tell("a", temporary_90)
    close("a")
    wait(10ms)

    expect status() == before
    tell("b", advance_by(3000))
    expect counters() == "AP=5 VP=5 SET=1"
  })
}

test "a console that hangs up as it asks for temporary settings leaves none behind" {
  with_server(() => {
    patience = each(0ms, 200ms)
    _ = simulate(only: [], () => tasks.map_index(3, i => {
      _ = write_bytes("console-{i}", frame(temporary_90), patience)
      close("console-{i}")
    }))

    wait(1s)
    expect status().temporary is none and status().permanent == nominal
  })
}

test "temporary settings are free as soon as the server has closed, however the connection ended" {
  with_server(() => {
    socket = connect_holder()
    expect has_temporary_settings()
    if each(false, true) { flood_for(5000) }

    ending = each(Ending.all)
    write(socket, ending.last_bytes())
    if ending.closes_its_side { Net.shutdown(socket) }
    if ending is :falls_silent | :stalls_mid_frame { wait(59s) }

    // The next console has connected already, so that its request takes no time to arrive.
    next = net.connect("127.0.0.1", 8090)
    var received = List<u8>(), reply = List<u8>()
    while Net.read(socket, edit received, 65_536) is :ok(_) {}
    write(next, frame(temporary_90))
    hang_up(next, edit reply)
    expect reply.contains(`{"type":"ok"`)
  })
}

test "under a real clock, a dropped console's settings are gone within a beat" {
  with_real_clock(() => {
    tell("a", temporary_90)
    wait(1s)
    expect status().active.lower_rate_bpm == 90
    close("a")
    wait(670ms)
    expect status().active == nominal
  })
}
