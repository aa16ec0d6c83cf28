// Each pacing mode, the change from one to another, and the mode switch.
import server/scenarios { close, wait }
import ../timing { nominal }
import ./helpers {
  advance_by, ask, counters, events_over, is_refused, status, tell, with_server, with_subscriber,
}

with scenarios

fn program_mode(mode: Str) -> Text { "\{\"type\":\"program\",\"pacing_mode\":\"{mode}\"}" }

const block = `{"type":"set_heart","av_block":true}`

test "ddi paces a blocked heart at the lower rate" {
  with_subscriber(() => {
    tell("a", block)
    tell("a", program_mode("ddi"))
    expect events_over(3000) == "800 AS, 950 VP, 950 SET, 1600 AS, 1950 VP, 2400 AS, 2950 VP"
    expect status().mode == :ddi
  })
}

test "vvi takes effect at the next beat, and then ignores the atrium" {
  with_subscriber(() => {
    tell("a", block)
    tell("a", program_mode("vvi"))
    expect status().mode == :ddd and status().pending
    expect events_over(3000) == "800 AS, 950 VP, 950 SET, 1600 AU, 1950 VP, 2400 AU, 2950 VP"
    expect status().mode == :vvi
    expect counters() == "AS=1 AU=2 VP=3 SET=1"
  })
}

test "voo paces through a healthy heart's beats" {
  with_subscriber(() => {
    tell("a", program_mode("voo"))
    expect events_over(3000)
      == "800 AS, 940 VS, 940 SET, 1600 AU, 1740 VU, 1940 VP, 2400 AU, 2540 VU, 2940 VP"
  })
}

test "the upper rate holds back doo's first atrial pace, counting from the fresh start" {
  with_subscriber(() => {
    tell("a", `{"type":"temporary","pacing_mode":"doo","lower_rate_bpm":100}`)
    expect events_over(2200)
      == "800 AS, 940 VS, 940 SET, 1440 AP, 1540 VP, 1990 AP, 2130 VU, 2140 VP"
  })
}

test "aai times the atrium from its own beats" {
  with_subscriber(() => {
    extra_beat = `{"type":"extra_beat","chamber":"atrium"}`
    tell("a", `{"type":"set_heart","sinus_interval_ms":1500}`)
    tell("a", program_mode("aai"))
    expect events_over(2199) == "850 AP, 990 VS, 990 SET, 1990 AP, 2130 VU"
    tell("a", extra_beat)
    expect events_over(400) == "2200 AR"
    tell("a", extra_beat)
    expect events_over(1200) == "2600 AS, 2740 VU, 3600 AP, 3740 VU"
  })
}

test "temporary aoo reverts at an atrial beat, though the ventricle never beats" {
  with_subscriber(() => {
    tell("a", block)
    tell("b", `{"type":"temporary","pacing_mode":"aoo"}`)
    expect events_over(2000) == "800 AS, 950 VP, 950 SET, 1600 AU, 1950 AP"
    close("b")
    wait(10ms)
    expect events_over(2000) == "2750 AU, 2950 AP, 2950 SET, 3750 AS, 3900 VP"
    expect status().mode == :ddd
  })
}

test "any mode can be held over any other, and reverts to it within a cycle of a stopped heart" {
  with_server(() => {
    modes = ["ddd", "ddi", "doo", "vvi", "voo", "aai", "aoo"]
    (permanent, held) = (each(modes), each(modes))
    tell("a", `{"type":"pause","chamber":"both","duration_ms":60000}`)
    tell("a", program_mode(permanent))
    tell("a", advance_by(1000))

    tell("a", "\{\"type\":\"temporary\",\"pacing_mode\":\"{held}\"}")
    tell("a", `{"type":"temporary","pacing_mode":null}`)
    tell("a", advance_by(1000))
    expect status().mode.name == held and status().permanent.pacing_mode.name == permanent

    tell("a", `{"type":"revert"}`)
    tell("a", advance_by(999))
    expect status().mode.name == held
    tell("a", advance_by(1))
    expect status().mode.name == permanent and not status().pending
  })
}

test "an unknown mode is refused, and so is a contradiction in settings that a mode doesn't use" {
  with_server(() => {
    for value in [`"vdd"`, `"VVI"`, `""`, "3", "true", `["vvi"]`, `{"vvi":null}`, `{"vvi":[]}`] {
      expect is_refused(ask("a", `{"type":"program","pacing_mode":` + value + "}"), "bad_request")
    }

    reply = ask("a", `{"type":"program","pacing_mode":"vvi","av_delay_ms":300}`)
    expect is_refused(reply, "contradiction")
    expect status().active == nominal and not status().pending
    expect ask("a", `{"type":"status"}`).contains(`"mode":"ddd","active":{"pacing_mode":"ddd",`)
  })
}

test "a racing atrium switches the mode until it's calmed" {
  with_server(() => {
    tell("a", `{"type":"race","chamber":"atrium","interval_ms":250,"duration_ms":600000}`)
    tell("a", advance_by(5000))
    expect status().mode == :ddi
    tell("a", `{"type":"calm","chamber":"atrium"}`)
    tell("a", advance_by(10_000))
    expect status().mode == :ddd
  })
}

test "a slow atrium ends a mode switch, though its beats come just after atrial paces" {
  with_subscriber(() => {
    tell("a", `{"type":"race","chamber":"atrium","interval_ms":300,"duration_ms":600000}`)
    racing = events_over(10_000)
    tell("a", `{"type":"race","chamber":"atrium","interval_ms":1160,"duration_ms":600000}`)
    events = "{racing}, {events_over(60_000)}"
    expect events.split(',').filter(event => event.contains("MS_")).join(",").trim()
      == "2400 MS_ON, 14640 MS_OFF"
    expect status().mode == :ddd
  })
}

test "leaving ddd during a mode switch ends the switch" {
  with_subscriber(() => {
    tell("a", block)
    _ = events_over(1000)
    tell("a", `{"type":"race","chamber":"atrium","interval_ms":300,"duration_ms":60000}`)
    expect events_over(3000).contains("3700 MS_ON")
    expect status().mode == :ddi and status().active.pacing_mode == :ddd

    tell("a", program_mode("vvi"))
    expect events_over(1000) == "4250 VP, 4250 MS_OFF, 4250 SET, 4300 AU, 4600 AU, 4900 AU"
    expect status().mode == :vvi
  })
}
