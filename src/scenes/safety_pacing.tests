// The setting `safety_pacing`, and the safety window that it opens.
import server/scenarios
import ../timing { Parameters, nominal }
import ./helpers {
  advance_by, ask, counters, events_over, is_refused, status, tell, with_server, with_subscriber,
}

with scenarios

const safety_on = `{"type":"program","safety_pacing":true}`
const slow_and_blocked = `{"type":"set_heart","sinus_interval_ms":1500,"av_block":true}`

// Runs a fresh bench up to `end_ms`, with extra ventricular beats, and returns its events.
fn events_with_beats(beats_ms: [Int], end_ms: Int) -> Text {
  var stretches = List<Text>(), now_ms = 0
  for beat_ms in beats_ms {
    stretches.push(events_over(beat_ms - 1 - now_ms))
    tell("a", `{"type":"extra_beat","chamber":"ventricle"}`)
    now_ms = beat_ms - 1
  }

  stretches.push(events_over(end_ms - now_ms))
  stretches.join(", ")
}

test "safety_pacing starts as false, and is programmed, held and reverted like the others" {
  with_server(() => {
    expect ask("a", `{"type":"status"}`).count(`"safety_pacing":false`) == 2
    tell("a", safety_on)
    expect status().permanent.safety_pacing and not status().active.safety_pacing
    tell("a", `{"type":"program","safety_pacing":null}`)
    tell("a", advance_by(1000))
    expect status().active == Parameters { safety_pacing: true }

    tell("a", `{"type":"temporary","safety_pacing":false}`)
    tell("a", advance_by(1000))
    expect status().active == nominal and status().temporary == nominal
    expect status().permanent.safety_pacing

    tell("a", `{"type":"revert"}`)
    tell("a", advance_by(1000))
    expect status().active.safety_pacing and counters() == "AS=3 VS=3 SET=3"
  })
}

test "safety_pacing takes no other kind of value" {
  with_server(() => {
    kind = each("program", "temporary")
    before = status()
    for value in ["1", "0", `"on"`, `"true"`, `""`, "[true]", `{}`] {
      reply = ask("a", "\{\"type\":\"{kind}\",\"safety_pacing\":{value}}")
      expect is_refused(reply, "bad_request")
    }

    expect status() == before
  })
}

test "without safety pacing, a signal just after an atrial pace withholds the ventricular one" {
  with_subscriber(() => {
    tell("a", slow_and_blocked)
    expect events_with_beats([1890], 3000) == "850 AP, 1000 VP, 1850 AP, 1890 VS, 2740 AP, 2890 VP"
    expect not status().active.safety_pacing
    expect ask("a", `{"type":"counters"}`).contains(`"VX":0`)
  })
}

test "with safety pacing, that signal is VX, and the ventricle is paced 110 ms after the atrium" {
  with_subscriber(() => {
    tell("a", slow_and_blocked)
    tell("a", safety_on)
    expect events_with_beats([1890], 3000)
      == "850 AP, 1000 VP, 1000 SET, 1850 AP, 1890 VX, 1960 VP, 2810 AP, 2960 VP"
    expect counters() == "AP=3 VP=3 VX=1 SET=1"
  })
}

test "the safety window yields to blanking, and ends at an exact millisecond" {
  with_subscriber(() => {
    tell("a", slow_and_blocked)
    tell("a", safety_on)
    expect events_with_beats([1879, 2959, 3920], 4000)
      == "850 AP, 1000 VP, 1000 SET, 1850 AP, 1879 VB, 2000 VP, "
        + "2850 AP, 2959 VX, 2960 VP, 3810 AP, 3920 VS"
  })
}

test "a VX doesn't delay a pace that's due sooner" {
  with_subscriber(() => {
    tell("a", slow_and_blocked)
    tell("a", `{"type":"program","safety_pacing":true,"av_delay_ms":80}`)
    expect events_with_beats([1960], 3000)
      == "850 AP, 1000 VP, 1000 SET, 1920 AP, 1960 VX, 2000 VP, 2920 AP, 3000 VP"
  })
}

test "a sensed atrial beat opens no safety window" {
  with_subscriber(() => {
    tell("a", safety_on)
    expect events_with_beats([1640], 2500) == "800 AS, 940 VS, 940 SET, 1600 AS, 1640 VS, 2400 AS"
  })
}

test "a VX opens the noise window" {
  with_subscriber(() => {
    tell("a", slow_and_blocked)
    tell("a", safety_on)
    expect events_over(1850) == "850 AP, 1000 VP, 1000 SET, 1850 AP"
    tell("a", `{"type":"noise","chamber":"ventricle","interval_ms":20,"duration_ms":100}`)
    expect events_over(1150)
      == "1870 VB, 1890 VX, 1910 VN, 1930 VN, 1950 VN, 1960 VP, 2810 AP, 2960 VP"
  })
}

test "temporary safety pacing works in ddi, up to the beat at which it reverts" {
  with_subscriber(() => {
    tell("a", `{"type":"set_heart","sinus_interval_ms":1500,"av_conduction_ms":100}`)
    tell("a", `{"type":"temporary","pacing_mode":"ddi","safety_pacing":true}`)
    expect events_over(2000) == "850 AP, 950 VS, 950 SET, 1800 AP, 1900 VX, 1910 VP"
    tell("a", `{"type":"revert"}`)
    expect events_over(2000) == "2760 AP, 2860 VX, 2870 VP, 2870 SET, 3720 AP, 3820 VS"
  })
}

test "safety pacing doesn't show in doo" {
  with_subscriber(() => {
    tell("a", slow_and_blocked)
    tell("a", `{"type":"program","safety_pacing":true,"pacing_mode":"doo"}`)
    expect events_with_beats([1890], 2000) == "850 AP, 1000 VP, 1000 SET, 1850 AP, 1890 VU, 2000 VP"
  })
}
