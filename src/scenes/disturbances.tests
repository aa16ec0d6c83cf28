// The requests that change or disturb the heart, and the counters that show what came of them.
import server/scenarios
import ../heart { Rhythm }
import ./helpers {
  advance_by, ask, counters, events_over, is_refused, status, tell, with_server, with_subscriber,
}

with scenarios

test "a healthy heart isn't paced, and the counters can be cleared" {
  with_server(() => {
    expect ask("a", advance_by(60_000)) == `{"type":"ok","at_ms":60000}`
    expect counters() == "AS=75 VS=74"
    tell("a", `{"type":"clear_counters"}`)
    expect ask("a", `{"type":"counters"}`)
      == `{"type":"counters","at_ms":60000,"counts":{"AP":0,`
        + `"AS":0,"AR":0,"AN":0,"AB":0,"AU":0,"VP":0,"VS":0,"VR":0,"VN":0,"VB":0,"VU":0,`
        + `"VX":0,"MS_ON":0,"MS_OFF":0,"SET":0}}`
  })
}

test "a pause is paced through" {
  with_server(() => {
    tell("a", `{"type":"pause","chamber":"both","duration_ms":5000}`)
    tell("a", advance_by(5000))
    expect counters() == "AP=5 VP=5"
  })
}

test "a blocked heart's ventricle is paced after each atrial beat" {
  with_server(() => {
    tell("a", `{"type":"set_heart","sinus_interval_ms":600,"av_block":true}`)
    tell("a", advance_by(6150))
    expect counters() == "AS=10 VP=10"
    expect status().heart.sinus_interval_ms == 600
  })
}

test "a field that set_heart leaves out goes back to its default" {
  with_subscriber(() => {
    tell("a", `{"type":"set_heart","sinus_interval_ms":600,"av_block":true}`)
    tell("a", `{"type":"set_heart","av_conduction_ms":100}`)
    expect status().heart
      == Rhythm { sinus_interval_ms: 800, av_conduction_ms: 100, av_block: false }
    expect events_over(2000) == "800 AS, 900 VS, 1600 AS, 1700 VS"
  })
}

test "noise doesn't stop a blocked heart from being paced" {
  with_server(() => {
    tell("a", `{"type":"set_heart","av_block":true}`)
    tell("a", `{"type":"noise","chamber":"ventricle","duration_ms":5000}`)
    tell("a", advance_by(5000))
    expect counters() == "AS=6 VP=6 VR=1 VN=217 VB=32"
  })
}

test "an extra beat lands on the next millisecond" {
  with_server(() => {
    tell("a", advance_by(98))
    for _ in 0..2 {
      tell("a", `{"type":"extra_beat","chamber":"ventricle"}`)
      tell("a", advance_by(1))
    }

    expect counters() == "VR=1 VB=1"
  })
}

test "the heart's numbers have the least values that README.md gives" {
  with_server(() => {
    (start, least) = each(
      (`{"type":"set_heart","sinus_interval_ms":`, 100),
      (`{"type":"race","chamber":"both","duration_ms":1,"interval_ms":`, 100),
      (`{"type":"noise","chamber":"both","duration_ms":1,"interval_ms":`, 5),
      (`{"type":"pause","chamber":"both","duration_ms":`, 1),
    )
    expect is_refused(ask("a", "{start}{least - 1}}"), "bad_request")
    tell("a", "{start}{least}}")
  })
}
