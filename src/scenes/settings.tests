// Programming the permanent settings, and which settings are refused.
import tasks
import server/scenarios
import ../timing { Parameters, nominal }
import ./helpers {
  advance_by, ask, counters, events_over, is_refused, ok, status, tell, with_server,
  with_subscriber,
}

with scenarios

const steady_atrium_fields =
  `"lower_rate_bpm":120,"upper_rate_bpm":140,"atrial_blanking_ms":60,` + `"noise_window_ms":100`

test "programmed settings wait for the next ventricular beat" {
  with_server(() => {
    tell("a", `{"type":"program","lower_rate_bpm":90,"av_delay_ms":120}`)
    programmed = Parameters { lower_rate_bpm: 90, av_delay_ms: 120 }
    tell("a", advance_by(939))
    before = status()
    expect before.active == nominal and before.pending and before.permanent == programmed

    tell("a", advance_by(1))
    after = status()
    expect after.active == programmed and not after.pending
    expect counters() == "AS=1 VS=1 SET=1"
  })
}

test "a change builds on the last one, even before that has taken effect" {
  with_subscriber(() => {
    tell("a", `{"type":"program","upper_rate_bpm":140}`)
    tell("a", `{"type":"program","lower_rate_bpm":130}`)
    expect events_over(1900) == "800 AS, 940 VS, 940 SET, 1251 AP, 1391 VS, 1702 AP, 1842 VS"
  })
}

test "a change that's undone before the next beat leaves nothing pending" {
  with_subscriber(() => {
    tell("a", `{"type":"program","lower_rate_bpm":90}`)
    tell("a", `{"type":"program","lower_rate_bpm":60}`)
    expect not status().pending
    expect events_over(1000) == "800 AS, 940 VS"
  })
}

test "a refused program changes nothing, not even its valid part" {
  with_server(() => {
    before = status()
    expect ask("a", `{"type":"program","av_delay_ms":100,"lower_rate_bpm":120}`)
      == `{"type":"error","code":"contradiction",`
        + `"message":"lower_rate_bpm must be below upper_rate_bpm"}`
    for field in [`"lower_rate_bpm":29`, `"lower_rate":70`, `"av_delay_ms":110`] {
      reply = ask("a", `{"type":"program","av_delay_ms":100,` + field + "}")
      expect is_refused(reply, "bad_request")
    }

    expect status() == before
  })
}

test "settings that break several rules are refused for just one, and always the same one" {
  with_server(() => {
    atrial_message = "atrial_blanking_ms plus noise_window_ms must fit in atrial_refractory_ms"
    (fields, message) = each(
      (
        `"lower_rate_bpm":130,"crosstalk_blanking_ms":200`,
        "lower_rate_bpm must be below upper_rate_bpm",
      ),
      (
        `"far_field_blanking_ms":200,"noise_window_ms":100`,
        "far_field_blanking_ms plus noise_window_ms must fit in atrial_refractory_ms",
      ),
      (
        `"atrial_blanking_ms":200,"ventricular_blanking_ms":200,"noise_window_ms":100`,
        atrial_message,
      ),
      (
        `"lower_rate_bpm":120,"upper_rate_bpm":140,"av_delay_ms":220,"atrial_refractory_ms":200,`
          + `"atrial_blanking_ms":150,"far_field_blanking_ms":200,"noise_window_ms":100`,
        atrial_message,
      ),
      (
        `"upper_rate_bpm":210,"mode_switch_rate_bpm":250,"av_delay_ms":100,`
          + `"atrial_refractory_ms":100,"ventricular_blanking_ms":200,"noise_window_ms":100`,
        atrial_message,
      ),
    )
    expect ask("a", "\{\"type\":\"program\",{fields}}")
      == "\{\"type\":\"error\",\"code\":\"contradiction\",\"message\":\"{message}\"}"
  })
}

test "of two programs that contradict each other and arrive at once, only one is accepted" {
  with_server(() => {
    requests = [`{"type":"program","lower_rate_bpm":100}`, `{"type":"program","upper_rate_bpm":90}`]
    replies = simulate(only: [], () => tasks.map_index(2, i => ask("console-{i}", requests[i])))
    expect replies.count(reply => reply == ok) == 1
    expect replies.count(reply => is_refused(reply, "contradiction")) == 1
  })
}

test "blanking and a noise window may just fill a refractory period, and a refusal names all three" {
  with_server(() => {
    (accepted, refused, blanking, refractory) = each(
      (
        `"ventricular_refractory_ms":150`,
        `"ventricular_refractory_ms":149`,
        "ventricular_blanking_ms",
        "ventricular_refractory_ms",
      ),
      (
        `"atrial_refractory_ms":100`,
        `"atrial_refractory_ms":100,"atrial_blanking_ms":51`,
        "atrial_blanking_ms",
        "atrial_refractory_ms",
      ),
      (
        `"far_field_blanking_ms":200`,
        `"far_field_blanking_ms":200,"atrial_refractory_ms":249`,
        "far_field_blanking_ms",
        "atrial_refractory_ms",
      ),
      (
        `"far_field_blanking_ms":200`,
        `"far_field_blanking_ms":200,"ventricular_refractory_ms":249`,
        "far_field_blanking_ms",
        "ventricular_refractory_ms",
      ),
    )
    start = "\{\"type\":\"program\",\"pacing_mode\":\"{each("ddd", "voo")}\","
    reply = ask("a", "{start}{refused}}")
    expect is_refused(reply, "contradiction")
    expect [blanking, "noise_window_ms", refractory].all(name => reply.contains(name))
    tell("a", "{start}{accepted}}")
  })
}

test "settings under which blanking would hold a noise window open for good are refused" {
  with_server(() => {
    (fields, blanking, accepted_ms, limit) = each(
      // Pacing at the lower rate would deafen the ventricle,
      (
        `"lower_rate_bpm":150,"upper_rate_bpm":160,"atrial_refractory_ms":200,`
          + `"crosstalk_blanking_ms":60`,
        "ventricular_blanking_ms",
        200,
        "the lower rate's interval",
      ),
      // or the atrium.
      (
        `"lower_rate_bpm":120,"upper_rate_bpm":140,"av_delay_ms":220,"atrial_refractory_ms":200,`
          + `"atrial_blanking_ms":100`,
        "far_field_blanking_ms",
        170,
        "atrial_refractory_ms",
      ),
      // Pacing at the upper rate would deafen the ventricle.
      (
        `"upper_rate_bpm":210,"mode_switch_rate_bpm":250,"av_delay_ms":100,`
          + `"atrial_refractory_ms":150`,
        "ventricular_blanking_ms",
        200,
        "ventricular_refractory_ms",
      ),
    )
    start = "\{\"type\":\"program\",{fields},\"{blanking}\":"
    reply = ask("a", "{start}200,\"noise_window_ms\":100}")
    expect is_refused(reply, "contradiction") and reply.contains(blanking) and reply.contains(limit)
    tell("a", "{start}{accepted_ms},\"noise_window_ms\":30}")
  })
}

test "settings that would take a steady or a lone beat for noise are refused" {
  with_server(() => {
    fields = each(
      steady_atrium_fields + `,"far_field_blanking_ms":200`,
      `"ventricular_blanking_ms":200,"noise_window_ms":100`,
      `"far_field_blanking_ms":200,"noise_window_ms":100,"atrial_refractory_ms":200`,
    )
    kind = each("program", "temporary")
    expect is_refused(ask("a", "\{\"type\":\"{kind}\",{fields}}"), "contradiction")
    after = status()
    expect after.active == nominal and after.permanent == nominal
    expect after.temporary is none and not after.pending
  })
}

test "a steady atrium is followed under the longest far-field blanking that's accepted" {
  with_subscriber(() => {
    tell("a", `{"type":"program","far_field_blanking_ms":150,` + steady_atrium_fields + "}")
    tell("a", `{"type":"set_heart","sinus_interval_ms":440,"av_block":true}`)
    expect events_over(2000)
      == "440 AS, 590 VP, 590 SET, 880 AS, 1030 VP, 1320 AS, 1470 VP, 1760 AS, 1910 VP"
  })
}

test "a lone atrial beat is believed after a minute of a racing ventricle" {
  with_subscriber(() => {
    tell("a", `{"type":"program","far_field_blanking_ms":150,"noise_window_ms":100}`)
    _ = events_over(2000)
    tell("a", `{"type":"race","chamber":"ventricle","interval_ms":290,"duration_ms":600000}`)
    _ = events_over(2000)
    tell("a", `{"type":"pause","chamber":"atrium","duration_ms":600000}`)
    expect events_over(60_000).ends_with("63770 VS")
    expect events_over(19) == ""
    tell("a", `{"type":"extra_beat","chamber":"atrium"}`)
    expect events_over(100) == "64020 AS, 64060 VS"
  })
}
