fn judge(changes: Changes) -> Contradiction? {
  _ = changes.applied_to(nominal) catch contradiction { return contradiction }
  none
}

test "intervals are rounded toward the safe side" {
  parameters = Parameters { lower_rate_bpm: 70, upper_rate_bpm: 130 }
  expect parameters.lower_interval_ms() == 857
  expect parameters.upper_interval_ms() == 462
}

test "the rates are crossed just when the lower isn't below the upper" {
  for lower_rate_bpm in 30..=175 {
    for upper_rate_bpm in 50..=210 {
      found = judge(Changes { lower_rate_bpm, upper_rate_bpm })
      expect (found == :rates_crossed) == (lower_rate_bpm >= upper_rate_bpm)
    }
  }
}

test "each contradiction begins at an exact value" {
  expect judge(Changes { mode_switch_rate_bpm: 121 }) is none
  expect judge(Changes { mode_switch_rate_bpm: 120 }) == :mode_switch_too_low

  expect judge(Changes { mode_switch_rate_bpm: 300, atrial_blanking_ms: 149 }) is none
  expect judge(Changes { mode_switch_rate_bpm: 300, atrial_blanking_ms: 150 }) == :racing_unheard

  expect judge(Changes { av_delay_ms: 250 }) is none
  expect judge(Changes { av_delay_ms: 251 }) == :upper_rate_unreachable

  expect judge(Changes { ventricular_refractory_ms: 499 }) is none
  expect judge(Changes { ventricular_refractory_ms: 500 }) == :ventricle_always_refractory

  expect judge(Changes { crosstalk_blanking_ms: 149 }) is none
  expect judge(Changes { crosstalk_blanking_ms: 150 }) == :av_delay_all_blanked
}

test "the noise window after blanking may close just as a refractory period ends, and no later" {
  (changes, contradiction) = each(
    (Changes { atrial_blanking_ms: 200 }, Contradiction.atrial_blanking_overruns_atrial_refractory),
    (
      Changes { ventricular_blanking_ms: 200 },
      Contradiction.ventricular_blanking_overruns_ventricular_refractory,
    ),
    (
      Changes { far_field_blanking_ms: 200, ventricular_refractory_ms: 300 },
      Contradiction.far_field_blanking_overruns_atrial_refractory,
    ),
    (
      Changes { far_field_blanking_ms: 200, atrial_refractory_ms: 300 },
      Contradiction.far_field_blanking_overruns_ventricular_refractory,
    ),
  )
  expect judge(Changes { ..changes, noise_window_ms: 50 }) is none
  expect judge(Changes { ..changes, noise_window_ms: 51 }) == contradiction
}

test "the ventricle's noise window may close just as an atrial pace is due, and no later" {
  blanked = Changes {
    lower_rate_bpm: 150,
    upper_rate_bpm: 160,
    atrial_refractory_ms: 200,
    ventricular_blanking_ms: 200,
    ventricular_refractory_ms: 300,
  }

  expect judge(Changes { ..blanked, noise_window_ms: 50 }) is none
  expect judge(Changes { ..blanked, noise_window_ms: 51 }) == :noise_window_reaches_atrial_pace
}

test "changes are judged together" {
  expect judge(Changes { lower_rate_bpm: 125 }) == :rates_crossed
  expect judge(Changes { lower_rate_bpm: 125, upper_rate_bpm: 140 }) is none
}

test "every parameter can be changed, and keeps its value otherwise" (a: Settings, b: Settings) {
  expect json.decode_strict<Changes>(json.encode(b)).applied_to(a) == b
  expect Changes {}.applied_to(a) == a
}

test "safety pacing adds no contradiction, and lifts none" (given: Parameters) {
  expect contradiction_in(Parameters { ..given, safety_pacing: true })
    == contradiction_in(Parameters { ..given, safety_pacing: false })
}

test "each parameter has the range that README.md gives" {
  (name, lowest, highest) = each(
    ("lower_rate_bpm", 30, 175),
    ("upper_rate_bpm", 50, 210),
    ("mode_switch_rate_bpm", 100, 300),
    ("av_delay_ms", 30, 350),
    ("atrial_blanking_ms", 10, 200),
    ("far_field_blanking_ms", 10, 200),
    ("ventricular_blanking_ms", 10, 200),
    ("crosstalk_blanking_ms", 10, 200),
    ("atrial_refractory_ms", 100, 500),
    ("ventricular_refractory_ms", 100, 500),
    ("noise_window_ms", 10, 100),
  )
  for value in [lowest - 1, lowest, highest, highest + 1] {
    changes = json.try_decode<Changes>("\{\"{name}\":{value}}")
    expect (changes is not none) == (lowest <= value <= highest)
  }
}

test "a setting that's null is left as it was" {
  changes = json.decode_strict<Changes>(`{"lower_rate_bpm":null,"av_delay_ms":120}`)
  expect changes.applied_to(Parameters { lower_rate_bpm: 70 })
    == Parameters { lower_rate_bpm: 70, av_delay_ms: 120 }
}
