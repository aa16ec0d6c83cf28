import ./timing { Parameters, nominal }

// Runs a pacemaker with signals at the given times, and returns its events, as in "850 AP, 1000
// VP".
fn strip(
  until_ms: Int,
  atrial: [Int] = [],
  ventricular: [Int] = [],
  settings: Settings = nominal,
  next_settings: Settings? = none,
) -> Text {
  var pacemaker = Pacemaker(settings), entries = List<Text>()
  for at in 1..=until_ms {
    signals = Pulses { atrium: atrial.has(at), ventricle: ventricular.has(at) }
    tick = pacemaker.step(signals, next_settings else settings)
    for label in tick.labels() { entries.push("{at} {label.code}") }
  }

  entries.join(", ")
}

test "a silent heart is paced in both chambers at the lower rate" {
  expect strip(2000) == "850 AP, 1000 VP, 1850 AP, 2000 VP"
}

test "the ventricle follows a sensed atrium after the AV delay" {
  expect strip(1800, atrial: [600]) == "600 AS, 750 VP, 1600 AP, 1750 VP"
}

test "a beat of the heart's own prevents the pace, even at the last millisecond" {
  expect strip(1000, atrial: [850], ventricular: [1000]) == "850 AS, 1000 VS"
}

test "an early ventricular beat restarts the cycle" {
  expect strip(1900, ventricular: [850]) == "850 VS, 1700 AP, 1850 VP"
}

test "a fast atrium is followed no faster than the upper rate, until a beat is dropped" {
  expect strip(2000, atrial: [450, 900, 1350, 1800])
    == "450 AS, 600 VP, 900 AS, 1100 VP, 1350 AS, 1600 VP, 1800 AR"
}

test "an upper rate that isn't a whole number of milliseconds is rounded to the slower one" {
  expect strip(500, atrial: [260], settings: Parameters { upper_rate_bpm: 130 }) == "260 AS, 462 VP"
}

test "the upper rate holds back an atrial pace too" {
  expect strip(1000, atrial: [300], ventricular: [310], settings: Parameters {
    lower_rate_bpm: 100,
  }) == "300 AS, 310 VS, 800 AP, 910 VP"
}

test "blanking and refractory periods end at an exact millisecond" {
  expect strip(300, atrial: [29, 250]) == "29 AB, 250 AS"
  expect strip(300, atrial: [30, 249]) == "30 AR, 249 AR"
  expect strip(300, ventricular: [99, 250]) == "99 VB, 250 VS"
  expect strip(300, ventricular: [100, 249]) == "100 VR, 249 VR"
  expect strip(700, atrial: [500, 549, 640]) == "500 AS, 549 AB, 640 AR, 650 VP"
}

test "the ventricle doesn't take an atrial pace for its own beat" {
  expect strip(1000, ventricular: [879]) == "850 AP, 879 VB, 1000 VP"
  expect strip(1000, ventricular: [880]) == "850 AP, 880 VS"
}

test "new settings wait for the end of the cycle, and then all apply" {
  next_settings = Parameters { lower_rate_bpm: 100, av_delay_ms: 200, upper_rate_bpm: 130 }
  expect strip(1600, next_settings: next_settings) == "850 AP, 1000 VP, 1000 SET, 1400 AP, 1600 VP"
}

test "a signal is noise until a whole window has passed since the last one" {
  expect strip(400, ventricular: [220, 269, 318, 368]) == "220 VR, 269 VN, 318 VN, 368 VS"
  expect strip(400, atrial: [220, 269, 318, 368]) == "220 AR, 269 AN, 318 AN, 368 AS"
}

test "a blanked signal doesn't open the noise window" {
  expect strip(200, ventricular: [99, 100]) == "99 VB, 100 VR"
}

test "a noise window that blanking interrupts starts again afterward" {
  expect strip(500, ventricular: [300, 449]) == "300 VS, 449 VN"
  expect strip(500, ventricular: [300, 450]) == "300 VS, 450 VR"
}

test "an atrial pace just after a VR carries its noise window past the refractory period" {
  settings = Parameters {
    lower_rate_bpm: 100,
    av_delay_ms: 250,
    ventricular_refractory_ms: 400,
    crosstalk_blanking_ms: 100,
  }

  expect strip(1800, ventricular: [1540, 1690], settings: settings)
    .ends_with("1200 VP, 1540 VR, 1550 AP, 1690 VN, 1800 VP")
}

test "steady noise passes for one beat at most, and then pacing goes on through it" (
  settings: Settings,
  start_ms: u8,
  gap: u8,
) {
  period_ms = 1 + Int(gap) % (settings.noise_window_ms - 1)
  is_atrial = settings.pacing_mode is :aai | :aoo
  var pacemaker = Pacemaker(settings), false_beats = 0, paces = 0
  for at in 1..=(start_ms + 11 * settings.lower_interval_ms()) {
    is_noisy = at >= start_ms and at % period_ms == 0
    signals = Pulses { atrium: is_noisy and is_atrial, ventricle: is_noisy and not is_atrial }
    tick = pacemaker.step(signals, settings)
    if tick.atrial_signal == :believed or tick.ventricular_signal == :believed { false_beats += 1 }
    if (if is_atrial { tick.paces.atrium } else { tick.paces.ventricle }) { paces += 1 }
  }

  expect false_beats <= 1 and paces >= 10
}

// Gives both leads a signal, and then leaves the ventricle's quiet. Some cycles later, it tries a
// beat just as each pace is due. Returns the verdicts on those beats.
fn verdicts_on_lone_beats(settings: Settings, is_atrium_followed: Bool) -> List<Verdict?> {
  var pacemaker = Pacemaker(settings), verdicts = List<Verdict?>()
  for at in 1..5 * settings.lower_interval_ms() {
    // An atrium that's followed as early as it can be keeps the ventricle at the upper rate.
    is_atrium_due =
      is_atrium_followed and at == pacemaker.ventricle.last_beat_ms + settings.atrial_refractory_ms
    signals = Pulses { atrium: at == 200 or is_atrium_due, ventricle: at == 210 }
    (next, tick) = pacemaker.stepped(signals, settings)

    if at > 3 * settings.lower_interval_ms() and tick.paces != Pulses {} {
      (_, with_beat) = pacemaker.stepped(tick.paces, settings)
      if tick.paces.ventricle { verdicts.push(with_beat.ventricular_signal) }
      if tick.paces.atrium and not is_atrium_followed { verdicts.push(with_beat.atrial_signal) }
    }

    pacemaker = next
  }

  verdicts
}

// Generated settings seldom have cycles so short that blanking fills most of them.
test "at any settings that are accepted, a lone beat on a quiet lead prevents its pace" {
  (lower_rate_bpm, upper_rate_bpm) = each((60, 210), (120, 140), (150, 190), (175, 200))
  (far_field_blanking_ms, ventricular_blanking_ms) = (each(10, 200), each(10, 200))
  av_delay_ms = each(30, 85, 110, 150, 220)
  (atrial_blanking_ms, noise_window_ms) = (each(10, 180), each(10, 50, 100))
  settings = Settings.of(Parameters {
    lower_rate_bpm,
    upper_rate_bpm,
    mode_switch_rate_bpm: 211,
    av_delay_ms,
    atrial_blanking_ms,
    far_field_blanking_ms,
    ventricular_blanking_ms,
    crosstalk_blanking_ms: each(10, min(av_delay_ms - 20, 200)),
    atrial_refractory_ms: max(
      max(atrial_blanking_ms, far_field_blanking_ms) + noise_window_ms,
      100,
    ),
    ventricular_refractory_ms: max(
      max(ventricular_blanking_ms, far_field_blanking_ms) + noise_window_ms,
      200,
    ),
    noise_window_ms,
  }) else return

  verdicts = verdicts_on_lone_beats(settings, is_atrium_followed: each(false, true))
  expect not verdicts.is_empty() and verdicts.all(verdict => verdict == :believed)
}

fn beats(first_ms: Int, interval_ms: Int, count: Size) -> List<Int> {
  List.filled_by(count, i => first_ms + i * interval_ms)
}

// Keeps only the events whose code has one of the given parts.
fn only(events: Str, parts: [Str]) -> Text {
  events.split(',').filter(entry => parts.any(part => entry.contains(part))).join(",").trim()
}

test "after eight fast beats the ventricle stops following, and drops to the lower rate" {
  expect only(strip(4500, atrial: beats(400, 250, 20)), ["VP", "MS"])
    == "550 VP, 1050 VP, 1550 VP, 2050 VP, 2400 MS_ON, 3050 VP, 4050 VP"
}

test "seven fast beats don't switch the mode" {
  expect only(strip(5000, atrial: beats(400, 250, 8)), ["MS"]) == ""
}

test "a beat is fast only if it's above the mode switch rate" {
  settings = Parameters { mode_switch_rate_bpm: 240 }
  expect only(strip(9000, atrial: beats(400, 250, 30), settings: settings), ["MS"]) == ""
  expect only(strip(3000, atrial: beats(400, 249, 9), settings: settings), ["MS"]) == "2392 MS_ON"
}

test "following resumes with the eighth slow beat" {
  events = strip(10_800, atrial: beats(400, 250, 9) + beats(3500, 1000, 8))
  expect only(events, ["MS"]) == "2400 MS_ON, 10500 MS_OFF"
  expect events.ends_with("9500 AS, 10050 VP, 10500 AS, 10500 MS_OFF, 10650 VP")
}

test "atrial paces count as slow beats" {
  expect only(strip(12_000, atrial: beats(400, 250, 9)), ["MS"]) == "2400 MS_ON, 10900 MS_OFF"
}

test "atrial noise isn't taken for racing" {
  expect only(strip(5000, atrial: beats(400, 20, 300)), ["MS", "AS"]) == "400 AS"
}

const ddi: Settings = Parameters { pacing_mode: :ddi }

test "ddi neither follows the atrium nor switches, however it races" {
  expect strip(2000, atrial: [600], settings: ddi) == "600 AS, 1000 VP, 1850 AP, 2000 VP"
  expect only(strip(4500, atrial: beats(400, 250, 20), settings: ddi), ["VP", "MS"])
    == "1000 VP, 2000 VP, 3000 VP, 4000 VP"
}

test "the upper rate counts from a new mode's start, but not from any other change" {
  faster = Parameters { lower_rate_bpm: 100 }
  expect strip(1600, next_settings: faster) == "850 AP, 1000 VP, 1000 SET, 1450 AP, 1600 VP"
  expect strip(1600, next_settings: Parameters { ..faster, pacing_mode: :ddi })
    == "850 AP, 1000 VP, 1000 SET, 1500 AP, 1600 VP"
}

test "a new mode starts with the blanking of 0 ms, and with any that's running" {
  expect strip(1100, atrial: [1029, 1030], ventricular: [1099, 1100], next_settings: ddi)
    == "850 AP, 1000 VP, 1000 SET, 1029 AB, 1030 AR, 1099 VB, 1100 VR"
  expect strip(600, atrial: [500, 549, 599], ventricular: [510], next_settings: ddi)
    == "500 AS, 510 VS, 510 SET, 549 AB, 599 AN"
}

// Races the atrium from 400 ms, so that the mode switches at 2400 ms. Asks for the other settings
// in one millisecond, which has a ventricular beat, and returns that millisecond's events.
fn events_of_change_in_race(change_ms: Int, next_settings: Settings) -> Text {
  var pacemaker = Pacemaker(nominal)
  race = beats(400, 250, 20)
  for at in 1..change_ms { _ = pacemaker.step(Pulses { atrium: race.has(at) }, nominal) }
  tick = pacemaker.step(Pulses { atrium: race.has(change_ms), ventricle: true }, next_settings)
  tick.labels().map(label => copy label.code).join(" ")
}

test "leaving ddd ends a mode switch, even for ddi, and no other change does" {
  expect events_of_change_in_race(2399, ddi) == "VS SET"
  expect events_of_change_in_race(2400, ddi) == "AS VS MS_ON MS_OFF SET"
  expect events_of_change_in_race(2401, ddi) == "VS MS_OFF SET"
  expect events_of_change_in_race(2401, Parameters { av_delay_ms: 100 }) == "VS SET"
}

fn in_mode(pacing_mode: Mode) -> Settings { Parameters { pacing_mode } }

test "vvi is held off by the ventricle alone" {
  expect strip(1600, atrial: [400], ventricular: [99, 200, 600], settings: in_mode(:vvi))
    == "99 VB, 200 VR, 400 AU, 600 VS, 1600 VP"
}

test "an unsensed signal is reported even in blanking, and before its millisecond's pace" {
  expect strip(1000, atrial: [1, 850], ventricular: [1, 1000], settings: in_mode(:doo))
    == "1 AU, 1 VU, 850 AU, 850 AP, 1000 VU, 1000 VP"
}

test "the old mode labels its last millisecond, and an unsensed signal opens no noise window" {
  expect strip(
    1030,
    atrial: [1000, 1030],
    ventricular: [1000],
    settings: in_mode(:voo),
    next_settings: nominal,
  ) == "1000 AU, 1000 VU, 1000 VP, 1000 SET, 1030 AR"
}

test "aai's blanking, noise window and refractory period run from each atrial beat" {
  aai = in_mode(:aai)
  expect strip(1300, atrial: [1049, 1050, 1099, 1250], settings: aai)
    == "1000 AP, 1049 AB, 1050 AR, 1099 AN, 1250 AS"
  expect strip(1300, atrial: [300, 349, 399, 549], ventricular: [440], settings: aai)
    == "300 AS, 349 AB, 399 AN, 440 VU, 549 AR, 1300 AP"
  expect strip(2000, atrial: [1000], settings: aai) == "1000 AS, 2000 AP"
}

test "an atrial mode takes up changes at its atrial beat, whose blanking goes by them" {
  settings = Parameters { pacing_mode: :aai, atrial_blanking_ms: each(10, 200) }
  next_settings = Parameters { pacing_mode: :aai, atrial_blanking_ms: 80, lower_rate_bpm: 100 }
  expect strip(900, atrial: [300, 379, 380], settings: settings, next_settings: next_settings)
    == "300 AS, 300 SET, 379 AB, 380 AN, 900 AP"
  expect strip(1600, atrial: [1079, 1080], settings: settings, next_settings: next_settings)
    == "1000 AP, 1000 SET, 1079 AB, 1080 AR, 1600 AP"
}

test "a new atrial mode starts with the blanking of both chambers' beats" {
  (atrial_blanking_ms, far_field_blanking_ms) = each((80, 30), (30, 80))
  next_settings = Parameters { pacing_mode: :aai, atrial_blanking_ms, far_field_blanking_ms }
  expect strip(2000, atrial: [1079, 1080], next_settings: next_settings)
    == "850 AP, 1000 VP, 1000 SET, 1079 AB, 1080 AR, 2000 AP"
}

test "the pace that ends aoo blanks both chambers for the next mode" {
  next_settings = Parameters { crosstalk_blanking_ms: 120 }
  expect strip(
    1200,
    atrial: [1049, 1050],
    ventricular: [1119, 1120],
    settings: in_mode(:aoo),
    next_settings: next_settings,
  ) == "1000 AP, 1000 SET, 1049 AB, 1050 AR, 1119 VB, 1120 VR"
}

const safe: Settings = Parameters { safety_pacing: true }

test "the upper rate holds back a safety pace, and a beat of the heart's own may come meanwhile" {
  settings = Parameters { ..safe, lower_rate_bpm: 100, av_delay_ms: 250 }
  expect strip(1800, settings: settings).ends_with("1200 VP, 1550 AP, 1800 VP")
  expect strip(1800, ventricular: [1590], settings: settings)
    .ends_with("1200 VP, 1550 AP, 1590 VX, 1700 VP")
  expect strip(1800, ventricular: [1590, 1680], settings: settings)
    .ends_with("1200 VP, 1550 AP, 1590 VX, 1680 VS")
}

test "a signal in the millisecond of the atrial pace, or of the window's end, is believed" {
  expect strip(1000, ventricular: [850], settings: safe) == "850 VS"
  expect strip(1000, ventricular: [890, 960], settings: safe) == "850 AP, 890 VX, 960 VS"
}

test "a second VX doesn't move the pace" {
  expect strip(1000, ventricular: [880, 930], settings: safe) == "850 AP, 880 VX, 930 VX, 960 VP"
}

test "a VX comes between its millisecond's atrial signal and pace, and its window ends there" {
  settings = Parameters {
    ..safe,
    av_delay_ms: 30,
    crosstalk_blanking_ms: 10,
    ventricular_blanking_ms: 10,
    noise_window_ms: 10,
  }

  expect strip(1100, atrial: [1000], ventricular: [1000, 1050], settings: settings)
    == "970 AP, 1000 AB, 1000 VX, 1000 VP, 1050 VR"
}

test "noise and the refractory period outrank the safety window, and bring no pace forward" {
  refractory = Parameters {
    ..safe,
    lower_rate_bpm: 100,
    av_delay_ms: 250,
    ventricular_refractory_ms: 400,
  }

  expect strip(1800, ventricular: [1590], settings: refractory)
    .ends_with("1550 AP, 1590 VR, 1800 VP")
  expect strip(1800, ventricular: [1590, 1620], settings: refractory)
    .ends_with("1550 AP, 1590 VR, 1620 VN, 1800 VP")
}

test "the pace that ends an atrial mode leaves no safety window for the next mode" {
  settings = Parameters { ..safe, pacing_mode: each(Mode.aai, Mode.aoo) }
  next_settings = Parameters { ..safe, ventricular_blanking_ms: 50, ventricular_refractory_ms: 100 }
  expect strip(1200, ventricular: [1105], settings: settings, next_settings: next_settings)
    == "1000 AP, 1000 SET, 1105 VS"
}

test "safety pacing goes on during a mode switch" {
  expect strip(4100, atrial: beats(400, 250, 9), ventricular: [3940], settings: safe)
    .ends_with("2400 MS_ON, 3050 VP, 3900 AP, 3940 VX, 4010 VP")
}

// Returns how often each chamber is paced in a minute of a silent heart, if every atrial pace has
// an echo on the ventricular lead.
fn paces_with_echo(settings: Settings, delay_ms: Int) -> (Int, Int) {
  var pacemaker = Pacemaker(settings), echo_ms = 0, atrial = 0, ventricular = 0
  for at in 1..=60_000 {
    tick = pacemaker.step(Pulses { ventricle: at == echo_ms }, settings)
    if tick.paces.atrium { echo_ms = at + delay_ms }
    atrial += Int(tick.paces.atrium)
    ventricular += Int(tick.paces.ventricle)
  }

  (atrial, ventricular)
}

test "an echo of every atrial pace stops the ventricular pacing only without safety pacing" {
  expect paces_with_echo(nominal, 40) == (67, 0)
  expect paces_with_echo(safe, 40) == (62, 62)
}
