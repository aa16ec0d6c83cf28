import ./timing { Parameters, nominal }

// Runs a pacemaker with signals at the given times, and returns its events, as in "850 AP, 1000
// VP".
fn strip(
  until_ms: Int,
  atrial: [Int] = [],
  ventricular: [Int] = [],
  settings: Settings = nominal,
  next_settings: Settings? = none,
) -> Text {
  var pacemaker = Pacemaker(settings), entries = List<Text>()
  for at in 1..=until_ms {
    signals = Pulses { atrium: atrial.has(at), ventricle: ventricular.has(at) }
    tick = pacemaker.step(signals, next_settings else settings)
    for label in tick.labels() { entries.push("{at} {label.code}") }
  }

  entries.join(", ")
}

test "a silent heart is paced in both chambers at the lower rate" {
  expect strip(2000) == "850 AP, 1000 VP, 1850 AP, 2000 VP"
}

test "the ventricle follows a sensed atrium after the AV delay" {
  expect strip(1800, atrial: [600]) == "600 AS, 750 VP, 1600 AP, 1750 VP"
}

test "a beat of the heart's own prevents the pace, even at the last millisecond" {
  expect strip(1000, atrial: [850], ventricular: [1000]) == "850 AS, 1000 VS"
}

test "an early ventricular beat restarts the cycle" {
  expect strip(1900, ventricular: [850]) == "850 VS, 1700 AP, 1850 VP"
}

test "a fast atrium is followed no faster than the upper rate, until a beat is dropped" {
  expect strip(2000, atrial: [450, 900, 1350, 1800])
    == "450 AS, 600 VP, 900 AS, 1100 VP, 1350 AS, 1600 VP, 1800 AR"
}

test "an upper rate that isn't a whole number of milliseconds is rounded to the slower one" {
  expect strip(500, atrial: [260], settings: Parameters { upper_rate_bpm: 130 }) == "260 AS, 462 VP"
}

test "the upper rate holds back an atrial pace too" {
  expect strip(1000, atrial: [300], ventricular: [310], settings: Parameters {
    lower_rate_bpm: 100,
  }) == "300 AS, 310 VS, 800 AP, 910 VP"
}

test "blanking and refractory periods end at an exact millisecond" {
  expect strip(300, atrial: [59, 250]) == "59 AB, 250 AS"
  expect strip(300, atrial: [60, 249]) == "60 AR, 249 AR"
  expect strip(300, ventricular: [99, 250]) == "99 VB, 250 VS"
  expect strip(300, ventricular: [100, 249]) == "100 VR, 249 VR"
  expect strip(700, atrial: [500, 549, 640]) == "500 AS, 549 AB, 640 AR, 650 VP"
}

test "the ventricle doesn't take an atrial pace for its own beat" {
  expect strip(1000, ventricular: [879]) == "850 AP, 879 VB, 1000 VP"
  expect strip(1000, ventricular: [880]) == "850 AP, 880 VS"
}

test "new settings wait for the end of the cycle, and then all apply" {
  next_settings = Parameters { lower_rate_bpm: 100, av_delay_ms: 200, upper_rate_bpm: 130 }
  expect strip(1600, next_settings: next_settings) == "850 AP, 1000 VP, 1000 SET, 1400 AP, 1600 VP"
}
