// Runs the heart, and returns its signals, as in "800 A, 940 V".
fn Heart.signals(edit self, from_ms: Int, to_ms: Int) -> Text {
  var entries = List<Text>()
  for at in from_ms..=to_ms {
    signals = @step(at)
    if signals.atrium { entries.push("{at} A") }
    if signals.ventricle { entries.push("{at} V") }
  }

  entries.join(", ")
}

fn signals_after(site: Site, disturbance: Disturbance, to_ms: Int) -> Text {
  var heart = Heart()
  heart.disturb(0, site, disturbance)
  heart.signals(1, to_ms)
}

test "a healthy heart conducts every beat, and a blocked one conducts none" {
  var healthy = Heart(), blocked = Heart { rhythm: Rhythm { av_block: true } }
  expect healthy.signals(1, 2000) == "800 A, 940 V, 1600 A, 1740 V"
  expect blocked.signals(1, 2000) == "800 A, 1600 A"
}

test "a pause silences its chamber for just as long as it lasts" {
  expect signals_after(:both, :pause(2000), 2200) == "2001 A, 2141 V"
  expect signals_after(:ventricle, :pause(1000), 2000) == "800 A, 1600 A, 1740 V"
}

test "a racing atrium gets every other beat through" {
  expect signals_after(:atrium, :race(250, 1000), 1800)
    == "250 A, 390 V, 500 A, 750 A, 890 V, 1000 A, 1800 A"
}

test "a racing ventricle ignores the atrium" {
  expect signals_after(:ventricle, :race(350, 1100), 1100) == "350 V, 700 V, 800 A, 1050 V"
}

test "noise is on the lead, and doesn't affect the heart" {
  expect signals_after(:atrium, :noise(300, 600), 1000) == "300 A, 600 A, 800 A, 940 V"
}

test "an extra beat comes at once, and restarts the atrium's rhythm" {
  var heart = Heart()
  heart.disturb(499, :atrium, :extra_beat)
  expect heart.signals(500, 1300) == "500 A, 640 V, 1300 A"
}

test "calming a chamber ends its disturbances, and leaves the other's" {
  var heart = Heart()
  heart.disturb(0, :both, :pause(Int.max_value()))
  heart.disturb(0, :atrium, :noise(5, Int.max_value()))
  heart.disturb(0, :atrium, :calm)
  expect heart.signals(1, 1000) == "800 A"
}

test "an atrial pace is conducted, unless a ventricular pace gets there first" {
  var heart = Heart()
  heart.contract(500, Pulses { atrium: true })
  expect heart.signals(501, 1400) == "640 V, 1300 A"
  heart.contract(1400, Pulses { ventricle: true })
  expect heart.signals(1401, 2100) == "2100 A"
}

test "an atrial beat is conducted from 200 ms after a ventricular one, and no sooner" {
  (beat_ms, expected) = each((199, "199 A"), (200, "200 A, 340 V"))
  var heart = Heart()
  heart.disturb(beat_ms - 1, :atrium, :extra_beat)
  expect heart.signals(beat_ms, 400) == expected
}

test "an atrial beat isn't conducted while another is on its way" {
  expect signals_after(:atrium, :race(100, 400), 700) == "100 A, 200 A, 300 A, 340 V, 400 A"
}

test "an extra beat comes even in a pause" {
  var heart = Heart()
  heart.disturb(0, :both, :pause(2000))
  heart.disturb(0, :ventricle, :extra_beat)
  expect heart.signals(1, 2000) == "1 V"
}

test "calming cancels an extra beat, and doesn't shift the rhythm" {
  var heart = Heart()
  expect heart.signals(1, 1000) == "800 A, 940 V"
  heart.disturb(1000, :both, :extra_beat)
  heart.disturb(1000, :both, :calm)
  expect heart.signals(1001, 1800) == "1600 A, 1740 V"
}

test "a pause replaces a race, and noise replaces only noise" {
  var heart = Heart()
  heart.disturb(0, :ventricle, :race(100, 1000))
  heart.disturb(0, :ventricle, :noise(10, 1000))
  heart.disturb(0, :ventricle, :pause(1000))
  heart.disturb(0, :ventricle, :noise(300, 400))
  expect heart.signals(1, 1000) == "300 V, 800 A"
}

test "a pace doesn't shift a race" {
  var heart = Heart()
  heart.disturb(0, :ventricle, :race(300, 1000))
  heart.contract(100, Pulses { ventricle: true })
  expect heart.signals(101, 700) == "300 V, 600 V"
}
