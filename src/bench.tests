test "at nominal settings, a race at any rate switches the mode once, and then back" {
  set_time_limit(120s)
  av_block = each(false, true)
  start_ms = each(0, 333, 900)
  for interval_ms in 100..=342 {
    var bench = Bench(started: none)
    bench.set_rhythm(Rhythm { av_block })
    bench.run_until(start_ms)
    bench.disturb(:atrium, :race(interval_ms, 15_000))

    // Near half the upper rate's interval, the beats take a while to drift out of blanking.
    bench.run_until(start_ms + if av_block and 245 <= interval_ms <= 255 { 15_000 } else { 6000 })
    expect "{interval_ms} {bench.pacemaker.mode()}" == "{interval_ms} ddi"
    bench.run_until(start_ms + 15_000)
    expect bench.count(:mode_switch_on) == 1 and bench.count(:mode_switch_off) == 0
    bench.run_until(start_ms + 23_000)
    expect bench.pacemaker.mode() == :ddd
  }
}

test "at nominal settings, no atrium at or below the mode switch rate switches the mode" {
  set_time_limit(120s)
  av_block = each(false, true)
  for sinus_interval_ms in 343..=1200 by 3 {
    var bench = Bench(started: none)
    bench.set_rhythm(Rhythm { sinus_interval_ms, av_block })
    bench.run_until(20_000)
    expect bench.count(:mode_switch_on) == 0
  }
}

test "at nominal settings, any slow atrium ends a switch for good, even if paces don't shift it" {
  set_time_limit(120s)
  av_block = each(false, true)
  for interval_ms in 343..=2000 by 7 {
    var bench = Bench(started: none)
    bench.set_rhythm(Rhythm { av_block })
    bench.disturb(:atrium, :race(300, 5000))
    bench.run_until(5000)
    bench.disturb(:atrium, :race(interval_ms, 30_000))
    bench.run_until(35_000)
    expect (interval_ms, bench.count(:mode_switch_on), bench.count(:mode_switch_off))
      == (interval_ms, 1, 1)
  }
}

test "an early beat after every normal one doesn't switch the mode" {
  var bench = Bench(started: none)
  bench.set_rhythm(Rhythm { sinus_interval_ms: 500 })
  for cycle in 0..30 {
    bench.run_until(800 * cycle + 799)
    bench.disturb(:atrium, :extra_beat)
  }

  expect bench.count(:atrial_refractory) == 29 and bench.count(:mode_switch_on) == 0
}

test "a race whose every other beat is blanked is followed at half its rate" {
  var bench = Bench(started: none)
  bench.set_rhythm(Rhythm { av_block: true })
  bench.run_until(10)
  bench.disturb(:atrium, :race(250, 30_000))
  bench.run_until(30_010)
  expect bench.count(:atrial_blanked) == 60 and bench.count(:ventricular_pace) == 60
  expect bench.count(:mode_switch_on) == 0
}
