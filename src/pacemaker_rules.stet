// The rules of README.md and NOTES.md for one millisecond, which `Pacemaker.step` is proved to
// follow. They share no helper with the code, so that one slip can't change both.
part of pacemaker

spec fn is_in_window(start_ms: Int?, at_ms: Int, noise_window_ms: Int) -> Bool {
  start_ms is some(start) and at_ms - start < noise_window_ms
}

// Blanking outranks noise, and noise outranks a refractory period.
spec fn is_judged_right(
  before: Pacemaker,
  channel: Channel,
  is_refractory: Bool,
  has_signal: Bool,
  verdict: Verdict?,
) -> Bool {
  at_ms = before.now_ms + 1
  is_heard = has_signal and at_ms >= channel.blanked_until_ms
  is_noise = is_in_window(channel.window_start_ms, at_ms, before.settings.noise_window_ms)
  match verdict {
    none => not has_signal
    some(:unsensed) => has_signal
    some(:blanked) => has_signal and not is_heard
    some(:noise) => is_heard and is_noise
    some(:refractory) => is_heard and not is_noise and is_refractory
    some(:believed) => is_heard and not is_noise and not is_refractory
  }
}

spec fn Pacemaker.has_atrial_beat_in_cycle(self) -> Bool {
  @atrium.last_beat_ms > @ventricle.last_beat_ms
}

spec fn follows_sensing_rules(before: Pacemaker, signals: Pulses, tick: Tick) -> Bool {
  cycle_ms = before.now_ms + 1 - before.ventricle.last_beat_ms
  is_atrium_refractory =
    before.has_atrial_beat_in_cycle() or cycle_ms < before.settings.atrial_refractory_ms
  is_ventricle_refractory = cycle_ms < before.settings.ventricular_refractory_ms

  is_judged_right(before, before.atrium, is_atrium_refractory, signals.atrium, tick.atrial_signal)
    and is_judged_right(
      before, before.ventricle, is_ventricle_refractory, signals.ventricle, tick.ventricular_signal,
    )
}

// A signal that's heard opens its chamber's noise window. One that's open when blanking begins
// starts again when the blanking ends. A ventricular beat's blanking goes by the new settings.
spec fn follows_noise_window_rules(before: Pacemaker, tick: Tick, after: Pacemaker) -> Bool {
  atrial_start = start_on_hearing(before.atrium, tick.atrial_signal, after.now_ms)
  ventricular_start = start_on_hearing(before.ventricle, tick.ventricular_signal, after.now_ms)
  (old_width, new_width) = (before.settings.noise_window_ms, after.settings.noise_window_ms)

  is_atrial_interrupted = (tick.has_atrial_beat()
      and is_in_window(atrial_start, after.now_ms, old_width))
    or (tick.has_ventricular_beat() and is_in_window(atrial_start, after.now_ms, new_width))
  is_ventricular_interrupted = (tick.paces.atrium
      and is_in_window(ventricular_start, after.now_ms, old_width))
    or (tick.has_ventricular_beat() and is_in_window(ventricular_start, after.now_ms, new_width))

  has_window(after.atrium, atrial_start, is_atrial_interrupted)
    and has_window(after.ventricle, ventricular_start, is_ventricular_interrupted)
}

spec fn start_on_hearing(channel: Channel, verdict: Verdict?, at_ms: Int) -> Int? {
  if verdict is none | some(:blanked) { channel.window_start_ms } else { at_ms }
}

spec fn has_window(channel: Channel, start_ms: Int?, is_interrupted: Bool) -> Bool {
  channel.window_start_ms == if is_interrupted { some(channel.blanked_until_ms) } else { start_ms }
}

// The atrium is paced once a cycle at most, one AV delay before the lower rate's wait is up. The
// ventricle is paced when that wait is up, or one AV delay after an atrial beat that it follows.
// The upper rate holds either pace back, and a believed ventricular beat prevents both.
spec fn follows_pacing_rules(before: Pacemaker, tick: Tick, after: Pacemaker) -> Bool {
  settings = before.settings
  cycle_ms = after.now_ms - before.ventricle.last_beat_ms
  is_inhibited = tick.ventricular_signal == :believed

  is_atrium_due = not before.has_atrial_beat_in_cycle()
    and tick.atrial_signal != :believed
    and is_slower_than(settings.lower_rate_bpm, cycle_ms + settings.av_delay_ms + 1)
    and not is_faster_than(settings.upper_rate_bpm, after.now_ms - before.atrium.last_beat_ms)

  // A switch to DDI drops a beat that was being followed, and a switch back doesn't pick it up.
  is_following =
    (before.phase is :tracking or tick.atrial_signal == :believed) and after.mode() is :ddd
  is_ventricle_due = is_slower_than(settings.lower_rate_bpm, cycle_ms + 1)
    or (is_following
      and after.now_ms - after.atrium.last_beat_ms >= settings.av_delay_ms
      and not is_faster_than(settings.upper_rate_bpm, cycle_ms))

  tick.paces.atrium == (is_atrium_due and not is_inhibited)
    and tick.paces.ventricle == (is_ventricle_due and not is_inhibited)
    and (after.phase is :tracking) == (is_following and not tick.has_ventricular_beat())
}

// An `AS` or `AR` that's faster than the mode switch rate adds 1 to a score from 0 to 8. A slower
// one, or an `AP`, takes 1 off, except that a slow `AR` is ignored in DDD. Each is timed from the
// last of those three. The mode switches to DDI at 8, and back at 0.
spec fn follows_mode_switch_rules(before: Pacemaker, tick: Tick, after: Pacemaker) -> Bool {
  (was, watch) = (before.atrial_rate, after.atrial_rate)
  is_fast = is_faster_than(before.settings.mode_switch_rate_bpm, after.now_ms - was.last_beat_ms)
  points: Int? = match tick.atrial_signal {
    _ if tick.paces.atrium => -1
    some(:believed | :refractory) if is_fast => 1
    some(:believed) => -1
    some(:refractory) => if before.mode() is :ddd { 0 } else { -1 }
    some(:noise | :blanked | :unsensed) | none => none
  }

  watch.score == min(max(was.score + (points else 0), 0), 8)
    and watch.last_beat_ms == (if points is none { was.last_beat_ms } else { after.now_ms })
    and after.mode() == match watch.score {
      8 => :ddi
      0 => :ddd
      else => before.mode()
    }
}

// README.md's table of labels, in the order that one millisecond's events come in.
pub spec fn Tick.labels_due(self) -> [Label] {
  label_if(@atrial_signal == :believed, :atrial_sense)
    + label_if(@atrial_signal == :refractory, :atrial_refractory)
    + label_if(@atrial_signal == :noise, :atrial_noise)
    + label_if(@atrial_signal == :blanked, :atrial_blanked)
    + label_if(@atrial_signal == :unsensed, :atrial_unsensed)
    + label_if(@ventricular_signal == :believed, :ventricular_sense)
    + label_if(@ventricular_signal == :refractory, :ventricular_refractory)
    + label_if(@ventricular_signal == :noise, :ventricular_noise)
    + label_if(@ventricular_signal == :blanked, :ventricular_blanked)
    + label_if(@ventricular_signal == :unsensed, :ventricular_unsensed)
    + label_if(@paces.atrium, :atrial_pace)
    + label_if(@paces.ventricle, :ventricular_pace)
    + label_if(@starts_mode_switch, :mode_switch_on)
    + label_if(@ends_mode_switch, :mode_switch_off)
    + label_if(@has_new_settings, :settings_changed)
}

spec fn label_if(applies: Bool, label: Label) -> [Label] {
  if applies { [label] } else { [] }
}
