// The rules of README.md and NOTES.md for one millisecond, which `Pacemaker.step` is proved to
// follow. They share no helper with the code, so that one slip can't change both.
part of pacemaker

spec fn Pacemaker.is_in_atrial_mode(self) -> Bool { @settings.pacing_mode is :aai | :aoo }

spec fn Pacemaker.senses_atrium(self) -> Bool { @settings.pacing_mode is :ddd | :ddi | :aai }

spec fn Pacemaker.senses_ventricle(self) -> Bool { @settings.pacing_mode is :ddd | :ddi | :vvi }

pub spec fn Pacemaker.cycle_began_ms(self) -> Int {
  if @is_in_atrial_mode() { @atrium.last_beat_ms } else { @ventricle.last_beat_ms }
}

spec fn ends_cycle(before: Pacemaker, tick: Tick) -> Bool {
  if before.is_in_atrial_mode() { tick.has_atrial_beat() } else { tick.has_ventricular_beat() }
}

spec fn is_new_mode(before: Pacemaker, after: Pacemaker) -> Bool {
  after.settings.pacing_mode != before.settings.pacing_mode
}

spec fn is_in_window(start_ms: Int?, at_ms: Int, noise_window_ms: Int) -> Bool {
  start_ms is some(start) and at_ms - start < noise_window_ms
}

// A chamber that isn't sensed outranks blanking, which outranks noise, which outranks a refractory
// period. The safety window's rules say whether a signal that passes them all is believed.
spec fn is_judged_right(
  before: Pacemaker,
  channel: Channel,
  is_sensed: Bool,
  is_refractory: Bool,
  has_signal: Bool,
  verdict: Verdict?,
) -> Bool {
  at_ms = before.now_ms + 1
  is_heard = has_signal and is_sensed and at_ms >= channel.blanked_until_ms
  is_noise = is_in_window(channel.window_start_ms, at_ms, before.settings.noise_window_ms)
  match verdict {
    none => not has_signal
    some(:unsensed) => has_signal and not is_sensed
    some(:blanked) => has_signal and is_sensed and not is_heard
    some(:noise) => is_heard and is_noise
    some(:refractory) => is_heard and not is_noise and is_refractory
    some(:believed | :in_safety_window) => is_heard and not is_noise and not is_refractory
  }
}

spec fn Pacemaker.has_atrial_beat_in_cycle(self) -> Bool {
  @atrium.last_beat_ms > @cycle_began_ms()
}

spec fn follows_sensing_rules(before: Pacemaker, signals: Pulses, tick: Tick) -> Bool {
  cycle_ms = before.now_ms + 1 - before.cycle_began_ms()
  is_atrium_refractory =
    before.has_atrial_beat_in_cycle() or cycle_ms < before.settings.atrial_refractory_ms
  is_ventricle_refractory = cycle_ms < before.settings.ventricular_refractory_ms

  is_judged_right(
    before,
    before.atrium,
    before.senses_atrium(),
    is_atrium_refractory,
    signals.atrium,
    tick.atrial_signal,
  )
    and is_judged_right(
      before,
      before.ventricle,
      before.senses_ventricle(),
      is_ventricle_refractory,
      signals.ventricle,
      tick.ventricular_signal,
    )
}

spec fn Pacemaker.has_opened_safety_window(self) -> Bool {
  @phase is :safety_window_opened | :safety_pace_owed
}

spec fn Pacemaker.owes_safety_pace(self) -> Bool { @phase is :safety_pace_owed }

// With safety pacing on, an atrial pace opens a window of 110 ms, in which a ventricular signal is
// `VX` and not believed. A safety pace is then owed. Neither that nor the window outlasts the
// cycle.
spec fn follows_safety_window_rules(before: Pacemaker, tick: Tick, after: Pacemaker) -> Bool {
  is_open = before.has_opened_safety_window() and after.now_ms - before.atrium.last_beat_ms < 110
  opens = tick.paces.atrium and before.settings.safety_pacing
  is_vx = tick.ventricular_signal == :in_safety_window
  goes_on = not ends_cycle(before, tick)

  tick.atrial_signal != :in_safety_window
    and (if is_open { tick.ventricular_signal != :believed } else { not is_vx })
    and after.has_opened_safety_window()
      == (goes_on and (opens or before.has_opened_safety_window()))
    and after.owes_safety_pace() == (goes_on and (is_vx or before.owes_safety_pace()))
}

// The blanking of the beat that ends a cycle goes by the new settings.
spec fn settings_of_atrial_beat(before: Pacemaker, after: Pacemaker) -> Settings {
  if before.is_in_atrial_mode() { after.settings } else { before.settings }
}

// How long the atrium is blanked for when a mode starts.
spec fn first_atrial_blanking_ms(settings: Settings) -> Int {
  own_ms = if settings.pacing_mode is :aai | :aoo { settings.atrial_blanking_ms } else { 0 }
  max(settings.far_field_blanking_ms, own_ms)
}

spec fn extended(channel: Channel, applies: Bool, until_ms: Int) -> Int {
  if applies { max(channel.blanked_until_ms, until_ms) } else { channel.blanked_until_ms }
}

spec fn follows_blanking_rules(before: Pacemaker, tick: Tick, after: Pacemaker) -> Bool {
  (at_ms, settings) = (after.now_ms, after.settings)
  atrial = settings_of_atrial_beat(before, after)
  is_fresh = is_new_mode(before, after)

  after.atrium.blanked_until_ms == max(
    extended(before.atrium, tick.has_atrial_beat(), at_ms + atrial.atrial_blanking_ms),
    if is_fresh {
      at_ms + first_atrial_blanking_ms(settings)
    } else {
      extended(before.atrium, tick.has_ventricular_beat(), at_ms + settings.far_field_blanking_ms)
    },
  )
    and after.ventricle.blanked_until_ms == max(
      extended(before.ventricle, tick.paces.atrium, at_ms + atrial.crosstalk_blanking_ms),
      extended(
        before.ventricle,
        tick.has_ventricular_beat() or is_fresh,
        at_ms + settings.ventricular_blanking_ms,
      ),
    )
}

// A signal that's heard opens its chamber's noise window. One that's open when blanking begins
// starts again when the blanking ends. A new mode's start counts as a ventricular beat.
spec fn follows_noise_window_rules(before: Pacemaker, tick: Tick, after: Pacemaker) -> Bool {
  atrial_start = start_on_hearing(before.atrium, tick.atrial_signal, after.now_ms)
  ventricular_start = start_on_hearing(before.ventricle, tick.ventricular_signal, after.now_ms)
  atrial_beat_width = settings_of_atrial_beat(before, after).noise_window_ms
  new_width = after.settings.noise_window_ms
  blanks_both = tick.has_ventricular_beat() or is_new_mode(before, after)

  is_atrial_interrupted = (tick.has_atrial_beat()
      and is_in_window(atrial_start, after.now_ms, atrial_beat_width))
    or (blanks_both and is_in_window(atrial_start, after.now_ms, new_width))
  is_ventricular_interrupted = (tick.paces.atrium
      and is_in_window(ventricular_start, after.now_ms, atrial_beat_width))
    or (blanks_both and is_in_window(ventricular_start, after.now_ms, new_width))

  has_window(after.atrium, atrial_start, is_atrial_interrupted)
    and has_window(after.ventricle, ventricular_start, is_ventricular_interrupted)
}

spec fn start_on_hearing(channel: Channel, verdict: Verdict?, at_ms: Int) -> Int? {
  if verdict is none | some(:blanked | :unsensed) { channel.window_start_ms } else { at_ms }
}

spec fn has_window(channel: Channel, start_ms: Int?, is_interrupted: Bool) -> Bool {
  channel.window_start_ms == if is_interrupted { some(channel.blanked_until_ms) } else { start_ms }
}

// A mode that paces one chamber does so when the lower rate's wait is up. In the others, the atrium
// is paced once a cycle at most, one AV delay before that. The ventricle is paced when the wait is
// up, or one AV delay after an atrial beat that it follows, or 110 ms after the atrial pace in a
// cycle that has had a `VX`. The upper rate holds either chamber's pace back, and a believed
// ventricular beat prevents both.
spec fn follows_pacing_rules(before: Pacemaker, tick: Tick, after: Pacemaker) -> Bool {
  settings = before.settings
  cycle_ms = after.now_ms - before.cycle_began_ms()
  is_wait_up = is_slower_than(settings.lower_rate_bpm, cycle_ms + 1)
  is_inhibited = tick.ventricular_signal == :believed
  is_atrium_believed = tick.atrial_signal == :believed
  atrial_wait_ms = if is_atrium_believed { 0 } else { after.now_ms - before.atrium.last_beat_ms }

  is_atrium_due = not is_atrium_believed and match settings.pacing_mode {
    :ddd | :ddi | :doo => not before.has_atrial_beat_in_cycle()
      and is_slower_than(settings.lower_rate_bpm, cycle_ms + settings.av_delay_ms + 1)
      and not is_faster_than(settings.upper_rate_bpm, atrial_wait_ms)
    :aai | :aoo => is_wait_up
    :vvi | :voo => false
  }

  // A switch to DDI drops a beat that was being followed, and a switch back doesn't pick it up.
  is_following = (before.phase is :tracking or is_atrium_believed)
    and settings.pacing_mode is :ddd
    and not is_switch_due(before, tick)
  is_wanted_early = (is_following and atrial_wait_ms >= settings.av_delay_ms)
    or (before.owes_safety_pace() and atrial_wait_ms >= 110)
  is_ventricle_due = (is_wait_up and not before.is_in_atrial_mode())
    or (is_wanted_early and not is_faster_than(settings.upper_rate_bpm, cycle_ms))

  tick.paces.atrium == (is_atrium_due and not is_inhibited)
    and tick.paces.ventricle == (is_ventricle_due and not is_inhibited)
    and (after.phase is :tracking) == (is_following and not tick.has_ventricular_beat())
}

// In DDD, an `AS` or `AR` that's faster than the mode switch rate adds 1 to a score from 0 to 8. A
// slower one, or an `AP`, takes 1 off, except that a slow `AR` is ignored unless the mode is
// switched. Each `AS` or `AR` is timed from the last of those two, or from the mode's start.
spec fn points_due(before: Pacemaker, tick: Tick) -> Int {
  interval_ms = before.now_ms + 1 - before.atrial_rate.last_sensed_ms
  is_fast = is_faster_than(before.settings.mode_switch_rate_bpm, interval_ms)
  match tick.atrial_signal {
    _ if before.settings.pacing_mode is not :ddd => 0
    _ if tick.paces.atrium => -1
    some(:believed | :refractory) if is_fast => 1
    some(:believed) => -1
    some(:refractory) => if before.atrial_rate.is_racing { -1 } else { 0 }
    some(:noise | :blanked | :unsensed | :in_safety_window) | none => 0
  }
}

spec fn score_due(before: Pacemaker, tick: Tick) -> Int {
  min(max(before.atrial_rate.score + points_due(before, tick), 0), 8)
}

// The mode switches to DDI at 8, and back at 0.
spec fn is_switch_due(before: Pacemaker, tick: Tick) -> Bool {
  match score_due(before, tick) {
    8 => true
    0 => false
    else => before.atrial_rate.is_racing
  }
}

// A new mode starts with a score of 0, after the old one has scored its last millisecond.
spec fn follows_mode_switch_rules(before: Pacemaker, tick: Tick, after: Pacemaker) -> Bool {
  (was, watch) = (before.atrial_rate, after.atrial_rate)
  is_fresh = is_new_mode(before, after)
  is_due = is_switch_due(before, tick)
  is_timed_anew = is_fresh
    or (before.settings.pacing_mode is :ddd and tick.atrial_signal is some(:believed | :refractory))

  watch.score == (if is_fresh { 0 } else { score_due(before, tick) })
    and watch.last_sensed_ms == (if is_timed_anew { after.now_ms } else { was.last_sensed_ms })
    and after.mode() == (if is_due and not is_fresh { :ddi } else { after.settings.pacing_mode })
    and tick.starts_mode_switch == (is_due and not was.is_racing)
    and tick.ends_mode_switch == (if is_due { is_fresh } else { was.is_racing })
}

// README.md's table of labels, in the order that one millisecond's events come in.
pub spec fn Tick.labels_due(self) -> [Label] {
  label_if(@atrial_signal == :believed, :atrial_sense)
    + label_if(@atrial_signal == :refractory, :atrial_refractory)
    + label_if(@atrial_signal == :noise, :atrial_noise)
    + label_if(@atrial_signal == :blanked, :atrial_blanked)
    + label_if(@atrial_signal == :unsensed, :atrial_unsensed)
    + label_if(@ventricular_signal == :believed, :ventricular_sense)
    + label_if(@ventricular_signal == :refractory, :ventricular_refractory)
    + label_if(@ventricular_signal == :noise, :ventricular_noise)
    + label_if(@ventricular_signal == :blanked, :ventricular_blanked)
    + label_if(@ventricular_signal == :unsensed, :ventricular_unsensed)
    + label_if(@ventricular_signal == :in_safety_window, :ventricular_in_safety_window)
    + label_if(@paces.atrium, :atrial_pace)
    + label_if(@paces.ventricle, :ventricular_pace)
    + label_if(@starts_mode_switch, :mode_switch_on)
    + label_if(@ends_mode_switch, :mode_switch_off)
    + label_if(@has_new_settings, :settings_changed)
}

spec fn label_if(applies: Bool, label: Label) -> [Label] {
  if applies { [label] } else { [] }
}
