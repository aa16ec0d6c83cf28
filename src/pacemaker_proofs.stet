// Proofs that compare two runs of a pacemaker, or follow one for many milliseconds, which a claim
// on `Pacemaker.step` can't do. Nothing calls them. Each is proved to return true for every input.
part of pacemaker

// With or without its blanked signals, a millisecond has the same paces and leaves the whole
// pacemaker the same, so no timer and no later decision can differ.
pub fn ignores_blanked_signals(start: Pacemaker, signals: Pulses, next_settings: Settings) -> Bool {
  claim result

  var disturbed = copy start, quiet = copy start
  disturbed_tick = disturbed.step(signals, next_settings)
  unblanked = Pulses {
    atrium: signals.atrium and disturbed_tick.atrial_signal != :blanked,
    ventricle: signals.ventricle and disturbed_tick.ventricular_signal != :blanked,
  }

  quiet_tick = quiet.step(unblanked, next_settings)
  disturbed == quiet and disturbed_tick.paces == quiet_tick.paces
}

// Whatever comes from a chamber that the mode doesn't sense, the pacemaker is left the same, and
// the millisecond differs only in reporting those signals.
pub fn ignores_unsensed_signals(
  start: Pacemaker,
  signals: Pulses,
  next_settings: Settings,
) -> Bool {
  claim result

  sensed = Pulses {
    atrium: signals.atrium and start.settings.pacing_mode is :ddd | :ddi | :aai,
    ventricle: signals.ventricle and start.settings.pacing_mode is :ddd | :ddi | :vvi,
  }

  var disturbed = copy start, quiet = copy start
  var expected = quiet.step(sensed, next_settings)
  if signals.atrium and not sensed.atrium { expected.atrial_signal = :unsensed }
  if signals.ventricle and not sensed.ventricle { expected.ventricular_signal = :unsensed }
  disturbed.step(signals, next_settings) == expected and disturbed == quiet
}

// If the first of these milliseconds has a `VX`, then whatever signals follow, its cycle gets any
// ventricular pace that it would have had without that signal, and gets it no later.
pub fn paces_despite_vx(start: Pacemaker, inputs: [(Pulses, Settings)]) -> Bool {
  claim result

  var disturbed = copy start, quiet = copy start
  for at, (signals, next_settings) in inputs {
    invariant if at == 0 { disturbed == quiet } else { differs_only_by_vx(disturbed, quiet) }

    disturbed_tick = disturbed.step(signals, next_settings)
    if at == 0 and disturbed_tick.ventricular_signal != :in_safety_window { return true }
    quiet_signals = Pulses { atrium: signals.atrium, ventricle: signals.ventricle and at > 0 }
    quiet_tick = quiet.step(quiet_signals, next_settings)

    if disturbed_tick.paces.ventricle or quiet_tick.ventricular_signal == :believed { return true }
    if quiet_tick.paces.ventricle or disturbed_tick.ventricular_signal == :believed { return false }
  }

  true
}

// All that a `VX` leaves behind is a pace that's owed, and a noise window that may close later.
spec fn differs_only_by_vx(disturbed: Pacemaker, quiet: Pacemaker) -> Bool {
  disturbed.phase is :safety_pace_owed
    and quiet.phase is :safety_window_opened | :safety_pace_owed
    and disturbed.now_ms == quiet.now_ms
    and disturbed.settings == quiet.settings
    and disturbed.atrium.last_beat_ms == quiet.atrium.last_beat_ms
    and disturbed.ventricle.last_beat_ms == quiet.ventricle.last_beat_ms
    and disturbed.ventricle.blanked_until_ms == quiet.ventricle.blanked_until_ms
    and disturbed.ventricle.window_start_ms is some(start)
    and (quiet.ventricle.window_start_ms else start) <= start
}

// While the mode stays the same, the score only rises for an atrial signal that's fast when it's
// timed from the one before. So nothing that the pacemaker does makes a slow atrium fast.
pub fn scores_only_fast_beats(start: Pacemaker, inputs: [(Pulses, Settings)]) -> Bool {
  claim result

  var pacemaker = copy start, last_signal_ms = start.now_ms
  for (signals, next_settings) in inputs {
    invariant pacemaker.atrial_rate.last_sensed_ms <= last_signal_ms <= pacemaker.now_ms

    if next_settings.pacing_mode != pacemaker.settings.pacing_mode { return true }
    interval_ms = pacemaker.now_ms + 1 - last_signal_ms
    is_fast = signals.atrium and interval_ms * pacemaker.settings.mode_switch_rate_bpm < 60_000
    score_before = pacemaker.atrial_rate.score
    _ = pacemaker.step(signals, next_settings)
    if pacemaker.atrial_rate.score > score_before and not is_fast { return false }
    if signals.atrium { last_signal_ms = pacemaker.now_ms }
  }

  true
}

// The proofs from here on say that the noise window doesn't hide a heart's real beats. They hold in
// every mode and at all settings that are accepted, so they judge the list of contradictions.

pub type Lead = atrial | ventricular

// Once a lead's noise window has closed, and for as long as the settings stay the same, beats that
// all come after the refractory period are never taken for noise, whatever the other lead does.
pub fn hears_steady_rhythm(start: Pacemaker, lead: Lead, inputs: [Pulses]) -> Bool {
  claim result

  if start.is_noise_window_open_next(lead) { return true }
  var pacemaker = copy start, last_signal_ms = start.now_ms - 100
  for signals in inputs {
    invariant pacemaker.settings == start.settings
    invariant pacemaker.will_hear_next_beat(lead, last_signal_ms)

    if carries_signal(signals, lead) {
      // No heart beats again within 100 ms.
      at_ms = pacemaker.now_ms + 1
      if at_ms - last_signal_ms < 100 or not pacemaker.is_past_refractory_next(lead) { return true }
      last_signal_ms = at_ms
    }

    tick = pacemaker.step(signals, start.settings)
    verdict = if lead is :atrial { tick.atrial_signal } else { tick.ventricular_signal }
    if verdict == :noise { return false }
  }

  true
}

// Blanking never holds a noise window open for good. Whatever came before, and whatever the other
// lead does, a second of quiet at the same settings closes it.
pub fn closes_window_on_quiet_lead(start: Pacemaker, lead: Lead, inputs: [Pulses]) -> Bool {
  claim result

  var pacemaker = copy start
  for signals in inputs {
    invariant pacemaker.settings == start.settings
    invariant pacemaker.is_closing_window(lead, start.now_ms)

    if carries_signal(signals, lead) { return true }
    _ = pacemaker.step(signals, start.settings)
  }

  pacemaker.now_ms - start.now_ms < 1000 or not pacemaker.is_noise_window_open_next(lead)
}

fn carries_signal(signals: Pulses, lead: Lead) -> Bool {
  if lead is :atrial { signals.atrium } else { signals.ventricle }
}

fn Pacemaker.channel(self, lead: Lead) -> Channel {
  if lead is :atrial { @atrium } else { @ventricle }
}

// Whether the lead's noise window is open in the next millisecond.
fn Pacemaker.is_noise_window_open_next(self, lead: Lead) -> Bool {
  @channel(lead).window_start_ms is some(start) and @now_ms + 1 - start < @settings.noise_window_ms
}

// Whether the chamber's refractory period is over in the next millisecond.
fn Pacemaker.is_past_refractory_next(self, lead: Lead) -> Bool {
  cycle_ms = @now_ms + 1 - @cycle_start_ms()
  match lead {
    :atrial => @phase is :awaiting_atrium and cycle_ms >= @settings.atrial_refractory_ms
    :ventricular => cycle_ms >= @settings.ventricular_refractory_ms
  }
}

// A window that's open was started by the latest beat's blanking, or else by a `VX`.
spec fn Pacemaker.will_hear_next_beat(self, lead: Lead, last_signal_ms: Int) -> Bool {
  start_ms = @channel(lead).latest_window_start_ms()
  not @is_noise_window_open_next(lead) or match lead {
    :atrial => start_ms + @settings.noise_window_ms
      <= max(@atrium.last_beat_ms, @cycle_began_ms()) + @settings.atrial_refractory_ms
    :ventricular => @senses_ventricle()
      and (start_ms <= @ventricle.last_beat_ms + @settings.ventricular_blanking_ms
        or (@owes_safety_pace() and start_ms <= last_signal_ms <= @now_ms))
  }
}

// Blanking and a window take 300 ms at most. The window that's open as the quiet begins may be
// started again by an atrial pace, and that one by a ventricular beat, but that's the last.
spec fn Pacemaker.is_closing_window(self, lead: Lead, quiet_from_ms: Int) -> Bool {
  (after_atrial_ms, after_ventricular_ms) = match lead {
    :atrial => (@settings.atrial_blanking_ms, @settings.far_field_blanking_ms)
    :ventricular => (@settings.crosstalk_blanking_ms, @settings.ventricular_blanking_ms)
  }

  not @is_noise_window_open_next(lead)
    or (@ventricle.last_beat_ms <= quiet_from_ms + (if @is_in_atrial_mode() { 0 } else { 600 })
      and @channel(lead).latest_window_start_ms() <= max(
        quiet_from_ms + 200,
        max(
          min(@atrium.last_beat_ms, quiet_from_ms + 300) + after_atrial_ms,
          @ventricle.last_beat_ms + after_ventricular_ms,
        ),
      ))
}
