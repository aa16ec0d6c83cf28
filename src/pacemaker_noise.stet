// Proofs, which nothing calls, that the noise window doesn't hide a heart's real beats. They hold
// in every mode and at all settings that are accepted, so they judge the list of contradictions.
part of pacemaker

pub type Lead = atrial | ventricular

// Once a lead's noise window has closed, and for as long as the settings stay the same, beats that
// all come after the refractory period are never taken for noise, whatever the other lead does.
pub fn hears_steady_rhythm(start: Pacemaker, lead: Lead, inputs: [Pulses]) -> Bool {
  claim result

  if start.is_window_open(lead) { return true }
  var pacemaker = copy start, last_signal_ms = start.now_ms - 100
  for signals in inputs {
    invariant pacemaker.settings == start.settings
    invariant pacemaker.will_hear_next_beat(lead, last_signal_ms)

    if carries_signal(signals, lead) {
      // No heart beats again within 100 ms.
      at_ms = pacemaker.now_ms + 1
      if at_ms - last_signal_ms < 100 or not pacemaker.is_past_refractory(lead) { return true }
      last_signal_ms = at_ms
    }

    tick = pacemaker.step(signals, start.settings)
    verdict = if lead is :atrial { tick.atrial_signal } else { tick.ventricular_signal }
    if verdict == :noise { return false }
  }

  true
}

// Blanking never holds a noise window open for good. Whatever came before, and whatever the other
// lead does, a second of quiet at the same settings closes it.
pub fn closes_window_on_quiet_lead(start: Pacemaker, lead: Lead, inputs: [Pulses]) -> Bool {
  claim result

  var pacemaker = copy start
  for signals in inputs {
    invariant pacemaker.settings == start.settings
    invariant pacemaker.is_closing_window(lead, start.now_ms)

    if carries_signal(signals, lead) { return true }
    _ = pacemaker.step(signals, start.settings)
  }

  pacemaker.now_ms - start.now_ms < 1000 or not pacemaker.is_window_open(lead)
}

fn carries_signal(signals: Pulses, lead: Lead) -> Bool {
  if lead is :atrial { signals.atrium } else { signals.ventricle }
}

fn Pacemaker.channel(self, lead: Lead) -> Channel {
  if lead is :atrial { @atrium } else { @ventricle }
}

// Whether the lead's noise window is open in the next millisecond.
fn Pacemaker.is_window_open(self, lead: Lead) -> Bool {
  @channel(lead).window_start_ms is some(start) and @now_ms + 1 - start < @settings.noise_window_ms
}

// Whether the chamber's refractory period is over in the next millisecond.
fn Pacemaker.is_past_refractory(self, lead: Lead) -> Bool {
  cycle_ms = @now_ms + 1 - @cycle_start_ms()
  match lead {
    :atrial => @phase is :awaiting_atrium and cycle_ms >= @settings.atrial_refractory_ms
    :ventricular => cycle_ms >= @settings.ventricular_refractory_ms
  }
}

// The latest that the noise window starts from, until the next beat or signal.
spec fn latest_start_ms(channel: Channel) -> Int {
  max(channel.blanked_until_ms, channel.window_start_ms else channel.blanked_until_ms)
}

// A window that's open was started by the latest beat's blanking, or else by a `VX`.
spec fn Pacemaker.will_hear_next_beat(self, lead: Lead, last_signal_ms: Int) -> Bool {
  start_ms = latest_start_ms(@channel(lead))
  not @is_window_open(lead) or match lead {
    :atrial => start_ms + @settings.noise_window_ms
      <= max(@atrium.last_beat_ms, @cycle_began_ms()) + @settings.atrial_refractory_ms
    :ventricular => @senses_ventricle()
      and (start_ms <= @ventricle.last_beat_ms + @settings.ventricular_blanking_ms
        or (@has_doubted_in_cycle() and start_ms <= last_signal_ms <= @now_ms))
  }
}

// Blanking and a window take 300 ms at most. The window that's open as the quiet begins may be
// started again by an atrial pace, and that one by a ventricular beat, but that's the last.
spec fn Pacemaker.is_closing_window(self, lead: Lead, quiet_from_ms: Int) -> Bool {
  (after_atrial_ms, after_ventricular_ms) = match lead {
    :atrial => (@settings.atrial_blanking_ms, @settings.far_field_blanking_ms)
    :ventricular => (@settings.crosstalk_blanking_ms, @settings.ventricular_blanking_ms)
  }

  not @is_window_open(lead)
    or (@ventricle.last_beat_ms <= quiet_from_ms + (if @is_in_atrial_mode() { 0 } else { 600 })
      and latest_start_ms(@channel(lead)) <= max(
        quiet_from_ms + 200,
        max(
          min(@atrium.last_beat_ms, quiet_from_ms + 300) + after_atrial_ms,
          @ventricle.last_beat_ms + after_ventricular_ms,
        ),
      ))
}
