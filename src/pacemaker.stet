// The pacemaker's timers, run a millisecond at a time.
//
// A cycle runs from one ventricular beat to the next, and has at most one atrial beat. In the
// atrial modes it runs from one atrial beat to the next. Each timer is worked out from the time of
// a beat and the cycle's settings.
//
// Each millisecond judges its signals, then decides its paces, and then lets its beats start their
// timers. Of the other parts, pacemaker_tick has what it reports, pacemaker_rules the rules that
// it's proved to follow, and pacemaker_proofs what's proved of longer runs.
part pacemaker_proofs, pacemaker_rules, pacemaker_tick

import ./channel { Channel, Verdict }
import ./events { Label, Pulses }
import ./rate_watch { RateWatch }
import ./timing { Mode, Settings, is_faster_than, is_slower_than, max_blanking_ms }

const safety_window_ms = 110

// A ventricular beat starts the same timers whether it was sensed or paced.
type Beat = sensed_atrial | paced_atrial | ventricular

type Phase =
  | awaiting_atrium       // The cycle has had no atrial beat yet.
  | tracking              // The ventricle is to follow an atrial beat that was sensed.
  | at_lower_rate         // The atrium has beaten, and the ventricle is paced at the lower rate.
  | safety_window_opened  // The same, but the atrium was paced, and that opened a safety window.
  | safety_pace_owed      // A signal came in that window, so the ventricle is paced when it's over.

pub type Pacemaker {
  pub readonly now_ms: Int = 0,
  pub readonly settings: Settings,
  pub readonly atrium: Channel = Channel(),
  pub readonly ventricle: Channel = Channel(),
  atrial_rate: RateWatch = RateWatch(0),
  phase: Phase = :awaiting_atrium,
}
  claim if @phase is :tracking { @mode() is :ddd }
  claim if @phase is :safety_window_opened | :safety_pace_owed {
    @settings.safety_pacing and @settings.pacing_mode is :ddd | :ddi | :doo
  }
  claim if @settings.pacing_mode is not :ddd { @atrial_rate.score == 0 }
  claim @atrium.last_beat_ms <= @now_ms and @ventricle.last_beat_ms <= @now_ms
  claim @atrial_rate.last_sensed_ms <= @now_ms
  claim (@phase is :awaiting_atrium) == (@atrium.last_beat_ms <= @cycle_start_ms())

  // No blanking, and so no noise window's start, is further off than the longest blanking that can
  // be programmed. The proof that a quiet lead's window closes begins from this.
  claim max(@atrium.latest_window_start_ms(), @ventricle.latest_window_start_ms())
    <= @now_ms + max_blanking_ms

// A new pacemaker acts as if both chambers had beaten at 0 ms.
pub fn Pacemaker.new(settings: Settings) -> Pacemaker {
  claim result.now_ms == 0 and result.settings == settings
  claim result.atrium.last_beat_ms == 0 and result.ventricle.last_beat_ms == 0
  claim result.atrium.blanked_until_ms == first_atrial_blanking_ms(settings)
  claim result.ventricle.blanked_until_ms == settings.ventricular_blanking_ms
  claim result.atrium.window_start_ms is none and result.ventricle.window_start_ms is none
  claim result.mode() == settings.pacing_mode
    and result.atrial_rate.score == 0
    and result.atrial_rate.last_sensed_ms == 0

  var pacemaker = Pacemaker { settings }
  pacemaker.begin_mode(settings)
  pacemaker
}

// The mode that it's pacing in, which is the programmed one except during a mode switch.
pub fn Pacemaker.mode(self) -> Mode {
  if @atrial_rate.is_racing { :ddi } else { @settings.pacing_mode }
}

fn Pacemaker.cycle_start_ms(self) -> Int {
  if @settings.pacing_mode.is_atrial() { @atrium.last_beat_ms } else { @ventricle.last_beat_ms }
}

// Runs the next millisecond. If that ends the cycle, the next one uses `next_settings`.
// Signals come before paces, so a beat that arrives just as its pace is due still prevents it.
pub fn Pacemaker.step(edit self, signals: Pulses, next_settings: Settings) -> Tick {
  // The times that the other claims measure from are those of the beats that were reported, or of a
  // new mode's start.
  claim @now_ms == old @now_ms + 1
  claim @atrium.last_beat_ms
    == if result.has_atrial_beat() or is_new_mode(old self, self) {
      @now_ms
    } else {
      old @atrium.last_beat_ms
    }

  claim @ventricle.last_beat_ms
    == if result.has_ventricular_beat() or is_new_mode(old self, self) {
      @now_ms
    } else {
      old @ventricle.last_beat_ms
    }

  // No chamber is paced that the mode doesn't pace.
  claim if old @settings.pacing_mode is :vvi | :voo { not result.paces.atrium }
  claim if old @settings.pacing_mode is :aai | :aoo { not result.paces.ventricle }

  // Neither chamber is paced faster than the upper rate.
  claim if result.paces.atrium {
    not is_faster_than(old @settings.upper_rate_bpm, @now_ms - old @atrium.last_beat_ms)
  }

  claim if result.paces.ventricle {
    not is_faster_than(old @settings.upper_rate_bpm, @now_ms - old @ventricle.last_beat_ms)
  }

  // A chamber is never paced on top of a beat of its own.
  claim not (result.paces.atrium and result.atrial_signal == :believed)
  claim not (result.paces.ventricle and result.ventricular_signal == :believed)

  // A cycle only goes on if a beat in the next millisecond would still be in time.
  claim not is_slower_than(@settings.lower_rate_bpm, @now_ms + 1 - @cycle_began_ms())

  // While the atrium races, and in every mode but DDD, the ventricle isn't paced until it can wait
  // no longer, unless the cycle has had a `VX`.
  claim if result.paces.ventricle and ((old self).mode() is not :ddd or result.starts_mode_switch) {
    is_slower_than(old @settings.lower_rate_bpm, @now_ms + 1 - old @ventricle.last_beat_ms)
      or (old self).owes_safety_pace()
  }

  // A sensed chamber's signal is reported as blanked just when sensing is off.
  claim (result.atrial_signal == :blanked)
    == (signals.atrium and (old self).senses_atrium() and @now_ms < old @atrium.blanked_until_ms)
  claim (result.ventricular_signal == :blanked)
    == (signals.ventricle
      and (old self).senses_ventricle()
      and @now_ms < old @ventricle.blanked_until_ms)

  // Beats and new modes switch sensing off for as long as is programmed, and nothing else does.
  claim follows_blanking_rules(old self, result, self)

  // Each signal is judged by the rules of sensing, and nothing is reported without a signal.
  claim follows_sensing_rules(old self, signals, result)
  claim follows_noise_window_rules(old self, result, self)

  // Each chamber is paced just when it's due.
  claim follows_pacing_rules(old self, result, self)

  // Whatever those rules say, a mode that paces both chambers never paces the ventricle in a cycle
  // that had no atrial beat.
  claim if result.paces.ventricle and old @settings.pacing_mode is :ddd | :ddi | :doo {
    result.has_atrial_beat() or (old self).has_atrial_beat_in_cycle()
  }

  // A signal is `VX` just when it's in a safety window, and would otherwise have been believed.
  claim follows_safety_window_rules(old self, result, self)

  // Whatever those rules say, a cycle has no `VX` with safety pacing off, or outside DDD and DDI.
  claim if result.ventricular_signal == :in_safety_window {
    old @settings.safety_pacing and old @settings.pacing_mode is :ddd | :ddi
  }

  // The mode switches just when the score says so, and each switch is reported.
  claim follows_mode_switch_rules(old self, result, self)

  // Whatever those rules say, the reports alternate, and no mode but DDD makes any.
  claim Int(result.starts_mode_switch) - Int(result.ends_mode_switch)
    == Int(@atrial_rate.is_racing) - Int(old @atrial_rate.is_racing)
  claim if result.starts_mode_switch { (old self).mode() is :ddd }

  // An atrium that's slow enough to be followed is never given up on, and nor is one that's only
  // noisy.
  claim if result.starts_mode_switch {
    (result.atrial_signal == :believed or result.atrial_signal == :refractory)
      and is_faster_than(old @settings.upper_rate_bpm, @now_ms - old @atrial_rate.last_sensed_ms)
  }

  // The settings change as a whole, at the beat that ends a cycle and at no other time.
  claim @settings == if ends_cycle(old self, result) { next_settings } else { old @settings }
  claim result.has_new_settings == (@settings != old @settings)

  @now_ms += 1

  // The rules compare these waits with rates, and the code compares them with intervals.
  spec cycle_ms = @now_ms - @cycle_began_ms()
  proof timing.intervals_match_rates(@settings, cycle_ms)
  proof timing.intervals_match_rates(@settings, cycle_ms + 1)
  proof timing.intervals_match_rates(@settings, cycle_ms + @settings.av_delay_ms + 1)
  proof timing.intervals_match_rates(@settings, @now_ms - @atrium.last_beat_ms)

  mode = @settings.pacing_mode
  was_switched = @atrial_rate.is_racing

  var tick = Tick {}
  if signals.atrium { tick.atrial_signal = @hear_atrium() }
  if signals.ventricle { tick.ventricular_signal = @hear_ventricle() }

  // An atrial beat can't bring a ventricular pace into its own millisecond, so its timers can wait.
  if tick.ventricular_signal != :believed {
    tick.paces.atrium = mode.paces_atrium
      and tick.atrial_signal != :believed
      and @phase is :awaiting_atrium
      and @now_ms >= @atrial_pace_due_ms()
    tick.paces.ventricle = mode.paces_ventricle and @now_ms >= @ventricular_pace_due_ms()
  }

  if tick.paces.atrium and mode is :ddd { @atrial_rate.count_pace() }
  tick.starts_mode_switch = @atrial_rate.is_racing and not was_switched

  // The beats start their timers. The last of a cycle does so by the next cycle's settings.
  if not mode.is_atrial() and tick.atrial_beat() is some(beat) { @await_ventricle(beat) }
  last_beat = if mode.is_atrial() { tick.atrial_beat() } else { tick.ventricular_beat() }
  if last_beat is some(beat) {
    tick.has_new_settings = next_settings != @settings
    @begin_cycle(beat, next_settings)
  }

  // A new mode ends a switch, even one that began in this millisecond.
  tick.ends_mode_switch = (was_switched or tick.starts_mode_switch) and not @atrial_rate.is_racing
  tick
}

// `step` in a form that a claim can call.
pub fn Pacemaker.stepped(self, signals: Pulses, next_settings: Settings) -> (Pacemaker, Tick) {
  var next = copy self
  tick = next.step(signals, next_settings)
  (next, tick)
}

// The atrium is paced one AV delay before the ventricle would be. But if the last cycle ended soon
// after its atrial beat, that could break the upper rate, so the pace may have to wait. An atrial
// mode just waits for the lower rate.
fn Pacemaker.atrial_pace_due_ms(self) -> Int {
  if @settings.pacing_mode.is_atrial() { return @cycle_start_ms() + @settings.lower_interval_ms() }
  max(
    @ventricle.last_beat_ms + @settings.lower_interval_ms() - @settings.av_delay_ms,
    @atrium.last_beat_ms + @settings.upper_interval_ms(),
  )
}

// The AV delay stretches or shrinks to keep the ventricle between the two rates.
fn Pacemaker.ventricular_pace_due_ms(self) -> Int {
  earliest = @ventricle.last_beat_ms + @settings.upper_interval_ms()
  latest = @ventricle.last_beat_ms + @settings.lower_interval_ms()
  match @phase {
    :tracking => (@atrium.last_beat_ms + @settings.av_delay_ms).clamp(earliest, latest)
    :safety_pace_owed => (@atrium.last_beat_ms + safety_window_ms).clamp(earliest, latest)
    :awaiting_atrium | :at_lower_rate | :safety_window_opened => latest
  }
}

fn Pacemaker.hear_atrium(edit self) -> Verdict {
  if not @settings.pacing_mode.senses_atrium { return :unsensed }
  is_refractory =
    @phase is not :awaiting_atrium or @now_ms < @cycle_start_ms() + @settings.atrial_refractory_ms
  verdict = @atrium.hear(@now_ms, is_refractory, @settings.noise_window_ms)

  // Most of a racing atrium's beats are refractory, so those have to count too.
  if @settings.pacing_mode is :ddd and verdict is :believed | :refractory {
    @atrial_rate.count_signal(@now_ms, is_refractory, @settings)
  }

  if @phase is :tracking and @atrial_rate.is_racing { @phase = :at_lower_rate }
  verdict
}

fn Pacemaker.hear_ventricle(edit self) -> Verdict {
  if not @settings.pacing_mode.senses_ventricle { return :unsensed }
  is_refractory = @now_ms < @ventricle.last_beat_ms + @settings.ventricular_refractory_ms
  verdict = @ventricle.hear(@now_ms, is_refractory, @settings.noise_window_ms)
  if verdict is :believed and @is_safety_window_open() {
    @phase = :safety_pace_owed
    return :in_safety_window
  }

  verdict
}

fn Pacemaker.is_safety_window_open(self) -> Bool {
  @phase is :safety_window_opened | :safety_pace_owed
    and @now_ms < @atrium.last_beat_ms + safety_window_ms
}

// In a mode whose cycles run between ventricular beats, an atrial beat decides when the ventricle
// is to be paced.
fn Pacemaker.await_ventricle(edit self, beat: Beat) {
  proved require beat is not :ventricular and @ventricle.last_beat_ms < @now_ms
  proved require @settings.pacing_mode is :ddd | :ddi | :doo

  @phase = match beat {
    :sensed_atrial if @mode() is :ddd => :tracking
    :paced_atrial if @settings.safety_pacing => :safety_window_opened
    else => :at_lower_rate
  }

  @atrium.record_beat(@now_ms)
  @start_blanking(beat)
}

// Starts the next cycle, at the beat that ended the last.
fn Pacemaker.begin_cycle(edit self, beat: Beat, settings: Settings) {
  proved require beat is :ventricular or @settings.pacing_mode.is_atrial()

  if settings.pacing_mode == @settings.pacing_mode {
    @settings = settings
    if beat is :ventricular {
      @ventricle.record_beat(@now_ms)
    } else {
      @atrium.record_beat(@now_ms)
    }

    @phase = :awaiting_atrium
  } else {
    @begin_mode(settings)
  }

  @start_blanking(beat)
}

// Starts as if both chambers had just beaten, so no pace can come too soon after a beat that the
// old mode didn't time. Only an atrial mode starts the blanking of the atrium's own beat.
fn Pacemaker.begin_mode(edit self, settings: Settings) {
  @settings = settings
  @atrium.record_beat(@now_ms)
  @ventricle.record_beat(@now_ms)
  @atrial_rate = RateWatch(@now_ms)
  @phase = :awaiting_atrium

  @start_blanking(:ventricular)
  if settings.pacing_mode.is_atrial() { @start_blanking(:sensed_atrial) }
}

fn Pacemaker.start_blanking(edit self, beat: Beat) {
  window_ms = @settings.noise_window_ms
  match beat {
    :sensed_atrial => @atrium.blank(@now_ms, @settings.atrial_blanking_ms, window_ms)
    :paced_atrial => {
      @atrium.blank(@now_ms, @settings.atrial_blanking_ms, window_ms)
      @ventricle.blank(@now_ms, @settings.crosstalk_blanking_ms, window_ms)
    }
    :ventricular => {
      @atrium.blank(@now_ms, @settings.far_field_blanking_ms, window_ms)
      @ventricle.blank(@now_ms, @settings.ventricular_blanking_ms, window_ms)
    }
  }
}
