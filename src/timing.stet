// The pacemaker's timing parameters, and which combinations of them contradict each other.
import json { Json }

const ms_per_minute = 60_000
pub const max_blanking_ms = 200

pub type LowerRate = Int where 30 <= it <= 175
pub type UpperRate = Int where 50 <= it <= 210
pub type ModeSwitchRate = Int where 100 <= it <= 300
pub type AvDelay = Int where 30 <= it <= 350
pub type Blanking = Int where 10 <= it <= max_blanking_ms
pub type Refractory = Int where 100 <= it <= 500
pub type NoiseWindow = Int where 10 <= it <= 100

// The usual pacing codes. Only in DDD does the ventricle follow an atrial beat that was sensed.
pub table Mode | paces_atrium: Bool | paces_ventricle: Bool | senses_atrium: Bool
    | senses_ventricle: Bool {
  ddd | true  | true  | true  | true
  ddi | true  | true  | true  | true
  doo | true  | true  | false | false
  vvi | false | true  | false | true
  voo | false | true  | false | false
  aai | true  | false | true  | false
  aoo | true  | false | false | false
}

// Whether a cycle runs between atrial beats, and not between ventricular ones.
pub fn Mode.is_atrial(self) -> Bool { not @paces_ventricle }

// Each of these is in its own range, but together they may make no sense.
pub data Parameters {
  pacing_mode: Mode = :ddd,
  lower_rate_bpm: LowerRate = 60,
  upper_rate_bpm: UpperRate = 120,
  mode_switch_rate_bpm: ModeSwitchRate = 175,  // An atrium that's faster than this is racing.
  av_delay_ms: AvDelay = 150,                  // from an atrial beat to the ventricular pace
  atrial_blanking_ms: Blanking = 50,           // in the atrium, after an atrial beat
  far_field_blanking_ms: Blanking = 30,        // in the atrium, after a ventricular beat
  ventricular_blanking_ms: Blanking = 100,     // in the ventricle, after a ventricular beat
  crosstalk_blanking_ms: Blanking = 30,        // in the ventricle, after an atrial pace
  atrial_refractory_ms: Refractory = 250,      // after the beat that begins a cycle
  ventricular_refractory_ms: Refractory = 250,
  noise_window_ms: NoiseWindow = 50,  // A signal this soon after another is noise.
  safety_pacing: Bool = false,  // A ventricular signal just after an atrial pace isn't believed.
}

pub Parameters is Json

// The only parameters that a pacemaker accepts.
pub type Settings = Parameters where contradiction_in(it) is none

// The longest wait between beats. It's rounded down, so pacing is never below the lower rate.
pub fn Parameters.lower_interval_ms(self) -> Int { ms_per_minute / @lower_rate_bpm }

// The shortest wait before a pace. It's rounded up, so pacing is never above the upper rate.
pub fn Parameters.upper_interval_ms(self) -> Int { ms_per_minute.ceil_div(@upper_rate_bpm) }

pub fn Parameters.is_racing_interval(self, interval_ms: Int) -> Bool {
  interval_ms < ms_per_minute.ceil_div(@mode_switch_rate_bpm)
}

// Settings that have several of these are refused for the first. The last four are one idea: a
// blanking period, and the noise window that may follow it, must fit in a refractory period, or a
// real beat could be taken for noise.
pub table Contradiction                                | explanation: Str {
  rates_crossed                                        | "lower_rate_bpm must be below upper_rate_bpm"
  mode_switch_too_low                                  | "mode_switch_rate_bpm must be above upper_rate_bpm"
  racing_unheard                                       | "atrial_blanking_ms plus noise_window_ms must be shorter than the mode switch rate's interval"
  upper_rate_unreachable                               | "av_delay_ms plus atrial_refractory_ms must fit in the upper rate's interval"
  ventricle_always_refractory                          | "ventricular_refractory_ms must be shorter than the upper rate's interval"
  av_delay_all_blanked                                 | "crosstalk_blanking_ms must be shorter than av_delay_ms"
  noise_window_reaches_atrial_pace                     | "ventricular_blanking_ms plus noise_window_ms and av_delay_ms must fit in the lower rate's interval"
  atrial_blanking_overruns_atrial_refractory           | "atrial_blanking_ms plus noise_window_ms must fit in atrial_refractory_ms"
  ventricular_blanking_overruns_ventricular_refractory | "ventricular_blanking_ms plus noise_window_ms must fit in ventricular_refractory_ms"
  far_field_blanking_overruns_atrial_refractory        | "far_field_blanking_ms plus noise_window_ms must fit in atrial_refractory_ms"
  far_field_blanking_overruns_ventricular_refractory   | "far_field_blanking_ms plus noise_window_ms must fit in ventricular_refractory_ms"
}

// These compare rates by multiplying, so they don't share the code's rounding.
pub spec fn is_faster_than(rate_bpm: Int, interval_ms: Int) -> Bool {
  interval_ms * rate_bpm < 60_000
}

pub spec fn is_slower_than(rate_bpm: Int, interval_ms: Int) -> Bool {
  interval_ms * rate_bpm > 60_000
}

// The code's rounded intervals agree with those comparisons.
pub proof fn intervals_match_rates(settings: Parameters, wait_ms: Int) {
  claim is_slower_than(settings.lower_rate_bpm, wait_ms) == (wait_ms > settings.lower_interval_ms())
  claim is_faster_than(settings.upper_rate_bpm, wait_ms) == (wait_ms < settings.upper_interval_ms())
}

// README.md's list of contradictions. A wait fits in a rate's rounded-up interval if a wait that's
// one millisecond shorter would be faster than that rate.
pub spec fn Parameters.has(self, contradiction: Contradiction) -> Bool {
  match contradiction {
    :rates_crossed => @lower_rate_bpm >= @upper_rate_bpm
    :mode_switch_too_low => @upper_rate_bpm >= @mode_switch_rate_bpm
    :racing_unheard =>
      not is_faster_than(@mode_switch_rate_bpm, @atrial_blanking_ms + @noise_window_ms)
    :upper_rate_unreachable =>
      not is_faster_than(@upper_rate_bpm, @av_delay_ms + @atrial_refractory_ms - 1)
    :ventricle_always_refractory => not is_faster_than(@upper_rate_bpm, @ventricular_refractory_ms)
    :av_delay_all_blanked => @crosstalk_blanking_ms >= @av_delay_ms
    :noise_window_reaches_atrial_pace =>
      is_slower_than(@lower_rate_bpm, @ventricular_blanking_ms + @noise_window_ms + @av_delay_ms)
    :atrial_blanking_overruns_atrial_refractory =>
      @atrial_blanking_ms + @noise_window_ms > @atrial_refractory_ms
    :ventricular_blanking_overruns_ventricular_refractory =>
      @ventricular_blanking_ms + @noise_window_ms > @ventricular_refractory_ms
    :far_field_blanking_overruns_atrial_refractory =>
      @far_field_blanking_ms + @noise_window_ms > @atrial_refractory_ms
    :far_field_blanking_overruns_ventricular_refractory =>
      @far_field_blanking_ms + @noise_window_ms > @ventricular_refractory_ms
  }
}

pub spec fn Parameters.is_consistent(self) -> Bool {
  every contradiction: Contradiction { not @has(contradiction) }
}

pub fn contradiction_in(given: Parameters) -> Contradiction? {
  claim if result is some(found) { given.has(found) } else { given.is_consistent() }

  upper_interval_ms = given.upper_interval_ms()

  // How long each kind of blanking can keep a noise window open.
  atrial_ms = given.atrial_blanking_ms + given.noise_window_ms
  far_field_ms = given.far_field_blanking_ms + given.noise_window_ms
  ventricular_ms = given.ventricular_blanking_ms + given.noise_window_ms

  if given.lower_interval_ms() <= upper_interval_ms {
    :rates_crossed
  } else if given.mode_switch_rate_bpm <= given.upper_rate_bpm {
    :mode_switch_too_low
  } else if not given.is_racing_interval(atrial_ms) {
    :racing_unheard
  } else if given.av_delay_ms + given.atrial_refractory_ms > upper_interval_ms {
    :upper_rate_unreachable
  } else if given.ventricular_refractory_ms >= upper_interval_ms {
    :ventricle_always_refractory
  } else if given.crosstalk_blanking_ms >= given.av_delay_ms {
    :av_delay_all_blanked
  } else if ventricular_ms + given.av_delay_ms > given.lower_interval_ms() {
    :noise_window_reaches_atrial_pace
  } else if atrial_ms > given.atrial_refractory_ms {
    :atrial_blanking_overruns_atrial_refractory
  } else if ventricular_ms > given.ventricular_refractory_ms {
    :ventricular_blanking_overruns_ventricular_refractory
  } else if far_field_ms > given.atrial_refractory_ms {
    :far_field_blanking_overruns_atrial_refractory
  } else if far_field_ms > given.ventricular_refractory_ms {
    :far_field_blanking_overruns_ventricular_refractory
  } else {
    none
  }
}

// Whatever the list of contradictions says, accepted settings can't defeat their own purpose.
pub proof fn settings_are_workable(settings: Settings) {
  claim settings.lower_rate_bpm < settings.upper_rate_bpm < settings.mode_switch_rate_bpm

  // There's time in every cycle to believe an atrial beat before the atrium is due to be paced.
  claim max(settings.far_field_blanking_ms, settings.atrial_refractory_ms) + settings.av_delay_ms
    < settings.lower_interval_ms()

  // The ventricle is listening again before it can be paced, so a pace needn't land on a beat.
  claim max(settings.ventricular_blanking_ms, settings.ventricular_refractory_ms)
      * settings.upper_rate_bpm
    < 60_000

  // Nor can a noise window that the same beat's blanking started again still be open at the next
  // pace. That pace would start it once more, and so on, with no noise on the lead.
  spec atrial_ms = settings.far_field_blanking_ms + settings.noise_window_ms
  spec ventricular_ms = settings.ventricular_blanking_ms + settings.noise_window_ms
  claim not is_slower_than(
    settings.lower_rate_bpm,
    max(atrial_ms, ventricular_ms) + settings.av_delay_ms,
  )
  claim is_faster_than(settings.upper_rate_bpm, ventricular_ms - 1)

  // In an atrial mode, all that an atrial beat starts is over before the atrium is next paced.
  claim not is_slower_than(
    settings.lower_rate_bpm,
    max(settings.atrial_blanking_ms + settings.noise_window_ms, settings.atrial_refractory_ms),
  )
}

// New values for some of the parameters.
pub data Changes {
  pacing_mode: Mode? = none,
  lower_rate_bpm: LowerRate? = none,
  upper_rate_bpm: UpperRate? = none,
  mode_switch_rate_bpm: ModeSwitchRate? = none,
  av_delay_ms: AvDelay? = none,
  atrial_blanking_ms: Blanking? = none,
  far_field_blanking_ms: Blanking? = none,
  ventricular_blanking_ms: Blanking? = none,
  crosstalk_blanking_ms: Blanking? = none,
  atrial_refractory_ms: Refractory? = none,
  ventricular_refractory_ms: Refractory? = none,
  noise_window_ms: NoiseWindow? = none,
  safety_pacing: Bool? = none,
}

pub Changes is Json

// What a console asks for: the values that it names, and the base's for the rest.
pub spec fn Changes.over(self, base: Parameters) -> Parameters {
  var asked = base
  if @pacing_mode is some(value) { asked.pacing_mode = value }
  if @lower_rate_bpm is some(value) { asked.lower_rate_bpm = value }
  if @upper_rate_bpm is some(value) { asked.upper_rate_bpm = value }
  if @mode_switch_rate_bpm is some(value) { asked.mode_switch_rate_bpm = value }
  if @av_delay_ms is some(value) { asked.av_delay_ms = value }
  if @atrial_blanking_ms is some(value) { asked.atrial_blanking_ms = value }
  if @far_field_blanking_ms is some(value) { asked.far_field_blanking_ms = value }
  if @ventricular_blanking_ms is some(value) { asked.ventricular_blanking_ms = value }
  if @crosstalk_blanking_ms is some(value) { asked.crosstalk_blanking_ms = value }
  if @atrial_refractory_ms is some(value) { asked.atrial_refractory_ms = value }
  if @ventricular_refractory_ms is some(value) { asked.ventricular_refractory_ms = value }
  if @noise_window_ms is some(value) { asked.noise_window_ms = value }
  if @safety_pacing is some(value) { asked.safety_pacing = value }
  asked
}

// The changes are judged together, so one may be allowed only because of another.
pub fn Changes.applied_to(self, base: Settings) -> Settings fails Contradiction {
  claim never panics
  claim succeeds == @over(base).is_consistent()
  claim if succeeds { result == @over(base) }
  claim if fails found { @over(base).has(found) }

  changed = Parameters {
    pacing_mode: @pacing_mode else base.pacing_mode,
    lower_rate_bpm: @lower_rate_bpm else base.lower_rate_bpm,
    upper_rate_bpm: @upper_rate_bpm else base.upper_rate_bpm,
    mode_switch_rate_bpm: @mode_switch_rate_bpm else base.mode_switch_rate_bpm,
    av_delay_ms: @av_delay_ms else base.av_delay_ms,
    atrial_blanking_ms: @atrial_blanking_ms else base.atrial_blanking_ms,
    far_field_blanking_ms: @far_field_blanking_ms else base.far_field_blanking_ms,
    ventricular_blanking_ms: @ventricular_blanking_ms else base.ventricular_blanking_ms,
    crosstalk_blanking_ms: @crosstalk_blanking_ms else base.crosstalk_blanking_ms,
    atrial_refractory_ms: @atrial_refractory_ms else base.atrial_refractory_ms,
    ventricular_refractory_ms: @ventricular_refractory_ms else base.ventricular_refractory_ms,
    noise_window_ms: @noise_window_ms else base.noise_window_ms,
    safety_pacing: @safety_pacing else base.safety_pacing,
  }

  if contradiction_in(changed) is some(contradiction) { fail contradiction }
  changed
}

pub const nominal: Settings = Parameters {}
