// A second pacemaker, written from README.md and NOTES.md for tests to compare with. It runs
// stopwatches and countdowns where the real one compares times, and shares no code with it.
import ./events { Pulses }
import ./timing { Parameters }

data Lead {
  blanking_left: Int,
  since_beat: Int = 0,
  quiet_for: Int = 1000,  // This is negative while blanking holds the noise window open.
}

fn Lead.count_time(edit self) {
  @blanking_left -= 1
  @since_beat += 1
  @quiet_for += 1
}

// Returns the second letter of the signal's label.
fn Lead.sense(edit self, is_refractory: Bool, settings: Parameters) -> Text {
  if @blanking_left > 0 { return "B" }
  if replace(edit @quiet_for, 0) < settings.noise_window_ms { return "N" }
  if is_refractory { "R" } else { "S" }
}

fn Lead.blank(edit self, duration_ms: Int, settings: Parameters) {
  @blanking_left = max(@blanking_left, duration_ms)
  if @quiet_for < settings.noise_window_ms { @quiet_for = -@blanking_left }
}

// A mode's first letter is the chamber that it paces, and its second the one that it senses. That's
// "a" or "v", or else "d" for both or "o" for neither.
pub fn paces(settings: Parameters, chamber: u8) -> Bool {
  [chamber, 'd'].has(settings.pacing_mode.name[0])
}

pub fn senses(settings: Parameters, chamber: u8) -> Bool {
  [chamber, 'd'].has(settings.pacing_mode.name[1])
}

pub data Model {
  active: Parameters = Parameters {},
  atrium: Lead = Lead { blanking_left: 30 },
  ventricle: Lead = Lead { blanking_left: 100 },
  has_atrium_beaten: Bool = false,
  av_delay_left: Int? = none,
  safety_window_left: Int = 0,
  owes_safety_pace: Bool = false,
  since_own_beat: Int = 0,
  score: Int = 0,
  is_switched: Bool = false,
}

// Runs one millisecond, and returns the codes of its events.
pub fn Model.step(edit self, signals: Pulses, wanted: Parameters) -> List<Text> {
  @atrium.count_time()
  @ventricle.count_time()
  @since_own_beat += 1
  @av_delay_left = @av_delay_left.map(left => left - 1)
  @safety_window_left -= 1

  if paces(@active, 'v') {
    @step_ventricular(signals, wanted)
  } else {
    @step_atrial(signals, wanted)
  }
}

fn Model.step_atrial(edit self, signals: Pulses, wanted: Parameters) -> List<Text> {
  var codes = List<Text>()
  if signals.atrium and senses(@active, 'a') {
    codes.push("A" + @atrium.sense(@atrium.since_beat < @active.atrial_refractory_ms, @active))
  } else if signals.atrium {
    codes.push("AU")
  }

  if signals.ventricle { codes.push("VU") }
  if not codes.has("AS") and @is_wait_up(@atrium.since_beat) {
    codes.push("AP")
    @ventricle.blank(wanted.crosstalk_blanking_ms, wanted)
  }

  if codes.has("AS") or codes.has("AP") {
    @atrium.since_beat = 0
    @atrium.blank(wanted.atrial_blanking_ms, wanted)
    @take_up(wanted, edit codes)
  }

  codes
}

fn Model.step_ventricular(edit self, signals: Pulses, wanted: Parameters) -> List<Text> {
  was_switched = @is_switched
  cycle_ms = @ventricle.since_beat
  var codes = List<Text>()
  if signals.atrium { codes.push(@sense_atrium()) }
  if signals.ventricle { codes.push(@sense_ventricle()) }

  if not codes.has("VS") {
    if paces(@active, 'a')
        and not @has_atrium_beaten
        and @is_wait_up(cycle_ms + @active.av_delay_ms)
        and @may_pace(@atrium) {
      codes.push("AP")
      @beat_atrium()
      @ventricle.blank(@active.crosstalk_blanking_ms, @active)
      @add_to_score(-1)
      if @active.safety_pacing { @safety_window_left = 110 }
    }

    is_av_delay_up = @av_delay_left is some(left) and left <= 0
    is_wanted_early = is_av_delay_up or (@owes_safety_pace and @safety_window_left <= 0)
    if @is_wait_up(cycle_ms) or (is_wanted_early and @may_pace(@ventricle)) { codes.push("VP") }
  }

  if @is_switched != was_switched {
    codes.push(if @is_switched { "MS_ON" } else { "MS_OFF" })
  }

  if codes.has("VS") or codes.has("VP") {
    @take_up(wanted, edit codes)
    @beat_ventricle()
  }

  codes
}

pub fn Model.mode_code(self) -> Text {
  if @is_switched { "ddi" } else { @active.pacing_mode.name }
}

fn Model.is_wait_up(self, wait_ms: Int) -> Bool { (wait_ms + 1) * @active.lower_rate_bpm > 60_000 }

fn Model.may_pace(self, lead: Lead) -> Bool { lead.since_beat * @active.upper_rate_bpm >= 60_000 }

fn Model.sense_ventricle(edit self) -> Text {
  if not senses(@active, 'v') { return "VU" }
  code = "V" + @ventricle.sense(@ventricle.since_beat < @active.ventricular_refractory_ms, @active)
  if code != "VS" or @safety_window_left <= 0 { return code }
  @owes_safety_pace = true
  "VX"
}

fn Model.sense_atrium(edit self) -> Text {
  if not senses(@active, 'a') { return "AU" }
  is_refractory = @has_atrium_beaten or @ventricle.since_beat < @active.atrial_refractory_ms
  code = "A" + @atrium.sense(is_refractory, @active)
  if code is "AS" | "AR" {
    is_fast = replace(edit @since_own_beat, 0) * @active.mode_switch_rate_bpm < 60_000
    @add_to_score(if is_fast { 1 } else if code == "AR" and not @is_switched { 0 } else { -1 })
  }

  if code == "AS" {
    @beat_atrium()
    @av_delay_left = @active.av_delay_ms
  }

  if @mode_code() == "ddi" { @av_delay_left = none }
  code
}

fn Model.add_to_score(edit self, points: Int) {
  if @active.pacing_mode is not :ddd { return }
  @score = (@score + points).clamp(0, 8)
  if @score is 0 | 8 { @is_switched = @score == 8 }
}

fn Model.take_up(edit self, wanted: Parameters, edit codes: List<Text>) {
  is_new_mode = wanted.pacing_mode != @active.pacing_mode
  if is_new_mode and @is_switched { codes.push("MS_OFF") }
  if wanted != @active { codes.push("SET") }
  @active = wanted
  if is_new_mode { @start_afresh() }
}

fn Model.start_afresh(edit self) {
  if not paces(@active, 'v') { @beat_atrium() }
  @beat_ventricle()
  @atrium.since_beat = 0
  @since_own_beat = 0
  @score = 0
  @is_switched = false
}

fn Model.beat_atrium(edit self) {
  @has_atrium_beaten = true
  @atrium.since_beat = 0
  @atrium.blank(@active.atrial_blanking_ms, @active)
}

fn Model.beat_ventricle(edit self) {
  @has_atrium_beaten = false
  @av_delay_left = none
  @safety_window_left = 0
  @owes_safety_pace = false
  @ventricle.since_beat = 0
  @ventricle.blank(@active.ventricular_blanking_ms, @active)
  @atrium.blank(@active.far_field_blanking_ms, @active)
}
