// Several consoles send random requests, and an auditor checks the rules in NOTES.md against the
// events. It knows only the requests and the events, and does its own arithmetic.
import json
import random { Rng }
import ./event_log { Event }
import ./events { Pulses }
import ./heart { Heart, Rhythm, Site }
import ./model { Model, paces, senses }
import ./protocol { Advance, Noise, Pause, Race, Target }
import ./timing { Changes, Mode, Parameters, Settings }

type ConsoleNumber = Int where 1 <= it <= 2
type Interval = Int where 100 <= it <= 1500
type NoiseGap = Int where 5 <= it <= 120
type Span = Int where 1 <= it <= 6000

type Action =
  | program(Settings)
  | temporary(Settings)
  | revert
  | disconnect
  | set_heart(Interval, Interval, Bool)
  | pause(Site, Span)
  | race(Site, Interval, Span)
  | noise(Site, NoiseGap, Span)
  | extra_beat(Site)
  | calm(Site)

data Auditor {
  permanent: Parameters = Parameters {},
  temporary: (ConsoleNumber, Parameters)? = none,
  active: Parameters = Parameters {},
  previous: Parameters = Parameters {},  // what was active in the cycle before
  last_atrial_ms: Int = 0,
  last_ventricular_ms: Int = 0,
  cycle_start_ms: Int = 0,
  atrium_deaf_until_ms: Int = 30,
  ventricle_deaf_until_ms: Int = 100,
  setting_changes: Int = 0,
}

// Returns whether the action should be accepted.
fn Auditor.note(edit self, console: ConsoleNumber, action: Action) -> Bool {
  is_locked_out = @temporary is some((owner, _)) and owner != console
  match action {
    :program(_) if @temporary is not none => return false
    :temporary(_) | :revert if is_locked_out => return false
    :program(settings) => @permanent = settings
    :temporary(settings) => @temporary = (console, settings)
    :revert | :disconnect => if not is_locked_out { @temporary = none }
    else => {}
  }

  true
}

fn Auditor.wanted(self) -> Parameters {
  if @temporary is some((_, settings)) { settings } else { @permanent }
}

fn Auditor.check(edit self, event: Event) {
  at = event.at_ms
  code = event.label.code
  expect (at - @cycle_start_ms) * @active.lower_rate_bpm <= 60_000
  if code == "AP" {
    expect paces(@active, 'a')
    expect (at - @last_atrial_ms) * @active.upper_rate_bpm >= 60_000
  }

  if code == "VP" {
    expect paces(@active, 'v')
    expect (at - @last_ventricular_ms) * @active.upper_rate_bpm >= 60_000
  }

  if code is "AS" | "AR" | "AN" | "AB" { expect (code == "AB") == (at < @atrium_deaf_until_ms) }
  if code is "VS" | "VX" | "VR" | "VN" | "VB" {
    expect (code == "VB") == (at < @ventricle_deaf_until_ms)
  }

  if code == "VX" {
    expect @active.safety_pacing and @active.pacing_mode is :ddd | :ddi
  }

  if code == "SET" { expect at == @cycle_start_ms }

  // A ventricular signal can follow the `AS` that ended a cycle, in the same millisecond.
  labeling = if at == @cycle_start_ms { @previous } else { @active }
  if code is "AS" | "AR" | "AN" | "AB" | "AU" { expect (code != "AU") == senses(labeling, 'a') }
  if code is "VS" | "VR" | "VN" | "VB" | "VU" { expect (code != "VU") == senses(labeling, 'v') }

  cycle_enders = if paces(@active, 'v') { ["VP", "VS"] } else { ["AP", "AS"] }
  if cycle_enders.has(code) { @end_cycle(at) }
  if code is "AP" | "AS" {
    @last_atrial_ms = at
    @deafen(
      at + @active.atrial_blanking_ms,
      if code == "AP" { at + @active.crosstalk_blanking_ms } else { 0 },
    )
  }

  if code is "VP" | "VS" {
    @last_ventricular_ms = at
    @deafen(at + @active.far_field_blanking_ms, at + @active.ventricular_blanking_ms)
  }
}

fn Auditor.end_cycle(edit self, at: Int) {
  wanted = @wanted()
  if wanted != @active { @setting_changes += 1 }
  if wanted.pacing_mode != @active.pacing_mode {
    @last_atrial_ms = at
    @last_ventricular_ms = at
    @deafen(at + wanted.far_field_blanking_ms, at + wanted.ventricular_blanking_ms)
    if not paces(wanted, 'v') { @deafen(at + wanted.atrial_blanking_ms, 0) }
  }

  @previous = replace(edit @active, wanted)
  @cycle_start_ms = at
}

fn Auditor.deafen(edit self, atrium_until_ms: Int, ventricle_until_ms: Int) {
  @atrium_deaf_until_ms = max(@atrium_deaf_until_ms, atrium_until_ms)
  @ventricle_deaf_until_ms = max(@ventricle_deaf_until_ms, ventricle_until_ms)
}

fn all_of(settings: Settings) -> Changes { json.decode<Changes>(json.encode(settings)) }

// Returns whether the action was accepted.
fn perform(edit bench: Bench, console: ConsoleId, action: Action) -> Bool {
  request: Request = match action {
    :program(settings) => :program(all_of(settings))
    :temporary(settings) => :temporary(all_of(settings))
    :revert => :revert
    :disconnect => {
      bench.programs.release(console)
      return true
    }
    :set_heart(sinus_interval_ms, slowness, av_block) =>
      :set_heart(Rhythm { sinus_interval_ms, av_conduction_ms: slowness / 4, av_block })
    :pause(chamber, duration_ms) => :pause(Pause { chamber, duration_ms })
    :race(chamber, interval_ms, duration_ms) => :race(Race { chamber, interval_ms, duration_ms })
    :noise(chamber, interval_ms, duration_ms) => :noise(Noise { chamber, interval_ms, duration_ms })
    :extra_beat(chamber) => :extra_beat(Target { chamber })
    :calm(chamber) => :calm(Target { chamber })
  }

  run(edit bench, console, request) is :ok(_)
}

// The model pacemaker, wired to a heart of its own, says what every event has to be.
data Twin { now_ms: Int = 0, heart: Heart = Heart(), pacemaker: Model = Model {} }

fn Twin.note(edit self, action: Action) {
  match action {
    :set_heart(sinus_interval_ms, slowness, av_block) => @heart.rhythm = Rhythm {
      sinus_interval_ms,
      av_conduction_ms: slowness / 4,
      av_block,
    }
    :pause(site, span) => @heart.disturb(@now_ms, site, :pause(span))
    :race(site, interval, span) => @heart.disturb(@now_ms, site, :race(interval, span))
    :noise(site, gap, span) => @heart.disturb(@now_ms, site, :noise(gap, span))
    :extra_beat(site) => @heart.disturb(@now_ms, site, :extra_beat)
    :calm(site) => @heart.disturb(@now_ms, site, :calm)
    :program(_) | :temporary(_) | :revert | :disconnect => {}
  }
}

// Returns the events, as in "850 AP".
fn Twin.advance(edit self, duration_ms: Int, wanted: Parameters) -> List<Text> {
  var events = List<Text>()
  for _ in 0..duration_ms {
    @now_ms += 1
    codes = @pacemaker.step(@heart.step(@now_ms), wanted)
    @heart.contract(@now_ms, Pulses { atrium: codes.has("AP"), ventricle: codes.has("VP") })
    for code in codes { events.push("{@now_ms} {code}") }
  }

  events
}

// Returns the bench as the steps have left it.
fn audit(steps: [(ConsoleNumber, Action, Span)]) -> Bench {
  var bench = Bench(started: none), auditor = Auditor {}, twin = Twin {}
  for (console, action, duration_ms) in steps {
    id = ConsoleId { number: console }
    expect perform(edit bench, id, action) == auditor.note(console, action)
    twin.note(action)

    from_seq = bench.log.end_seq
    expect run(edit bench, id, :advance(Advance { duration_ms })) is :ok(_)
    events = bench.log.read(from_seq, bench.log.end_seq, 10_000).events
    for event in events { auditor.check(event) }
    expect events.map(event => "{event.at_ms} {event.label.code}")
      == twin.advance(duration_ms, auditor.wanted())

    expect (bench.now_ms() - auditor.cycle_start_ms) * auditor.active.lower_rate_bpm < 60_000
    expect status_of(bench).active == auditor.active
    expect status_of(bench).mode.name == twin.pacemaker.mode_code()
    expect bench.count(:settings_changed) == auditor.setting_changes
  }

  bench
}

test "the events obey the rules, whatever consoles do" (
  steps: List<(ConsoleNumber, Action, Span)>,
) {
  set_time_limit(120s)
  _ = audit(steps)
}

// Draws each parameter evenly from its whole range, where generated ones lean toward the ends.
fn draw_settings(edit rng: Rng, modes: [Mode]) -> Settings {
  loop {
    drawn = Parameters {
      pacing_mode: modes[rng.below(modes.size)],
      lower_rate_bpm: 30 + rng.below(146),
      upper_rate_bpm: 50 + rng.below(161),
      mode_switch_rate_bpm: 100 + rng.below(201),
      av_delay_ms: 30 + rng.below(321),
      atrial_blanking_ms: 10 + rng.below(191),
      far_field_blanking_ms: 10 + rng.below(191),
      ventricular_blanking_ms: 10 + rng.below(191),
      crosstalk_blanking_ms: 10 + rng.below(191),
      atrial_refractory_ms: 100 + rng.below(401),
      ventricular_refractory_ms: 100 + rng.below(401),
      noise_window_ms: 10 + rng.below(91),
      safety_pacing: rng.below(2) == 0,
    }

    if Settings.of(drawn) is some(settings) { return settings }
  }
}

fn draw_session(seed: u64, rounds: Int, modes: [Mode]) -> List<(ConsoleNumber, Action, Span)> {
  var rng = random.new(seed), steps = List<(ConsoleNumber, Action, Span)>()
  for _ in 0..rounds {
    round: List<Action> = [
      :program(draw_settings(edit rng, modes)),
      :set_heart(300 + rng.below(1200), 100 + rng.below(1400), rng.below(2) == 0),
      :race(:atrium, 100 + rng.below(400), 6000),
      :noise(Site.all[rng.below(3)], 5 + rng.below(116), 1 + rng.below(3000)),
      :temporary(draw_settings(edit rng, modes)),
      :race(:ventricle, 100 + rng.below(900), 1 + rng.below(3000)),
      :pause(Site.all[rng.below(3)], 1 + rng.below(6000)),
      :extra_beat(Site.all[rng.below(3)]),
      :calm(Site.all[rng.below(3)]),
      // A slow heart that conducts quickly answers an atrial pace in or near the safety window.
      :set_heart(1500, 100 + rng.below(400), false),
      :disconnect,
    ]
    for action in round { steps.push((1, action, 1 + rng.below(4000))) }
  }

  steps
}

// Nothing makes a generated session reach every label, so these long ones check that they do.
test "the events obey the rules through races and noise, at settings from all over their ranges" {
  set_time_limit(120s)
  bench = audit(draw_session(each(1, 2, 3, 4), rounds: 20, modes: [:ddd]))
  for label in Label.all {
    count = bench.count(label)
    expect if label is :atrial_unsensed | :ventricular_unsensed { count == 0 } else { count >= 3 }
  }
}

test "they obey them in every mode too, and across changes of mode" {
  set_time_limit(120s)
  bench = audit(draw_session(each(1, 2, 3, 4), rounds: 100, modes: Mode.all))
  for label in Label.all { expect bench.count(label) >= 1 }
}
