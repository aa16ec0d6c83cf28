// Several consoles send random requests, and an auditor checks the rules in NOTES.md against the
// events. It knows only the requests and the events, and does its own arithmetic.
import json
import ./event_log { Event }
import ./heart { Rhythm, Site }
import ./protocol { Advance, Noise, Pause, Race, Target }
import ./timing { Changes, Parameters, Settings }

type ConsoleNumber = Int where 1 <= it <= 2
type Interval = Int where 100 <= it <= 1500
type NoiseGap = Int where 5 <= it <= 120
type Span = Int where 1 <= it <= 6000

type Action =
  | program(Settings)
  | temporary(Settings)
  | revert
  | disconnect
  | set_heart(Interval, Interval, Bool)
  | pause(Site, Span)
  | race(Site, Interval, Span)
  | noise(Site, NoiseGap, Span)
  | extra_beat(Site)

data Auditor {
  permanent: Parameters = Parameters {},
  temporary: (ConsoleNumber, Parameters)? = none,
  active: Parameters = Parameters {},
  last_atrial_ms: Int = 0,
  last_ventricular_ms: Int = 0,
  atrium_deaf_until_ms: Int = 30,
  ventricle_deaf_until_ms: Int = 100,
  setting_changes: Int = 0,
}

// Returns whether the action should be accepted.
fn Auditor.note(edit self, console: ConsoleNumber, action: Action) -> Bool {
  is_locked_out = @temporary is some((owner, _)) and owner != console
  match action {
    :program(_) if @temporary is not none => return false
    :temporary(_) | :revert if is_locked_out => return false
    :program(settings) => @permanent = settings
    :temporary(settings) => @temporary = (console, settings)
    :revert | :disconnect => if not is_locked_out { @temporary = none }
    else => {}
  }

  true
}

fn Auditor.check(edit self, event: Event) {
  at = event.at_ms
  code = event.label.code
  expect (at - @last_ventricular_ms) * @active.lower_rate_bpm <= 60_000
  if code == "AP" {
    expect (at - @last_atrial_ms) * @active.upper_rate_bpm >= 60_000
  }

  if code == "VP" {
    expect (at - @last_ventricular_ms) * @active.upper_rate_bpm >= 60_000
  }

  if code is "AS" | "AR" | "AN" | "AB" { expect (code == "AB") == (at < @atrium_deaf_until_ms) }
  if code is "VS" | "VR" | "VN" | "VB" { expect (code == "VB") == (at < @ventricle_deaf_until_ms) }
  if code == "SET" { expect at == @last_ventricular_ms }

  if code is "AP" | "AS" {
    @last_atrial_ms = at
    @deafen(
      at + @active.atrial_blanking_ms,
      if code == "AP" { at + @active.crosstalk_blanking_ms } else { 0 },
    )
  }

  if code is "VP" | "VS" {
    wanted = if @temporary is some((_, settings)) { settings } else { @permanent }
    if wanted != @active { @setting_changes += 1 }
    @active = wanted
    @last_ventricular_ms = at
    @deafen(at + @active.far_field_blanking_ms, at + @active.ventricular_blanking_ms)
  }
}

fn Auditor.deafen(edit self, atrium_until_ms: Int, ventricle_until_ms: Int) {
  @atrium_deaf_until_ms = max(@atrium_deaf_until_ms, atrium_until_ms)
  @ventricle_deaf_until_ms = max(@ventricle_deaf_until_ms, ventricle_until_ms)
}

fn all_of(settings: Settings) -> Changes { json.decode<Changes>(json.encode(settings)) }

// Returns whether the action was accepted.
fn perform(edit bench: Bench, console: ConsoleId, action: Action) -> Bool {
  request: Request = match action {
    :program(settings) => :program(all_of(settings))
    :temporary(settings) => :temporary(all_of(settings))
    :revert => :revert
    :disconnect => {
      bench.programs.release(console)
      return true
    }
    :set_heart(sinus_interval_ms, slowness, av_block) =>
      :set_heart(Rhythm { sinus_interval_ms, av_conduction_ms: slowness / 4, av_block })
    :pause(chamber, duration_ms) => :pause(Pause { chamber, duration_ms })
    :race(chamber, interval_ms, duration_ms) => :race(Race { chamber, interval_ms, duration_ms })
    :noise(chamber, interval_ms, duration_ms) => :noise(Noise { chamber, interval_ms, duration_ms })
    :extra_beat(chamber) => :extra_beat(Target { chamber })
  }

  run(edit bench, console, request) is :ok(_)
}

test "the events obey the rules, whatever consoles do" (
  steps: List<(ConsoleNumber, Action, Span)>,
) {
  set_time_limit(120s)
  var bench = Bench(started: none), auditor = Auditor {}
  for (console, action, duration_ms) in steps {
    id = ConsoleId { number: console }
    expect perform(edit bench, id, action) == auditor.note(console, action)

    from_seq = bench.log.end_seq
    expect run(edit bench, id, :advance(Advance { duration_ms })) is :ok(_)
    for event in bench.log.read(from_seq, bench.log.end_seq, 10_000).events { auditor.check(event) }

    expect (bench.now_ms() - auditor.last_ventricular_ms) * auditor.active.lower_rate_bpm < 60_000
    expect status_of(bench).active == auditor.active
    expect bench.count(:settings_changed) == auditor.setting_changes
  }
}
