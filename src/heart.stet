// A made-up heart. Its atrium beats steadily, each beat reaches the ventricle after a delay, and
// every pace captures. A tester can disturb either chamber.
import json { Json }
import ./events { Pulses }

// An atrial beat isn't conducted this soon after a ventricular one, so a racing atrium gets only
// some of its beats through.
const conduction_recovery_ms = 200

pub type Milliseconds = Int where it >= 1
pub type BeatInterval = Int where it >= 100
pub type NoiseInterval = Int where it >= 5

// How the heart behaves while nothing disturbs it.
pub data Rhythm {
  sinus_interval_ms: BeatInterval = 800,
  av_conduction_ms: Milliseconds = 140,
  av_block: Bool = false,  // No atrial beat reaches the ventricle.
}

pub Rhythm is Json

pub type Site = atrium | ventricle | both

pub type Disturbance =
  | pause(duration_ms: Milliseconds)
  | race(interval_ms: BeatInterval, duration_ms: Milliseconds)
  | noise(interval_ms: NoiseInterval, duration_ms: Milliseconds)
  | extra_beat
  | calm

// A stretch of time with evenly spaced pulses, or with none. It begins just after `start_ms`.
data Episode { start_ms: Int = 0, duration_ms: Int = 0, interval_ms: Milliseconds? = none }

fn Episode.covers(self, now_ms: Int) -> Bool { now_ms - @start_ms <= @duration_ms }

fn Episode.has_pulse(self, now_ms: Int) -> Bool {
  @covers(now_ms) and @interval_ms is some(interval) and (now_ms - @start_ms) % interval == 0
}

data Chamber {
  last_beat_ms: Int = 0,
  arrhythmia: Episode = Episode {},  // a pause or a race, which replaces the normal beats
  noise: Episode = Episode {},
  has_extra_beat: Bool = false,
}

fn Chamber.disturb(edit self, start_ms: Int, disturbance: Disturbance) {
  match disturbance {
    :pause(duration_ms) => @arrhythmia = Episode { start_ms, duration_ms }
    :race(interval_ms, duration_ms) => @arrhythmia = Episode { start_ms, duration_ms, interval_ms }
    :noise(interval_ms, duration_ms) => @noise = Episode { start_ms, duration_ms, interval_ms }
    :extra_beat => @has_extra_beat = true
    :calm => self = Chamber { last_beat_ms: @last_beat_ms }
  }
}

// Returns whether the chamber beats by itself in this millisecond.
fn Chamber.step(edit self, now_ms: Int, is_due: Bool) -> Bool {
  if replace(edit @has_extra_beat, false) { return true }
  if @arrhythmia.covers(now_ms) { @arrhythmia.has_pulse(now_ms) } else { is_due }
}

pub type Heart {
  pub rhythm: Rhythm = Rhythm {},
  atrium: Chamber = Chamber {},
  ventricle: Chamber = Chamber {},
  conducting_since_ms: Int? = none,  // when the beat that's on its way to the ventricle set out
}

pub fn Heart.new() -> Heart { Heart {} }

// The disturbance begins in the millisecond after `now_ms`.
pub fn Heart.disturb(edit self, now_ms: Int, site: Site, disturbance: Disturbance) {
  if site is :atrium | :both { @atrium.disturb(now_ms, disturbance) }
  if site is :ventricle | :both { @ventricle.disturb(now_ms, disturbance) }
}

// Runs one millisecond, and returns the signals on the leads, where noise looks just like a beat.
pub fn Heart.step(edit self, now_ms: Int) -> Pulses {
  is_sinus_due = now_ms - @atrium.last_beat_ms >= @rhythm.sinus_interval_ms
  has_arrived = @conducting_since_ms is some(since) and now_ms - since >= @rhythm.av_conduction_ms
  if has_arrived { @conducting_since_ms = none }

  beats = Pulses {
    atrium: @atrium.step(now_ms, is_sinus_due),
    ventricle: @ventricle.step(now_ms, has_arrived),
  }

  @contract(now_ms, beats)
  Pulses {
    atrium: beats.atrium or @atrium.noise.has_pulse(now_ms),
    ventricle: beats.ventricle or @ventricle.noise.has_pulse(now_ms),
  }
}

// Makes the chambers beat, whether by themselves or because they were paced.
pub fn Heart.contract(edit self, now_ms: Int, beats: Pulses) {
  if beats.ventricle {
    @ventricle.last_beat_ms = now_ms
    @conducting_since_ms = none
  }

  if beats.atrium {
    @atrium.last_beat_ms = now_ms
    if @can_conduct(now_ms) { @conducting_since_ms = now_ms }
  }
}

fn Heart.can_conduct(self, now_ms: Int) -> Bool {
  not @rhythm.av_block
    and @conducting_since_ms is none
    and now_ms - @ventricle.last_beat_ms >= conduction_recovery_ms
}
