// The pacemaker wired to the heart.
import shared_state { Visitor }
import ./event_log { EventLog }
import ./events { Label }
import ./heart { Disturbance, Heart, Rhythm, Site }
import ./pacemaker { Pacemaker }
import ./programs { ConsoleId, Programs }
import ./timing

// The longest advance makes about half this many events at most, so its own console misses none.
const log_capacity = 65_536

pub type Bench {
  started: MonotonicTime?,  // when a real clock read 0 ms, or none if the clock is manual
  pub programs: Programs = Programs(),
  pub readonly pacemaker: Pacemaker = Pacemaker(timing.nominal),
  pub readonly heart: Heart = Heart(),
  pub readonly log: EventLog = EventLog(log_capacity),
  counts: Map<Label, Int> = Map(),
  consoles_seen: Int = 0,
}

pub fn Bench.new(started: MonotonicTime?) -> Bench { Bench { started } }

pub fn Bench.visit_tables(edit self, edit visitor: Visitor) { @log.visit_tables(edit visitor) }

pub fn Bench.now_ms(self) -> Int { @pacemaker.now_ms }

pub fn Bench.new_console_id(edit self) -> ConsoleId {
  @consoles_seen += 1
  ConsoleId { number: @consoles_seen }
}

pub fn Bench.has_real_clock(self) -> Bool { @started is not none }

pub fn Bench.catch_up(edit self, now: MonotonicTime) {
  if @started is some(start) { @run_until((now - start).ms()) }
}

pub fn Bench.run_until(edit self, end_ms: Int) {
  while @now_ms() < end_ms { @step() }
}

fn Bench.step(edit self) {
  now_ms = @now_ms() + 1
  signals = @heart.step(now_ms)
  tick = @pacemaker.step(signals, @programs.wanted())
  @heart.contract(now_ms, tick.paces)
  for label in tick.labels() {
    @counts.increment(label)
    @log.add(now_ms, label)
  }
}

pub fn Bench.set_rhythm(edit self, rhythm: Rhythm) { @heart.rhythm = rhythm }

pub fn Bench.disturb(edit self, site: Site, disturbance: Disturbance) {
  @heart.disturb(@now_ms(), site, disturbance)
}

// How many events have had this label since the counters were cleared.
pub fn Bench.count(self, label: Label) -> Int { @counts.get(label) else 0 }

pub fn Bench.clear_counters(edit self) { @counts.clear() }
