// The pacemaker wired to the heart.
import shared_state { Visitor }
import ./event_log { EventLog }
import ./events { Label, Pulses }
import ./heart { Disturbance, Heart, Rhythm, Site }
import ./pacemaker { Pacemaker, Tick }
import ./programs { ConsoleId, Programs }
import ./timing { Settings }

// The longest advance makes about half this many events at most, so its own console misses none.
const log_capacity = 65_536

// One millisecond of the pacemaker's life, which only proofs keep.
pub spec data Step {
  before: Pacemaker,
  signals: Pulses,
  next_settings: Settings,
  tick: Tick,
  after: Pacemaker,
}

spec fn Step.reports(self) -> [(Int, Label)] {
  @tick.labels_due().map(label => (@after.now_ms, label))
}

pub type Bench {
  started: MonotonicTime?,  // when a real clock read 0 ms, or none if the clock is manual
  pub programs: Programs = Programs(),
  pub readonly pacemaker: Pacemaker = Pacemaker(timing.nominal),
  pub readonly heart: Heart = Heart(),
  pub readonly log: EventLog = EventLog(log_capacity),
  counts: Map<Label, Int> = Map(),
  consoles_seen: Int = 0,
  pub readonly steps: ProofOnly<List<Step>> = proof_only([]),
  pub readonly counted_from_seq: ProofOnly<Int> = proof_only(0),
}
  // The pacemaker has run one step for each millisecond, and nothing else has ever touched it.
  claim @steps.size == @pacemaker.now_ms
  claim every at, step in @steps {
    step.after.now_ms == at + 1
      and step.before.stepped(step.signals, step.next_settings) == (step.after, step.tick)
  }
  claim every at in 1..@steps.size { @steps[at].before == @steps[at - 1].after }
  claim @pacemaker
    == if @steps.last() is some(step) { step.after } else { Pacemaker(timing.nominal) }

  // The events are just what it did, in order, and at the times when it did it.
  claim @log.reports() == @steps.flat_map(step => step.reports())

  // Each counter is the number of such events since the counters were last cleared.
  claim 0 <= @counted_from_seq <= @log.end_seq
  claim every label: Label {
    (@counts.get(label) else 0) == @log.count_from(@counted_from_seq, label)
  }
  claim every method except [clear_counters] { @counted_from_seq == old @counted_from_seq }

pub fn Bench.new(started: MonotonicTime?) -> Bench { Bench { started } }

pub fn Bench.visit_tables(edit self, edit visitor: Visitor) { @log.visit_tables(edit visitor) }

pub fn Bench.now_ms(self) -> Int { @pacemaker.now_ms }

pub fn Bench.new_console_id(edit self) -> ConsoleId {
  @consoles_seen += 1
  ConsoleId { number: @consoles_seen }
}

pub fn Bench.has_real_clock(self) -> Bool { @started is not none }

pub fn Bench.catch_up(edit self, now: MonotonicTime) {
  if @started is some(start) { @run_until((now - start).ms()) }
}

pub fn Bench.run_until(edit self, end_ms: Int) {
  while @now_ms() < end_ms { @step() }
}

fn Bench.step(edit self) {
  now_ms = @now_ms() + 1
  signals = @heart.step(now_ms)
  next_settings = @programs.wanted()
  spec before = @pacemaker
  tick = @pacemaker.step(signals, next_settings)
  @steps = proof_only(@steps + [Step { before, signals, next_settings, tick, after: @pacemaker }])
  @heart.contract(now_ms, tick.paces)
  spec earlier = @log.reports()
  labels = tick.labels()
  for done, label in labels {
    invariant @log.reports() == earlier + labels[..done].map(each => (now_ms, each))
    invariant 0 <= @counted_from_seq <= @log.end_seq
    invariant every each: Label {
      (@counts.get(each) else 0) == @log.count_from(@counted_from_seq, each)
    }

    @counts.increment(label)
    @log.add(now_ms, label)
  }
}

pub fn Bench.set_rhythm(edit self, rhythm: Rhythm) { @heart.rhythm = rhythm }

pub fn Bench.disturb(edit self, site: Site, disturbance: Disturbance) {
  @heart.disturb(@now_ms(), site, disturbance)
}

// How many events have had this label since the counters were cleared.
pub fn Bench.count(self, label: Label) -> Int {
  claim result == @log.count_from(@counted_from_seq, label)

  @counts.get(label) else 0
}

pub fn Bench.clear_counters(edit self) {
  claim @counted_from_seq == @log.end_seq

  @counts.clear()
  @counted_from_seq = proof_only(@log.end_seq)
}
