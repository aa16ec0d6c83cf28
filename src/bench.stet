// The pacemaker wired to the heart.
part bench_rates

import shared_state { Visitor }
import ./event_log { Event, EventLog }
import ./events { Label, Pulses }
import ./heart { Disturbance, Heart, Rhythm, Site }
import ./pacemaker { Pacemaker, Tick }
import ./programs { ConsoleId, Programs }
import ./timing { Settings, is_faster_than, is_slower_than }

// The longest advance makes about half this many events at most, so its own console misses none.
const log_capacity = 65_536

// One millisecond of the pacemaker's life, which only proofs keep.
pub spec data Step {
  before: Pacemaker,
  signals: Pulses,
  next_settings: Settings,
  tick: Tick,
  after: Pacemaker,
}

spec fn Step.reports(self) -> [(Int, Label)] {
  @tick.labels_due().map(label => (@after.now_ms, label))
}

spec fn are_counts_of(counts: Map<Label, Int>, log: EventLog, from_seq: Int) -> Bool {
  0 <= from_seq <= log.end_seq and every label: Label {
    (counts.get(label) else 0) == log.count_from(from_seq, label)
  }
}

pub type Bench {
  started: MonotonicTime?,  // when a real clock read 0 ms, or none if the clock is manual
  pub programs: Programs = Programs(),
  pub readonly pacemaker: Pacemaker = Pacemaker(timing.nominal),
  pub readonly heart: Heart = Heart(),
  pub readonly log: EventLog = EventLog(log_capacity),
  counts: Map<Label, Int> = Map(),
  consoles_seen: Int = 0,
  pub readonly steps: ProofOnly<List<Step>> = proof_only([]),
  pub readonly counted_from_seq: ProofOnly<Int> = proof_only(0),
}
  // A subscriber may fall as far behind as README.md says.
  claim @log.capacity == 65_536

  // No console's id is used again.
  claim every method { @consoles_seen >= old @consoles_seen }

  // The pacemaker has run one step for each millisecond, and nothing else has ever touched it.
  claim @steps.size == @pacemaker.now_ms
  claim every at, step in @steps {
    step.after.now_ms == at + 1
      and step.before.stepped(step.signals, step.next_settings) == (step.after, step.tick)
  }
  claim every at in 1..@steps.size { @steps[at].before == @steps[at - 1].after }
  claim @pacemaker
    == if @steps.last() is some(step) { step.after } else { Pacemaker(timing.nominal) }

  // Time passes in no other way.
  claim every pub method except [run_until, catch_up] { @steps == old @steps }

  // No cycle outlasts the lower rate's interval.
  claim not is_slower_than(
    @pacemaker.settings.lower_rate_bpm,
    @pacemaker.now_ms + 1 - @pacemaker.cycle_began_ms(),
  )

  // The events are just what it did, in order, and at the times when it did it.
  claim @log.reports() == @steps.flat_map(step => step.reports())

  // So a console never sees a pace follow any beat of its chamber faster than the upper rate.
  claim keeps_upper_rate(@log.history, @steps, @pacemaker)

  // Each counter is the number of such events since the counters were last cleared.
  claim are_counts_of(@counts, @log, @counted_from_seq)
  claim every method except [clear_counters] { @counted_from_seq == old @counted_from_seq }

// No earlier step was altered, and each one since was handed the settings that were wanted.
pub spec fn Bench.has_run_on_from(self, earlier: Bench) -> Bool {
  earlier.steps.is_prefix_of(@steps) and every at in earlier.steps.size..@steps.size {
    @steps[at].next_settings == earlier.programs.wanted()
  }
}

// The wanted settings are active if a cycle has begun since, and otherwise the old ones are.
spec fn Bench.has_taken_up_settings_since(self, earlier: Bench) -> Bool {
  if @pacemaker.cycle_began_ms() > earlier.pacemaker.now_ms {
    @pacemaker.settings == earlier.programs.wanted()
  } else {
    @pacemaker.settings == earlier.pacemaker.settings
      and @pacemaker.cycle_began_ms() == earlier.pacemaker.cycle_began_ms()
  }
}

pub fn Bench.new(started: MonotonicTime?) -> Bench { Bench { started } }

pub fn Bench.visit_tables(edit self, edit visitor: Visitor) { @log.visit_tables(edit visitor) }

pub fn Bench.now_ms(self) -> Int { @pacemaker.now_ms }

pub fn Bench.new_console_id(edit self) -> ConsoleId {
  claim old @consoles_seen < result.number <= @consoles_seen

  @consoles_seen += 1
  ConsoleId { number: @consoles_seen }
}

pub fn Bench.has_real_clock(self) -> Bool { @started is not none }

pub fn Bench.catch_up(edit self, now: MonotonicTime) {
  claim if @started is some(start) {
    @now_ms() == max((old self).now_ms(), (now - start).ms())
  } else {
    identical(self, old self)
  }

  claim @has_run_on_from(old self) and @programs == old @programs

  if @started is some(start) { @run_until((now - start).ms()) }
}

pub fn Bench.run_until(edit self, end_ms: Int) {
  claim @now_ms() == max((old self).now_ms(), end_ms)
  claim @has_run_on_from(old self) and @programs == old @programs

  // The wanted settings take effect when the cycle ends, which is within two seconds.
  claim @has_taken_up_settings_since(old self)
  claim if end_ms >= (old self).now_ms() + 2000 { @pacemaker.settings == @programs.wanted() }

  while @now_ms() < end_ms {
    // The prover can find these by itself, but takes twenty seconds to.
    invariant (old self).now_ms() <= @now_ms() <= max((old self).now_ms(), end_ms)
    invariant @has_taken_up_settings_since(old self)

    @step()
  }
}

fn Bench.step(edit self) {
  claim @now_ms() == (old self).now_ms() + 1
  claim @has_run_on_from(old self) and @programs == old @programs
  claim @has_taken_up_settings_since(old self)

  now_ms = @now_ms() + 1
  signals = @heart.step(now_ms)
  next_settings = @programs.wanted()
  spec before = @pacemaker
  tick = @pacemaker.step(signals, next_settings)
  spec step = Step { before, signals, next_settings, tick, after: @pacemaker }
  @steps = proof_only(@steps + [step])
  @heart.contract(now_ms, tick.paces)
  record(edit @log, edit @counts, @counted_from_seq, now_ms, tick.labels())
  proof step_keeps_upper_rate(old @log.history, old @steps, step, @log.history)
}

fn record(
  edit log: EventLog,
  edit counts: Map<Label, Int>,
  counted_from_seq: ProofOnly<Int>,
  at_ms: Int,
  labels: [Label],
) {
  proved require are_counts_of(counts, log, counted_from_seq)
  claim are_counts_of(counts, log, counted_from_seq)
  claim log.capacity == old log.capacity
  claim log.reports() == (old log).reports() + labels.map(label => (at_ms, label))
  claim is_extended_by(old log.history, at_ms, labels, log.history)

  for label in labels {
    counts.increment(label)
    log.add(at_ms, label)
  }
}

pub fn Bench.set_rhythm(edit self, rhythm: Rhythm) { @heart.rhythm = rhythm }

pub fn Bench.disturb(edit self, site: Site, disturbance: Disturbance) {
  @heart.disturb(@now_ms(), site, disturbance)
}

// How many events have had this label since the counters were cleared.
pub fn Bench.count(self, label: Label) -> Int {
  claim result == @log.count_from(@counted_from_seq, label)

  @counts.get(label) else 0
}

pub fn Bench.clear_counters(edit self) {
  claim @counted_from_seq == @log.end_seq

  @counts.clear()
  @counted_from_seq = proof_only(@log.end_seq)
}
