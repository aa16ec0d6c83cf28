// The one bench that all consoles share, and the clock that drives it.
import shared_state { SharedState }
import tasks
import ./bench { Bench }

// How often a real clock's events are published. Their times are exact whatever this is.
const publish_interval = 10ms

pub shared port Shared = SharedState<Bench>

pub const events_added = tasks.Notify.new()

pub type ClockKind = real | manual

pub fn new(clock: ClockKind) -> SharedState<Bench> {
  started = if clock is :real { Clock.monotonic() } else { none }
  shared_state.new(Bench(started), Bench.visit_tables)
}

// Makes a change that no other console can interrupt, and wakes those that wait for events. The
// bench catches up with a real clock first, so that a change never reaches into the past.
pub fn change<R: Owned>(action: pure fn(edit Bench) -> R) -> R {
  shared_state.change(Shared, (state, tx) => {
    end_before = state.log.end_seq
    state.catch_up(Clock.monotonic())
    answer = action(edit state)
    if state.log.end_seq > end_before { tx.wake_all(events_added) }
    answer
  })
}

pub fn read<R: Owned>(query: pure fn(Bench) -> R) -> R { shared_state.read(Shared, query) }

// Keeps the heart beating between requests.
pub fn keep_time() {
  if not read(state => state.has_real_clock()) { return }
  while tasks.sleep(publish_interval) is :woke {
    change(_ => {})
  }
}
