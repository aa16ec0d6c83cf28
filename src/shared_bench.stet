// The one bench that all consoles share.
import shared_state { SharedState }
import tasks
import ./bench { Bench }

pub shared port Shared = SharedState<Bench>

pub const events_added = tasks.Notify.new()

pub fn new() -> SharedState<Bench> { shared_state.new(Bench(), Bench.visit_tables) }

// Makes a change that no other console can interrupt, and wakes those that wait for events.
pub fn change<R: Owned>(action: pure fn(edit Bench) -> R) -> R {
  shared_state.change(Shared, (state, tx) => {
    end_before = state.log.end_seq
    answer = action(edit state)
    if state.log.end_seq > end_before { tx.wake_all(events_added) }
    answer
  })
}

pub fn read<R: Owned>(query: pure fn(Bench) -> R) -> R { shared_state.read(Shared, query) }
