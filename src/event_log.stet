// The latest events, numbered from 0. Each console reads them at its own pace, so a slow one
// delays nobody and takes no more memory.
import shared_state { Queue, Visitor }
import ./events { Label }

pub data Event { seq: Int, at_ms: Int, label: Label }

pub type EventLog {
  capacity: Size,
  kept: Queue<Event> = Queue(),
  pub readonly end_seq: Int = 0,  // the number that the next event will get
}

// The events that come next for a reader, after some that it was too late for.
pub data Batch { missed: Int, events: List<Event> }

pub fn EventLog.new(capacity: Size) -> EventLog { EventLog { capacity } }

pub fn EventLog.visit_tables(edit self, edit visitor: Visitor) { @kept.visit(edit visitor) }

pub fn EventLog.add(edit self, at_ms: Int, label: Label) {
  @kept.push_back(Event { seq: @end_seq, at_ms, label })
  @end_seq += 1
  if @kept.size() > @capacity { @kept.pop_front() }
}

// Accounts for the events in `from_seq..to_seq`, or for the first of them if more than
// `max_events` would be returned.
pub fn EventLog.read(self, from_seq: Int, to_seq: Int, max_events: Size) -> Batch {
  require 0 <= from_seq <= to_seq <= @end_seq

  oldest_seq = @end_seq - @kept.size()
  first_seq = oldest_seq.clamp(from_seq, to_seq)
  var events = List<Event>()
  for seq in first_seq..min(to_seq, first_seq + max_events) {
    events.push(@kept.get(seq - oldest_seq) else panic("every event since the oldest is kept"))
  }

  Batch { missed: first_seq - from_seq, events }
}
