// The latest events, numbered from 0. Each console reads them at its own pace, so a slow one
// delays nobody and takes no more memory.
import shared_state { Table, Visitor }
import ./events { Label }

pub data Event { seq: Int, at_ms: Int, label: Label }

pub type EventLog {
  pub readonly capacity: Size,
  kept: Table<Int, Event> = Table(),  // by number
  pub readonly end_seq: Int = 0,  // the number that the next event will get
  pub readonly history: ProofOnly<List<Event>> = proof_only([]),  // every event, even if it's gone
}
  claim @history.size == @end_seq
  claim every seq, event in @history { event.seq == seq }

  // It keeps the latest events, and no others.
  claim every seq: Int {
    if max(@end_seq - @capacity, 0) <= seq < @end_seq {
      @kept.get(seq) == @history[seq]
    } else {
      @kept.get(seq) is none
    }
  }

// The time and the label of every event so far.
pub spec fn EventLog.reports(self) -> [(Int, Label)] {
  @history.map(event => (event.at_ms, event.label))
}

// How many events have had this label, from the one with this number on.
pub spec fn EventLog.count_from(self, seq: Int, label: Label) -> Int {
  require 0 <= seq <= @end_seq

  @history[seq..].count(event => event.label == label)
}

// The events that come next for a reader, after some that it was too late for.
pub data Batch { missed: Int, events: List<Event> }

pub spec fn Batch.follows_on_from(self, seq: Int) -> Bool {
  @missed >= 0 and every at, event in @events { event.seq == seq + @missed + at }
}

pub fn EventLog.new(capacity: Size) -> EventLog { EventLog { capacity } }

pub fn EventLog.visit_tables(edit self, edit visitor: Visitor) { @kept.visit(edit visitor) }

pub fn EventLog.add(edit self, at_ms: Int, label: Label) {
  claim @history == old @history + [Event { seq: old @end_seq, at_ms, label }]
  claim @reports() == (old self).reports() + [(at_ms, label)]
  claim every seq in 0..=old @end_seq {
    every each: Label {
      @count_from(seq, each) == (old self).count_from(seq, each) + Int(each == label)
    }
  }

  event = Event { seq: @end_seq, at_ms, label }
  @kept.put(event.seq, event)
  @kept.remove(event.seq - @capacity)
  @history = proof_only(@history + [event])
  @end_seq += 1
}

// Accounts for the events in `from_seq..to_seq`, or for the first of them if more than
// `max_events` would be returned.
pub fn EventLog.read(self, from_seq: Int, to_seq: Int, max_events: Size) -> Batch {
  require 0 <= from_seq <= to_seq <= @end_seq

  // Only those that are more than the capacity behind are missed. The rest come in order.
  claim result.missed == max(min(@end_seq - @capacity, to_seq) - from_seq, 0)
  claim result.events
    == @history[from_seq + result.missed..min(to_seq, from_seq + result.missed + max_events)]
  claim result.follows_on_from(from_seq)

  first_seq = (@end_seq - @capacity).clamp(from_seq, to_seq)
  var events = List<Event>()
  for seq in first_seq..min(to_seq, first_seq + max_events) { events.push(@kept.at(seq)) }

  Batch { missed: first_seq - from_seq, events }
}
