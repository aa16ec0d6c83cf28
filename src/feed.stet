// One console's place in the event log, and the messages that move it on.
import ./event_log { Batch, Event }
import ./protocol { Gap, Marker, Message }

// A copy would let a console be told of the same events twice.
pub unique type Feed {
  // The first event that the console hasn't been told of, if it has subscribed.
  pub readonly next_seq: Int? = none,

  // Where its subscription began, and all that it has been told since.
  pub readonly first_seq: ProofOnly<Int> = proof_only(0),
  pub readonly told: ProofOnly<List<Message>> = proof_only([]),
}
  // A console that adds 1 for each event and `missed` for each gap always knows the number of the
  // next event. So none comes twice or out of order, and none is passed over without a word.
  claim every at, message in @told {
    match message {
      :event(marker) => marker.seq == @first_seq + events_covered(@told[..at])
      :gap(gap) => gap.missed > 0
      else => false
    }
  }
  claim if @next_seq is some(seq) { seq == @first_seq + events_covered(@told) }

spec fn events_covered(messages: [Message]) -> Int {
  messages.sum(message => if message is :gap(gap) { gap.missed } else { 1 })
}

spec fn is_marker_of(message: Message, event: Event) -> Bool {
  message is :event(marker)
    and marker.seq == event.seq
    and marker.at_ms == event.at_ms
    and marker.label == event.label.code
}

pub fn Feed.new() -> Feed {
  claim result.next_seq is none

  Feed {}
}

// A console that has subscribed already keeps its place.
pub fn Feed.subscribe(edit self, end_seq: Int) {
  claim if old @next_seq is none {
    @next_seq == end_seq and @told.is_empty()
  } else {
    identical(self, old self)
  }

  if @next_seq is none {
    self = Feed { next_seq: end_seq, first_seq: proof_only(end_seq) }
  }
}

pub fn Feed.unsubscribe(edit self) {
  claim @next_seq is none

  @next_seq = none
}

// Moves past a batch, and returns the messages that tell the console of it.
pub fn Feed.tell(edit self, batch: Batch) -> List<Message> {
  proved require @next_seq is some(seq) and batch.follows_on_from(seq)
  claim @told == old @told + result and @first_seq == old @first_seq
  claim old @next_seq is some(seq) and @next_seq == seq + batch.missed + batch.events.size

  // It's told of a gap just if there was one, and then of each event as it is in the log.
  spec gaps = Int(batch.missed > 0)
  claim result.size == gaps + batch.events.size
  claim if batch.missed > 0 { result[0] is :gap(gap) and gap.missed == batch.missed }
  claim every at, event in batch.events { is_marker_of(result[gaps + at], event) }

  var messages = List<Message>()
  if batch.missed > 0 { messages.push(:gap(Gap { missed: batch.missed })) }
  for event in batch.events {
    messages.push(:event(Marker { seq: event.seq, at_ms: event.at_ms, label: event.label.code }))
  }

  @next_seq = @next_seq.map(seq => seq + batch.missed + batch.events.size)
  @told = proof_only(@told + messages)
  messages
}
