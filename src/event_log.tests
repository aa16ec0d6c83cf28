type Few = Int where 1 <= it <= 5
type Step = add(Few) | read(Few)

test "a reader gets each event once and in order, or is told that it missed it" (
  capacity: Few,
  steps: List<Step>,
) {
  var log = EventLog(capacity), added = 0, next_seq = 0
  for step in steps {
    match step {
      :add(count) => for _ in 0..count {
        log.add(at_ms: 10 * added, :atrial_pace)
        added += 1
      }
      :read(max_events) => {
        batch = log.read(next_seq, added, max_events)
        expect batch.missed == max(added - next_seq - capacity, 0)
        next_seq += batch.missed
        expect batch.events.size == min(added - next_seq, max_events)
        for event in batch.events {
          expect event == Event { seq: next_seq, at_ms: 10 * next_seq, label: :atrial_pace }
          next_seq += 1
        }
      }
    }
  }
}

test "a read accounts for nothing past its end" {
  var log = EventLog(2)
  for at_ms in 0..10 { log.add(at_ms, :atrial_pace) }
  expect log.read(1, 4, 100) == Batch { missed: 3, events: [] }
  expect log.read(7, 9, 100).events.map(event => event.seq) == [8]
}
