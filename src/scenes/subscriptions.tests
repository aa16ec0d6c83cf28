// The events that a subscriber is sent, and their order among its replies.
import json
import tasks
import server/scenarios { write_bytes_until }
import ../events { Label }
import ../protocol { frame }
import ./helpers {
  advance_by, bodies_of, counters, dense_noise, events_in_order, ping, receive, send, send_bytes,
  subscribe, tell, with_server, with_subscriber,
}

with scenarios

test "a subscriber gets the events since it subscribed, before the reply that they precede" {
  with_server(() => {
    tell("a", advance_by(800))
    tell("a", subscribe)
    tell("b", subscribe)
    events: List<Text> = [
      `{"type":"event","seq":1,"at_ms":940,"label":"VS"}`,
      `{"type":"event","seq":2,"at_ms":1600,"label":"AS"}`,
    ]
    expect send("a", advance_by(800)) == [events[0], events[1], `{"type":"ok","at_ms":1600}`]
    expect receive("b") == events

    tell("b", `{"type":"unsubscribe"}`)
    expect send("a", advance_by(140)).size == 2
    expect receive("b").is_empty()
  })
}

test "a console that comes back to its subscription skips the events between, with no gap" {
  with_subscriber(() => {
    expect send("a", advance_by(1000)) == [
      `{"type":"event","seq":0,"at_ms":800,"label":"AS"}`,
      `{"type":"event","seq":1,"at_ms":940,"label":"VS"}`,
      `{"type":"ok","at_ms":1000}`,
    ]

    tell("a", `{"type":"unsubscribe"}`)
    tell("a", advance_by(1000))
    tell("a", `{"type":"clear_counters"}`)
    tell("a", subscribe)
    expect send("a", advance_by(1000)) == [
      `{"type":"event","seq":4,"at_ms":2400,"label":"AS"}`,
      `{"type":"event","seq":5,"at_ms":2540,"label":"VS"}`,
      `{"type":"ok","at_ms":3000}`,
    ]

    expect counters() == "AS=1 VS=1"
  })
}

test "events go on while a request is half sent" {
  with_server(() => {
    tell("a", subscribe)
    expect send_bytes("a", frame(ping)[..5]).is_empty()
    tell("b", advance_by(1000))
    expect receive("a").size == 2
    expect send_bytes("a", frame(ping)[5..]) == [`{"type":"ok","at_ms":1000}`]
  })
}

test "subscribers that advance at once all get the same events, which add up to the counters" {
  with_server(() => {
    tell("observer", `{"type":"noise","chamber":"both","interval_ms":70,"duration_ms":60000}`)
    for i in 0..3 { tell("console-{i}", subscribe) }

    // Subscribing again mustn't lose a console its place.
    streams = simulate(only: [], () => tasks.map_index(3, i => {
      requests = [advance_by(300 + i), subscribe, advance_by(500), ping]
      send_bytes("console-{i}", requests.flat_map(request => frame(request)))
    }))

    seen = List.filled_by(3, i => events_in_order(streams[i] + receive("console-{i}")))
    expect seen[0].size > 60 and seen[1] == seen[0] and seen[2] == seen[0]
    expect counters()
      == Label.all
        .filter_map(label => {
          n = seen[0].count(marker => marker.label == label.code)
          if n > 0 { "{label.code}={n}" } else { none }
        })
        .join(" ")
  })
}

test "a subscriber that stops reading delays nobody, and is told how many events it missed" {
  set_time_limit(120s)
  with_server(() => {
    tell("slow", subscribe)
    tell("a", dense_noise)
    for _ in 0..4 { tell("a", advance_by(60_000)) }

    var next_seq = 0, gaps = 0, last_ms = 0
    for body in bodies_of(write_bytes_until("slow", [], 5s, _ => false).bytes()) {
      match json.decode<protocol.Message>(body) {
        :event(marker) => {
          expect marker.seq == next_seq and marker.at_ms >= last_ms
          next_seq += 1
          last_ms = marker.at_ms
        }
        :gap(gap) => {
          next_seq += gap.missed
          gaps += 1
        }
        else => panic("expected only events and gaps")
      }
    }

    expect gaps > 0 and last_ms == 240_000
  })
}
