// What the scenes share. A scene runs the real main on a simulated network and clock. It calls each
// console by a name, and that console's connection is opened when it's first used.
import json
import server/scenarios { close, write_bytes }
import ../main
import ../protocol { frame }

pub const ok = `{"type":"ok","at_ms":0}`
pub const ping = `{"type":"ping"}`
pub const subscribe = `{"type":"subscribe"}`
pub const temporary_90 = `{"type":"temporary","lower_rate_bpm":90}`
pub const dense_noise = `{"type":"noise","chamber":"both","interval_ms":5,"duration_ms":9000000}`

pub fn advance_by(duration_ms: Int) -> Text {
  "\{\"type\":\"advance\",\"duration_ms\":{duration_ms}}"
}

pub fn with_server(scenario: fn()) {
  scenarios.run(main.main, settings: ["--listen", "127.0.0.1:8090", "--clock", "manual"], scenario)
}

pub fn with_real_clock(scenario: fn()) {
  scenarios.run(main.main, settings: ["--listen", "127.0.0.1:8090"], scenario)
}

// Runs a scene in which console "a" has subscribed.
pub fn with_subscriber(scenario: fn()) {
  with_server(() => {
    tell("a", subscribe)
    scenario()
  })
}

pub fn bodies_of(frames: [u8]) -> List<Text> {
  var bodies = List<Text>(), rest = frames
  while not rest.is_empty() {
    end = 2 + Size(rest.be16(0) else panic("a header was cut off"))
    bodies.push(rest[2..end].utf8_lossy())
    rest = rest[end..]
  }

  bodies
}

// Writes on the named connection, which stays open, and returns the frames that come back.
pub fn send_bytes(console: Str, bytes: [u8]) -> List<Text> {
  bodies_of(write_bytes(console, bytes, 200ms).bytes())
}

pub fn send(console: Str, request: Str) -> List<Text> { send_bytes(console, frame(request)) }

pub fn receive(console: Str) -> List<Text> { send_bytes(console, []) }

// Sends a request whose reply is all that should come back.
pub fn ask(console: Str, request: Str) -> Text {
  [reply] = send(console, request) else panic("expected exactly one frame")
  reply
}

// Sends a request that has to be accepted.
pub fn tell(console: Str, request: Str) { expect ask(console, request).starts_with(`{"type":"ok"`) }

pub fn is_refused(reply: Str, code: Str) -> Bool {
  reply.starts_with("\{\"type\":\"error\",\"code\":\"{code}\"")
}

pub fn status() -> protocol.Status {
  :status(found) = json.decode<protocol.Message>(ask("observer", `{"type":"status"}`))
    else panic("expected a status")
  found
}

// Hangs up afterward, or the observer might be dropped as silent before it's next used.
pub fn has_temporary_settings() -> Bool {
  is_held = status().temporary is not none
  close("observer")
  is_held
}

pub fn counts() -> Map<Text, Int> {
  :counters(found) = json.decode<protocol.Message>(ask("observer", `{"type":"counters"}`))
    else panic("expected counters")
  found.counts
}

// Returns the counters that aren't zero, as in "AS=2 VS=1".
pub fn counters() -> Text {
  counts().filter_map((code, n) => if n > 0 { "{code}={n}" } else { none }).join(" ")
}

// Has console "a" advance the clock, and returns its events, as in "850 AP, 1000 VP".
pub fn events_over(duration_ms: Int) -> Text {
  send("a", advance_by(duration_ms))
    .filter_map(body => match json.decode<protocol.Message>(body) {
      :event(marker) => "{marker.at_ms} {marker.label}"
      else => none
    })
    .join(", ")
}

// Checks that each event is the next one, and that each reply comes just after the events up to its
// time. Returns the events.
pub fn events_in_order(bodies: [Text]) -> List<protocol.Marker> {
  var events = List<protocol.Marker>(), replied_ms = 0
  for body in bodies {
    match json.decode<protocol.Message>(body) {
      :event(marker) => {
        expect marker.seq == events.size and marker.at_ms > replied_ms
        events.push(marker)
      }
      :ok(done) => {
        replied_ms = done.at_ms
        expect events.all(marker => marker.at_ms <= replied_ms)
      }
      else => panic("expected only events and replies")
    }
  }

  events
}
