// What goes over the wire. A frame is a two-byte, big-endian size, and then that many bytes, which
// hold one JSON object.
import json { Json }
import ./heart { BeatInterval, Milliseconds, NoiseInterval, Rhythm, Site }
import ./timing { Changes, Mode, Parameters }

const header_size = 2
const max_request_size = 4096

pub type Request =
  | ping
  | status
  | counters
  | clear_counters
  | subscribe
  | unsubscribe
  | program(Changes)
  | temporary(Changes)
  | revert
  | advance(Advance)
  | set_heart(Rhythm)
  | pause(Pause)
  | race(Race)
  | noise(Noise)
  | extra_beat(Target)
  | calm(Target)

pub Request is Json { tag = :member("type") }

// An advance holds up the other consoles while it runs, so one request covers a minute at most.
pub type AdvanceDuration = Int where 1 <= it <= 60_000

pub data Advance { duration_ms: AdvanceDuration }
pub data Pause { chamber: Site, duration_ms: Milliseconds }
pub data Race { chamber: Site, interval_ms: BeatInterval, duration_ms: Milliseconds }
pub data Noise { chamber: Site, interval_ms: NoiseInterval = 20, duration_ms: Milliseconds }
pub data Target { chamber: Site }

// Each request gets exactly one of the first four. A `goodbye` is a connection's last frame.
pub type Message =
  | ok(Done)
  | status(Status)
  | counters(Counters)
  | error(Refusal)
  | event(Marker)
  | gap(Gap)
  | goodbye(Goodbye)

pub Message is Json { tag = :member("type") }

pub data Done { at_ms: Int }
pub data Marker { seq: Int, at_ms: Int, label: Text }
pub data Gap { missed: Int }
pub data Counters { at_ms: Int, counts: Map<Text, Int> }

pub data Status {
  at_ms: Int,
  mode: Mode,
  active: Parameters,
  pending: Bool,  // Other settings are waiting for the cycle to end.
  permanent: Parameters,
  temporary: Parameters?,
  heart: Rhythm,
}

pub type RefusalCode = bad_request | contradiction | temporary_in_use | clock_is_real
pub data Refusal { code: RefusalCode, message: Text }

pub type GoodbyeReason = too_long | not_json | silent | full | shutdown
pub data Goodbye { reason: GoodbyeReason }

pub fn parse_request(body: [u8]) -> Request fails Refusal {
  json.decode_strict<Request>(body) catch e { fail Refusal { code: :bad_request, message: "{e}" } }
}

pub fn is_json(body: [u8]) -> Bool {
  any_valid_json = json.Options { allow_duplicates: true, keep_deeper_raw: true }
  _ = json.parse_with(body, any_valid_json) catch _ { return false }
  true
}

pub fn frame(body: [u8]) -> List<u8> {
  var bytes = List<u8>()
  bytes.put_be16(u16(body.size))
  bytes.extend(body)
  bytes
}

pub fn frame_size(body: [u8]) -> Int { header_size + body.size }

pub type FirstFrame = whole(body: [u8]) | unfinished | too_long

// Looks at the start of what a console has sent. A frame is too long as soon as its header says so.
pub fn first_frame(input: [u8]) -> FirstFrame {
  size = input.be16(0) else return :unfinished
  if size > max_request_size { return :too_long }
  body = input.slice(header_size, header_size + Int(size)) else return :unfinished
  :whole(body)
}

pub fn Message.framed(self) -> List<u8> { frame(json.encode(self)) }
