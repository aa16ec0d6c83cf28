// What goes over the wire. A frame is a two-byte, big-endian size, and then that many bytes, which
// hold one JSON object.
import json { Json }

pub const header_size = 2
pub const max_request_size = 4096

pub data NoFields {}
pub type Request = ping(NoFields)
pub Request is Json { tag = :member("type") }

// Each request gets one `ok` or `error`. A `goodbye` is the last frame of a connection.
pub type Message = ok | error(Refusal) | goodbye(Goodbye)
pub Message is Json { tag = :member("type") }

pub type RefusalCode = bad_request
pub data Refusal { code: RefusalCode, message: Text }

pub type GoodbyeReason = too_long | not_json | silent | full | shutdown
pub data Goodbye { reason: GoodbyeReason }

pub fn parse_request(body: [u8]) -> Request fails Refusal {
  json.decode_strict<Request>(body) catch e { fail Refusal { code: :bad_request, message: "{e}" } }
}

pub fn is_json(body: [u8]) -> Bool {
  _ = json.parse(body) catch _ { return false }
  true
}

pub fn frame(body: [u8]) -> List<u8> {
  var bytes = List<u8>()
  bytes.put_be16(u16(body.size))
  bytes.extend(body)
  bytes
}

pub fn Message.framed(self) -> List<u8> { frame(json.encode(self)) }
