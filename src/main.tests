// These tests run the real main on a simulated network and clock.
import server/scenarios { checkpoint, send_sigterm, wait, write_bytes }
import ./protocol { frame }

with scenarios

const ok = `{"type":"ok"}`
const ping = `{"type":"ping"}`

fn with_server(scenario: fn()) {
  scenarios.run(main, settings: ["--listen", "127.0.0.1:8090"], scenario)
}

fn bodies_of(frames: [u8]) -> List<Text> {
  var bodies = List<Text>(), rest = frames
  while not rest.is_empty() {
    end = 2 + Size(rest.be16(0) else panic("a header was cut off"))
    bodies.push(rest[2..end].utf8_lossy())
    rest = rest[end..]
  }

  bodies
}

// Writes on the named connection, which stays open, and returns the frames that come back.
fn send_bytes(console: Str, bytes: [u8]) -> List<Text> {
  bodies_of(write_bytes(console, bytes, 200ms).bytes())
}

fn send(console: Str, request: Str) -> List<Text> { send_bytes(console, frame(request)) }

fn receive(console: Str) -> List<Text> { send_bytes(console, []) }

// Sends a request whose reply is all that should come back.
fn ask(console: Str, request: Str) -> Text {
  [reply] = send(console, request) else panic("expected exactly one frame")
  reply
}

fn is_refused(reply: Str, code: Str) -> Bool {
  reply.starts_with("\{\"type\":\"error\",\"code\":\"{code}\"")
}

test "a frame is answered once it's whole, however it's split" {
  with_server(() => {
    bytes = concat([frame(ping), frame(ping), frame(ping)])
    expect send_bytes("a", bytes[..1]).is_empty()
    expect send_bytes("a", bytes[1..5]).is_empty()
    expect send_bytes("a", bytes[5..40]) == [ok, ok]
    expect send_bytes("a", bytes[40..]) == [ok]
  })
}

test "JSON that isn't a request is refused, and the connection stays open" {
  with_server(() => {
    for request in [`{"type":"dance"}`, `{"type":"ping","loudly":true}`, "[]", "7"] {
      expect is_refused(ask("a", request), "bad_request")
    }

    expect ask("a", ping) == ok
  })
}

test "a frame that isn't JSON ends the connection" {
  with_server(() => {
    reply = write_bytes("a", concat([frame(each("", "hello")), frame(ping)]), 200ms)
    expect bodies_of(reply.bytes()) == [`{"type":"goodbye","reason":"not_json"}`]
    expect reply.is_closed()
  })
}

test "a request may have 4096 bytes, and no more" {
  with_server(() => {
    expect ask("a", ping.pad_end(4096)) == ok
    expect ask("a", ping.pad_end(4097)) == `{"type":"goodbye","reason":"too_long"}`
  })
}

test "a console that's silent for a minute is disconnected" {
  with_server(() => {
    expect ask("a", ping) == ok
    wait(59s)
    expect ask("a", ping) == ok
    wait(61s)
    expect receive("a") == [`{"type":"goodbye","reason":"silent"}`]
  })
}

test "a shutdown doesn't wait for an idle console" {
  with_server(() => {
    expect ask("a", ping) == ok
    since = checkpoint()
    send_sigterm()
    expect since.exit_codes() == [0]
    expect receive("a") == [`{"type":"goodbye","reason":"shutdown"}`]
  })
}
