// Frames that are split, too long or not JSON, and requests that make no sense.
import server/scenarios { wait, write_bytes }
import ../protocol { frame }
import ./helpers {
  advance_by, ask, bodies_of, is_refused, ok, ping, send_bytes, status, with_server,
}
import ./socket_helpers { connect_holder, expect_whole_stream, flood_for, hang_up, write }

with scenarios

test "a frame is answered once it's whole, however it's split" {
  with_server(() => {
    bytes = concat([frame(ping), frame(ping), frame(ping)])
    expect send_bytes("a", bytes[..1]).is_empty()
    expect send_bytes("a", bytes[1..5]).is_empty()
    expect send_bytes("a", bytes[5..40]) == [ok, ok]
    expect send_bytes("a", bytes[40..]) == [ok]
  })
}

test "a request may have 4096 bytes, and no more" {
  with_server(() => {
    expect ask("a", ping.pad_end(4096)) == ok
    expect ask("a", ping.pad_end(4097)) == `{"type":"goodbye","reason":"too_long"}`
  })
}

test "JSON that isn't a request is refused, and the connection stays open" {
  with_server(() => {
    for request in [`{"type":"dance"}`, `{"type":"ping","loudly":true}`, "[]", "7"] {
      expect is_refused(ask("a", request), "bad_request")
    }

    expect ask("a", ping) == ok
  })
}

test "a number that's out of range is refused by name" {
  with_server(() => {
    reply = ask("a", advance_by(each(-1, 0, 60_001)))
    expect is_refused(reply, "bad_request") and reply.contains("duration_ms")
    expect status().at_ms == 0
  })
}

test "a frame that isn't JSON ends the connection" {
  with_server(() => {
    reply = write_bytes("a", concat([frame(each("", "hello")), frame(ping)]), 200ms)
    expect bodies_of(reply.bytes()) == [`{"type":"goodbye","reason":"not_json"}`]
    expect reply.is_closed()
  })
}

test "requests that come before a bad frame are all answered, even from behind a stuck write" {
  with_server(() => {
    socket = connect_holder()
    flood_for(each(1, 5000))
    (bad, reason) = each(("hello", "not_json"), (ping.pad_end(4097), "too_long"))
    write(socket, concat([frame(ping), frame(ping), frame(bad), frame(ping)]))
    wait(1s)

    var received = List<u8>()
    hang_up(socket, edit received)
    goodbye = frame("\{\"type\":\"goodbye\",\"reason\":\"{reason}\"}")
    expect received.ends_with(goodbye)
    expect_whole_stream(received[..received.size - goodbye.size], replies: 4)
  })
}
