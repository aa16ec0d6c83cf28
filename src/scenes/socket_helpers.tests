// A named console can't write without reading. So the scenes in which a console reads slowly, or
// not at all, give it a socket of its own.
import net
import server/scenarios { close, wait }
import ../protocol { frame }
import ./helpers {
  advance_by, bodies_of, counts, dense_noise, events_in_order, ping, subscribe, tell, temporary_90,
}

// Connects a console that subscribes and holds temporary settings.
pub fn connect_holder() -> net.Conn {
  socket = net.connect("127.0.0.1", 8090)
  write(socket, concat([frame(subscribe), frame(temporary_90)]))
  socket
}

pub fn write(socket: net.Conn, bytes: [u8]) { expect Net.write(socket, bytes) is :sent }

// Reads what has arrived, up to a limit, and fails the test if the connection has ended.
pub fn read_some(socket: net.Conn, edit received: List<u8>, max_bytes: Int) {
  expect Net.read_some(socket, edit received, max_bytes) is :ok(_)
}

// Reads up to the reply that has this time, and fails the test if the connection ends first.
pub fn read_until_ok(socket: net.Conn, at_ms: Int) {
  var received = List<u8>()
  while not received.ends_with("\{\"type\":\"ok\",\"at_ms\":{at_ms}}") {
    expect Net.read(socket, edit received, 65_536) is :ok(_)
  }
}

// Closes the sending side, and reads until the server closes its own.
pub fn hang_up(socket: net.Conn, edit received: List<u8>) {
  Net.shutdown(socket)
  loop {
    outcome = Net.read(socket, edit received, 65_536)
    if outcome is :closed { return }
    expect outcome is :ok(_)
  }
}

// Checks that a console which subscribed at 0 ms got every event, in order, and this many replies.
pub fn expect_whole_stream(received: [u8], replies: Int) {
  bodies = bodies_of(received)
  events = events_in_order(bodies)
  expect events.size == counts().values().sum() and bodies.size == events.size + replies
}

// Has another console run the bench through dense noise. A connection holds about three seconds of
// its events, so any more leave the server stuck writing to a subscriber that doesn't read.
pub fn flood_for(duration_ms: Int) {
  tell("b", dense_noise)
  tell("b", advance_by(duration_ms))
}

// Waits until five seconds are left of a minute, and then makes more events than a connection
// holds.
pub fn flood_late_in_the_minute() {
  wait(55s)
  flood_for(10_000)
}

// How another console advances a bench that has dense noise. All but `quiet` make more events than
// a connection holds.
pub table Traffic | advances: Int | duration_ms: Int {
  quiet           | 0             | 0
  trickle         | 5             | 1000
  flood           | 1             | 3500
  double_flood    | 1             | 7000
}

// Hangs up afterward, or that console might be dropped as silent before it's next used.
pub fn make_traffic(traffic: Traffic) {
  for _ in 0..traffic.advances { tell("b", advance_by(traffic.duration_ms)) }
  if traffic.advances > 0 { close("b") }
}

// The ways in which a console may stop sending requests.
pub table Ending     | closes_its_side: Bool {
  reverts            | true
  hangs_up           | true
  hangs_up_mid_frame | true
  falls_silent       | false
  stalls_mid_frame   | false
  babbles            | false
  sends_too_much     | false
}

pub fn Ending.last_bytes(self) -> List<u8> {
  match self {
    :reverts => frame(`{"type":"revert"}`)
    :hangs_up | :falls_silent => []
    :hangs_up_mid_frame | :stalls_mid_frame => copy frame(ping)[..5]
    :babbles => concat([frame("hello"), frame(ping)])  // That ping mustn't count.
    :sends_too_much => frame(ping.pad_end(4097))
  }
}
