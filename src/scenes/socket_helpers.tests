// A named console can't write without reading. So the scenes in which a console reads slowly, or
// not at all, give it a socket of its own.
import net
import server/scenarios { wait }
import ../protocol { frame }
import ./helpers {
  advance_by, bodies_of, counts, dense_noise, events_in_order, subscribe, tell, temporary_90,
}

pub type Ending =
  | reverts
  | hangs_up
  | hangs_up_mid_frame
  | falls_silent
  | stalls_mid_frame
  | babbles

// Connects a console that subscribes and holds temporary settings.
pub fn connect_holder() -> net.Conn {
  socket = net.connect("127.0.0.1", 8090)
  write(socket, concat([frame(subscribe), frame(temporary_90)]))
  socket
}

pub fn write(socket: net.Conn, bytes: [u8]) { expect Net.write(socket, bytes) is :sent }

// Reads what has arrived, up to a limit, and fails the test if the connection has ended.
pub fn read_some(socket: net.Conn, edit received: List<u8>, max_bytes: Int) {
  expect Net.read_some(socket, edit received, max_bytes) is :ok(_)
}

// Reads up to the reply that has this time, and fails the test if the connection ends first.
pub fn read_until_ok(socket: net.Conn, at_ms: Int) {
  var received = List<u8>()
  while not received.ends_with("\{\"type\":\"ok\",\"at_ms\":{at_ms}}") {
    expect Net.read(socket, edit received, 65_536) is :ok(_)
  }
}

// Closes the sending side, and reads until the server closes its own.
pub fn hang_up(socket: net.Conn, edit received: List<u8>) {
  Net.shutdown(socket)
  loop {
    outcome = Net.read(socket, edit received, 65_536)
    if outcome is :closed { return }
    expect outcome is :ok(_)
  }
}

// Checks that a console which subscribed at 0 ms got every event, in order, and this many replies.
pub fn expect_whole_stream(received: [u8], replies: Int) {
  bodies = bodies_of(received)
  events = events_in_order(bodies)
  expect events.size == counts().values().sum() and bodies.size == events.size + replies
}

// Has another console run the bench through dense noise. A connection holds about three seconds of
// its events, so any more leave the server stuck writing to a subscriber that doesn't read.
pub fn flood_for(duration_ms: Int) {
  tell("b", dense_noise)
  tell("b", advance_by(duration_ms))
}

// Waits until five seconds are left of a minute, and then makes more events than a connection
// holds.
pub fn flood_late_in_the_minute() {
  wait(55s)
  flood_for(10_000)
}
