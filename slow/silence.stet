// Checks that a silent console is dropped after a minute, even while it's still reading, and that
// one which pings is kept, however little it reads. That depends on the system's socket buffers,
// which a simulation doesn't have, and takes too long for the gate:
//
//     stet build && PROGRAM=tmp/main PORT=9000 stet run slow/silence.stet
import net
import tasks
import ../test/client { Client, check, first_port, with_server }

const noisy_minute_events = 24_199  // at a lower rate of 100 bpm

fn has_temporary_settings(port: net.Port) -> Bool {
  var observer = Client(port)
  observer.ask(`{"type":"status"}`).at("temporary").as_object() is not none
}

// The reply is small enough for the system to take at once, so no write gets stuck. It takes over
// a minute and a half to read, straight from the socket, since a Client reads up to 4 KB ahead.
fn check_silent_reader(port: net.Port) {
  var holder = Client(port)
  holder.send(`{"type":"subscribe"}`)
  holder.send(`{"type":"temporary","lower_rate_bpm":90}`)
  holder.send(`{"type":"noise","chamber":"both","interval_ms":5,"duration_ms":60000}`)
  holder.send(`{"type":"advance","duration_ms":16000}`)

  var received = List<u8>()
  for second in 1..=63 {
    _ = tasks.sleep(1s)
    _ = Net.read(holder.socket, edit received, 3500)
    if second == 55 {
      check(has_temporary_settings(port), "the settings to last for a minute")
    }
  }

  check(not has_temporary_settings(port), "the settings to have ended after a minute")
}

// Leaves a subscriber that holds temporary settings one noisy minute behind.
fn connect_backlogged_holder(port: net.Port) -> Client {
  var holder = Client(port), driver = Client(port)
  _ = holder.tell(`{"type":"subscribe"}`)
  _ = holder.tell(`{"type":"temporary","lower_rate_bpm":100}`)
  _ = driver.tell(`{"type":"noise","chamber":"both","interval_ms":5,"duration_ms":60000}`)
  _ = driver.tell(`{"type":"advance","duration_ms":60000}`)
  holder
}

fn expect_event(edit holder: Client, seq: Int) {
  check(holder.receive().at("seq").int() == seq, "event {seq}")
}

fn check_pinging_reader(port: net.Port) {
  var holder = connect_backlogged_holder(port)
  for second in 0..150 {
    _ = tasks.sleep(1s)
    for at in 0..20 { expect_event(edit holder, 20 * second + at) }
    if second % 20 == 19 { holder.send(`{"type":"ping"}`) }
  }

  check(has_temporary_settings(port), "a slow reader to keep its settings")
  for seq in 3000..noisy_minute_events { expect_event(edit holder, seq) }
  for _ in 0..7 {
    check(holder.receive().at("type").text() == "ok", "a reply to each ping")
  }

  last_reply = holder.ask(`{"type":"status"}`)
  check(last_reply.at("type").text() == "status", "nothing more to be waiting")
}

fn check_pinging_without_reading(port: net.Port) {
  var holder = connect_backlogged_holder(port)
  for _ in 0..4 {
    _ = tasks.sleep(20s)
    holder.send(`{"type":"ping"}`)
  }

  _ = tasks.sleep(50s)
  check(has_temporary_settings(port), "the settings to last for a minute after a ping")
  _ = tasks.sleep(20s)
  check(not has_temporary_settings(port), "the settings to have ended a minute after it")
}

// A silent reader's outcome can turn on a tick of the server's clock, so eight are tried at once.
fn main() {
  _ = tasks.map_index(10, i => {
    port = net.Port(Int(first_port()) + i)
    with_server(port, "manual", () => match i {
      0 => check_pinging_reader(port)
      1 => check_pinging_without_reading(port)
      else => check_silent_reader(port)
    })
  })
}
