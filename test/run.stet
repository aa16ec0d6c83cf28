// Checks the built server, for what a simulation can't show: real sockets, real time and load.
import net
import ./client { Client, check, first_port, with_server }

// The longest advance of the noisiest heart, in the largest request, reaches every subscriber.
fn check_largest_advance(port: net.Port) {
  var driver = Client(port), watchers = List<Client>()
  for _ in 0..50 { watchers.push(Client(port)) }
  for edit watcher in watchers { _ = watcher.tell(`{"type":"subscribe"}`) }

  _ = driver.tell(`{"type":"subscribe"}`)
  _ = driver.tell(`{"type":"race","chamber":"both","interval_ms":101,"duration_ms":60000}`)
  _ = driver.tell(`{"type":"noise","chamber":"both","interval_ms":5,"duration_ms":60000}`)
  events = driver.tell(`{"type":"advance","duration_ms":60000}`.pad_end(4096))
  check(events > 24_000, "an event for every pulse of noise")
  for edit watcher in watchers {
    check(watcher.tell(`{"type":"ping"}`) == events, "every subscriber to get every event")
  }
}

// In real time, pacing speeds up under temporary settings, and slows when their socket closes.
fn check_dropped_connection(port: net.Port) {
  var watcher = Client(port)
  _ = watcher.tell(`{"type":"pause","chamber":"both","duration_ms":600000}`)
  _ = watcher.tell(`{"type":"subscribe"}`)
  hold_temporary_settings(port, edit watcher)

  reverted_ms = watcher.wait_for("SET")
  check(watcher.wait_for("VP") - reverted_ms == 1000, "pacing at the permanent rate")
}

fn hold_temporary_settings(port: net.Port, edit watcher: Client) {
  var holder = Client(port)
  _ = holder.tell(`{"type":"temporary","lower_rate_bpm":100}`)
  changed_ms = watcher.wait_for("SET")
  check(watcher.wait_for("VP") - changed_ms == 600, "pacing at the temporary rate")
}

// A console that hangs up and waits for the server's close leaves the way clear for the next.
fn check_reconnecting(port: net.Port) {
  for _ in 0..1000 {
    var client = Client(port), rest = List<u8>()
    _ = client.tell(`{"type":"temporary","lower_rate_bpm":80}`)
    Net.shutdown(client.socket)
    check(Net.read(client.socket, edit rest, 1) is :closed, "the server to close its side")
  }
}

fn main() {
  port = first_port()
  with_server(port, "manual", () => check_largest_advance(port))
  with_server(port, "manual", () => check_reconnecting(port))
  with_server(port, "real", () => check_dropped_connection(port))
}
