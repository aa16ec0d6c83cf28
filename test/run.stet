// Checks the built server, for what a simulation can't show: real sockets, real time and load.
import exec
import json
import net
import settings
import tasks
import server/listener

fn check(holds: Bool, expectation: Str) {
  if not holds { panic("expected {expectation}") }
}

type Client { socket: net.Conn, connection: listener.Connection }

fn Client.new(port: net.Port) -> Client {
  socket = net.connect("127.0.0.1", port)
  connection = listener.wrap_outgoing(socket.id(), 30s)
  Client { socket, connection }
}

fn Client.receive(edit self) -> json.Doc {
  size = @connection.read_exact(2).be16(0) else panic("a header has two bytes")
  json.parse(@connection.read_exact(size))
}

// Sends a request that has to be accepted, and returns how many events came before its reply.
fn Client.tell(edit self, request: Str) -> Int {
  @connection.send(concat([u16(request.size).be_bytes(), request]))
  var events = 0
  loop {
    kind = @receive().at("type").text()
    if kind == "ok" { return events }
    check(kind == "event", "an event or an ok, and not {kind}")
    events += 1
  }
}

// Returns the time of the next event with this label.
fn Client.wait_for(edit self, label: Str) -> Int {
  loop {
    event = @receive()
    if event.at("label").text() == label { return event.at("at_ms").int() }
  }
}

fn with_server<E>(port: net.Port, clock: Str, scene: fn() fails E) {
  program = Env.get("PROGRAM") else panic("PROGRAM isn't set")
  command = exec.any_program(program, ["--listen", "127.0.0.1:{port}", "--clock", clock])
  :started(server) = exec.start(command, exec.Start { output: :pipe, error: :inherit })
    else panic("the server didn't start")
  check(Exec.stream(server, :output)?.next() is not none, "the server to start")
  scene()
  check(exec.stop(server, :term, 10s) is :exited(0), "the server to stop cleanly")
}

// The longest advance of the noisiest heart, in the largest request, reaches every subscriber.
fn check_largest_advance(port: net.Port) {
  var driver = Client(port), watchers = List<Client>()
  for _ in 0..50 { watchers.push(Client(port)) }
  for edit watcher in watchers { _ = watcher.tell(`{"type":"subscribe"}`) }

  _ = driver.tell(`{"type":"subscribe"}`)
  _ = driver.tell(`{"type":"race","chamber":"both","interval_ms":101,"duration_ms":60000}`)
  _ = driver.tell(`{"type":"noise","chamber":"both","interval_ms":5,"duration_ms":60000}`)
  events = driver.tell(`{"type":"advance","duration_ms":60000}`.pad_end(4096))
  check(events > 24_000, "an event for every pulse of noise")
  for edit watcher in watchers {
    check(watcher.tell(`{"type":"ping"}`) == events, "every subscriber to get every event")
  }
}

// In real time, pacing speeds up under temporary settings, and slows when their socket closes.
fn check_dropped_connection(port: net.Port) {
  var watcher = Client(port)
  _ = watcher.tell(`{"type":"pause","chamber":"both","duration_ms":600000}`)
  _ = watcher.tell(`{"type":"subscribe"}`)
  hold_temporary_settings(port, edit watcher)

  reverted_ms = watcher.wait_for("SET")
  check(watcher.wait_for("VP") - reverted_ms == 1000, "pacing at the permanent rate")
}

fn hold_temporary_settings(port: net.Port, edit watcher: Client) {
  var holder = Client(port)
  _ = holder.tell(`{"type":"temporary","lower_rate_bpm":100}`)
  changed_ms = watcher.wait_for("SET")
  check(watcher.wait_for("VP") - changed_ms == 600, "pacing at the temporary rate")
}

// A console that hangs up and waits for the server's close leaves the way clear for the next.
fn check_reconnecting(port: net.Port) {
  for _ in 0..1000 {
    var client = Client(port), rest = List<u8>()
    _ = client.tell(`{"type":"temporary","lower_rate_bpm":80}`)
    Net.shutdown(client.socket)
    check(Net.read(client.socket, edit rest, 1) is :closed, "the server to close its side")
  }
}

fn main() {
  port = settings.port("PORT") else panic("PORT isn't set")
  with_server(port, "manual", () => check_largest_advance(port))
  with_server(port, "manual", () => check_reconnecting(port))
  with_server(port, "real", () => check_dropped_connection(port))
}
