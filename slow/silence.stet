// Checks that a silent console is dropped after a minute, even while it's still reading, and that
// one which pings is kept, however little it reads. That depends on the system's socket buffers,
// which a simulation doesn't have, and takes too long for the gate:
//
//     stet build && PROGRAM=tmp/main PORT=9000 stet run slow/silence.stet
import exec
import json
import net
import settings
import tasks

const noisy_minute_events = 24_199  // at a lower rate of 100 bpm

fn check(holds: Bool, expectation: Str) {
  if not holds { panic("expected {expectation}") }
}

fn send(socket: net.Conn, request: Str) {
  sent = Net.write(socket, concat([u16(request.size).be_bytes(), request]))
  check(sent is :sent, "a request to be sent")
}

fn read_exact(socket: net.Conn, size: Int) -> List<u8> {
  var bytes = List<u8>()
  while bytes.size < size {
    check(Net.read(socket, edit bytes, size - bytes.size) is :ok(_), "the connection to last")
  }

  bytes
}

fn receive(socket: net.Conn) -> List<u8> {
  read_exact(socket, read_exact(socket, 2).be16(0) else panic("a header has two bytes"))
}

fn ask(socket: net.Conn, request: Str) -> List<u8> {
  send(socket, request)
  receive(socket)
}

fn has_temporary_settings(port: net.Port) -> Bool {
  ask(net.connect("127.0.0.1", port), `{"type":"status"}`).contains(`"temporary":{`)
}

// The reply is small enough for the system to take at once, so no write gets stuck. It takes over
// a minute and a half to read.
fn check_silent_reader(port: net.Port) {
  holder = net.connect("127.0.0.1", port)
  send(holder, `{"type":"subscribe"}`)
  send(holder, `{"type":"temporary","lower_rate_bpm":90}`)
  send(holder, `{"type":"noise","chamber":"both","interval_ms":5,"duration_ms":60000}`)
  send(holder, `{"type":"advance","duration_ms":16000}`)

  var received = List<u8>()
  for second in 1..=63 {
    _ = tasks.sleep(1s)
    _ = Net.read(holder, edit received, 3500)
    if second == 55 {
      check(has_temporary_settings(port), "the settings to last for a minute")
    }
  }

  check(not has_temporary_settings(port), "the settings to have ended after a minute")
}

// Leaves a subscriber that holds temporary settings one noisy minute behind.
fn connect_backlogged_holder(port: net.Port) -> net.Conn {
  (holder, driver) = (net.connect("127.0.0.1", port), net.connect("127.0.0.1", port))
  _ = ask(holder, `{"type":"subscribe"}`)
  _ = ask(holder, `{"type":"temporary","lower_rate_bpm":100}`)
  _ = ask(driver, `{"type":"noise","chamber":"both","interval_ms":5,"duration_ms":60000}`)
  _ = ask(driver, `{"type":"advance","duration_ms":60000}`)
  holder
}

fn expect_event(socket: net.Conn, seq: Int) {
  check(json.parse(receive(socket)).at("seq").int() == seq, "event {seq}")
}

fn check_pinging_reader(port: net.Port) {
  holder = connect_backlogged_holder(port)
  for second in 0..150 {
    _ = tasks.sleep(1s)
    for at in 0..20 { expect_event(holder, 20 * second + at) }
    if second % 20 == 19 { send(holder, `{"type":"ping"}`) }
  }

  check(has_temporary_settings(port), "a slow reader to keep its settings")
  for seq in 3000..noisy_minute_events { expect_event(holder, seq) }
  for _ in 0..7 {
    check(receive(holder).contains(`"ok"`), "a reply to each ping")
  }

  check(ask(holder, `{"type":"status"}`).contains(`"status"`), "nothing more to be waiting")
}

fn check_pinging_without_reading(port: net.Port) {
  holder = connect_backlogged_holder(port)
  for _ in 0..4 {
    _ = tasks.sleep(20s)
    send(holder, `{"type":"ping"}`)
  }

  _ = tasks.sleep(50s)
  check(has_temporary_settings(port), "the settings to last for a minute after a ping")
  _ = tasks.sleep(20s)
  check(not has_temporary_settings(port), "the settings to have ended a minute after it")
}

fn with_server<E>(port: net.Port, scene: fn() fails E) {
  program = Env.get("PROGRAM") else panic("PROGRAM isn't set")
  command = exec.any_program(program, ["--listen", "127.0.0.1:{port}", "--clock", "manual"])
  :started(server) = exec.start(command, exec.Start { output: :pipe, error: :inherit })
    else panic("the server didn't start")
  check(Exec.stream(server, :output)?.next() is not none, "the server to start")
  scene()
  check(exec.stop(server, :term, 10s) is :exited(0), "the server to stop cleanly")
}

// A silent reader's outcome can turn on a tick of the server's clock, so eight are tried at once.
fn main() {
  first_port = settings.port("PORT") else panic("PORT isn't set")
  _ = tasks.map_index(10, i => {
    port = net.Port(Int(first_port) + i)
    with_server(port, () => match i {
      0 => check_pinging_reader(port)
      1 => check_pinging_without_reading(port)
      else => check_silent_reader(port)
    })
  })
}
