// Checks that a silent console is dropped after a minute, even while it's still reading. That
// depends on the system's socket buffers, which a simulation doesn't have, and takes too long for
// the gate:
//
//     stet build && PROGRAM=tmp/main PORT=9000 stet run slow/silence.stet
import exec
import net
import settings
import tasks

fn check(holds: Bool, expectation: Str) {
  if not holds { panic("expected {expectation}") }
}

fn send(socket: net.Conn, request: Str) {
  sent = Net.write(socket, concat([u16(request.size).be_bytes(), request]))
  check(sent is :sent, "a request to be sent")
}

fn has_temporary_settings(port: net.Port) -> Bool {
  socket = net.connect("127.0.0.1", port)
  send(socket, `{"type":"status"}`)
  var reply = List<u8>()
  while not reply.contains(`"heart"`) {
    check(Net.read(socket, edit reply, 4096) is :ok(_), "a status")
  }

  reply.contains(`"temporary":{`)
}

// The reply is small enough for the system to take at once, so no write gets stuck. It takes over
// a minute and a half to read.
fn check_slow_reader(port: net.Port) {
  holder = net.connect("127.0.0.1", port)
  send(holder, `{"type":"subscribe"}`)
  send(holder, `{"type":"temporary","lower_rate_bpm":90}`)
  send(holder, `{"type":"noise","chamber":"both","interval_ms":5,"duration_ms":60000}`)
  send(holder, `{"type":"advance","duration_ms":16000}`)

  var received = List<u8>()
  for second in 1..=63 {
    _ = tasks.sleep(1s)
    _ = Net.read(holder, edit received, 3500)
    if second == 55 {
      check(has_temporary_settings(port), "the settings to last for a minute")
    }
  }

  check(not has_temporary_settings(port), "the settings to have ended after a minute")
}

fn check_server_at(port: net.Port) {
  program = Env.get("PROGRAM") else panic("PROGRAM isn't set")
  command = exec.any_program(program, ["--listen", "127.0.0.1:{port}", "--clock", "manual"])
  :started(server) = exec.start(command, exec.Start { output: :pipe, error: :inherit })
    else panic("the server didn't start")
  check(Exec.stream(server, :output)?.next() is not none, "the server to start")
  check_slow_reader(port)
  check(exec.stop(server, :term, 10s) is :exited(0), "the server to stop cleanly")
}

// The outcome can turn on a tick of the server's clock, so eight servers are tried at once.
fn main() {
  port = settings.port("PORT") else panic("PORT isn't set")
  _ = tasks.map_index(8, i => check_server_at(net.Port(Int(port) + i)))
}
