// The console that the scripts in test/ and slow/ use, and the built server that it talks to.
import exec
import json
import net
import settings
import server/listener

pub fn check(holds: Bool, expectation: Str) {
  if not holds { panic("expected {expectation}") }
}

// The scripts may use this port and the next few.
pub fn first_port() -> net.Port { settings.port("PORT") else panic("PORT isn't set") }

pub fn with_server<E>(port: net.Port, clock: Str, scene: fn() fails E) {
  program = Env.get("PROGRAM") else panic("PROGRAM isn't set")
  command = exec.any_program(program, ["--listen", "127.0.0.1:{port}", "--clock", clock])
  :started(server) = exec.start(command, exec.Start { output: :pipe, error: :inherit })
    else panic("the server didn't start")
  check(Exec.stream(server, :output)?.next() is not none, "the server to start")
  scene()
  check(exec.stop(server, :term, 10s) is :exited(0), "the server to stop cleanly")
}

// It does its own framing, so that a slip in the server's can't hide itself.
pub type Client { pub readonly socket: net.Conn, connection: listener.Connection }

pub fn Client.new(port: net.Port) -> Client {
  socket = net.connect("127.0.0.1", port)
  connection = listener.wrap_outgoing(socket.id(), 30s)
  Client { socket, connection }
}

pub fn Client.send(edit self, request: Str) {
  @connection.send(concat([u16(request.size).be_bytes(), request]))
  @connection.flush()
}

pub fn Client.receive(edit self) -> json.Doc {
  size = @connection.read_exact(2).be16(0) else panic("a header has two bytes")
  json.parse(@connection.read_exact(size))
}

// Sends a request, and returns the next frame.
pub fn Client.ask(edit self, request: Str) -> json.Doc {
  @send(request)
  @receive()
}

// Sends a request that has to be accepted, and returns how many events came before its reply.
pub fn Client.tell(edit self, request: Str) -> Int {
  @send(request)
  var events = 0
  loop {
    kind = @receive().at("type").text()
    if kind == "ok" { return events }
    check(kind == "event", "an event or an ok, and not {kind}")
    events += 1
  }
}

// Returns the time of the next event with this label.
pub fn Client.wait_for(edit self, label: Str) -> Int {
  loop {
    event = @receive()
    if event.at("label").text() == label { return event.at("at_ms").int() }
  }
}
