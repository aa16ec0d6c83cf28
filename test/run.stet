// Checks the built server, for what a simulation can't show: real sockets, real time and load.
import exec
import net
import settings

fn main() {
  program = Env.get("PROGRAM") else panic("PROGRAM isn't set")
  port = settings.port("PORT") else panic("PORT isn't set")
  command = exec.any_program(program, ["--listen", "127.0.0.1:{port}", "--clock", "manual"])
  :started(server) = exec.start(command, exec.Start { output: :pipe, error: :inherit })
    else panic("the server didn't start")
  if Exec.stream(server, :output)?.next() is none { panic("the server didn't start") }

  console = net.connect("127.0.0.1", port)
  console.add(concat(["\0\x0f", `{"type":"ping"}`]))
  if not (console.next() else []).ends_with(`{"type":"ok","at_ms":0}`) {
    panic("no reply to a ping")
  }

  if exec.stop(server, :term, 10s) is not :exited(0) { panic("the server didn't stop cleanly") }
}
