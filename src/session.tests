import sim
import tasks
import ./shared_bench { Shared }
import ./timing { Changes }

fn has_temporary_settings() -> Bool {
  shared_bench.read(bench => bench.programs.temporary is not none)
}

// No request can make the server panic, and claims don't cover a panic, so this makes its own.
test "a session that panics is released" with Shared = shared_bench.new(:manual) {
  sim.allow_panics(1)
  console = ConsoleId { number: 1 }
  shared_bench.change(bench => {
    _ = commands.run(edit bench, console, :temporary(Changes { lower_rate_bpm: 90 }))
  })

  expect has_temporary_settings()

  tasks.isolated(() => {
    _session = Session { console }
    panic("on purpose")
  }) catch _ {}

  expect not has_temporary_settings()
}
