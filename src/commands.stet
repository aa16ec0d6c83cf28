// What each request does to the bench, and what it's answered with.
import ./bench { Bench }
import ./events { Label }
import ./programs { ConsoleId, Rejection }
import ./protocol { Counters, Done, Message, Refusal, RefusalCode, Request, Status }

spec fn refusal_due(bench: Bench, console: ConsoleId, request: Request) -> RefusalCode? {
  programs = bench.programs
  match request {
    :program(_) if programs.temporary is not none => :temporary_in_use
    :temporary(_) | :revert if not programs.is_open_to(console) => :temporary_in_use
    :program(changes) | :temporary(changes)
      if not changes.over(programs.wanted()).is_consistent() => :contradiction
    :advance(_) if bench.has_real_clock() => :clock_is_real
    else => none
  }
}

spec fn refusal_code_in(reply: Message) -> RefusalCode? {
  if reply is :error(refusal) { refusal.code } else { none }
}

spec fn is_true_reply(reply: Message, bench: Bench, request: Request) -> Bool {
  match reply {
    :status(status) => request is :status
      and status.at_ms == bench.pacemaker.now_ms
      and status.mode == bench.pacemaker.mode()
      and status.active == bench.pacemaker.settings
      and status.permanent == bench.programs.permanent
      and status.temporary == bench.programs.temporary?.settings
      and status.pending == (status.active != (status.temporary else status.permanent))
      and status.heart == bench.heart.rhythm
    :counters(counters) => request is :counters
      and counters.at_ms == bench.pacemaker.now_ms
      and every label: Label {
        counters.counts.get(label.code) == bench.log.count_from(bench.counted_from_seq, label)
      }
    :ok(done) => request is not :status | :counters and done.at_ms == bench.pacemaker.now_ms
    :error(_) => true
    :event(_) | :gap(_) | :goodbye(_) => false
  }
}

pub fn run(edit bench: Bench, console: ConsoleId, request: Request) -> Message {
  // A refused request alters nothing.
  claim if result is :error(_) { identical(bench, old bench) }

  // No request reaches the pacemaker except by letting time pass.
  claim request is :advance(_) or bench.pacemaker == old bench.pacemaker
  claim bench.has_run_on_from(old bench)
  claim if request is :advance(advance) and result is :ok(_) {
    bench.now_ms() == (old bench).now_ms() + advance.duration_ms
  }

  claim request is :program(_) or bench.programs.permanent == old bench.programs.permanent

  // A console can't alter another's temporary settings.
  claim if old bench.programs.temporary is some(held) and held.owner != console {
    bench.programs == old bench.programs
  }

  // A request is refused only for the reasons that README.md gives, and with their codes.
  claim refusal_code_in(result) == refusal_due(old bench, console, request)

  // One that's accepted does just what it asks to the settings.
  spec before = old bench.programs
  claim result is :error(_) or match request {
    :program(changes) => bench.programs.permanent == changes.over(before.permanent)
      and bench.programs.temporary is none
    :temporary(changes) => bench.programs.temporary is some(held)
      and held.owner == console
      and held.settings == changes.over(before.wanted())
    :revert => bench.programs.temporary is none
    else => bench.programs == before
  }

  // What a console reads is true of the bench, and reading it alters nothing.
  claim if request is :status | :counters { identical(bench, old bench) }
  claim is_true_reply(result, bench, request)

  // Only `clear_counters` clears them.
  claim bench.counted_from_seq
    == if request is :clear_counters { bench.log.end_seq } else { old bench.counted_from_seq }

  carry_out(edit bench, console, request) catch rejection { :error(refusal_for(rejection)) }
}

fn carry_out(edit bench: Bench, console: ConsoleId, request: Request) -> Message fails Rejection {
  match request {
    :ping | :subscribe | :unsubscribe => {}  // These only concern the connection.
    :status => return :status(status_of(bench))
    :counters => return :counters(counters_of(bench))
    :clear_counters => bench.clear_counters()
    :program(changes) => bench.programs.change_permanent(changes)
    :temporary(changes) => bench.programs.change_temporary(console, changes)
    :revert => bench.programs.revert(console)
    :advance(_) if bench.has_real_clock() => return :error(Refusal {
      code: :clock_is_real,
      message: "only a server that was started with --clock manual can be advanced",
    })
    :advance(advance) => bench.run_until(bench.now_ms() + advance.duration_ms)
    :set_heart(rhythm) => bench.set_rhythm(rhythm)
    :pause(pause) => bench.disturb(pause.chamber, :pause(pause.duration_ms))
    :race(race) => bench.disturb(race.chamber, :race(race.interval_ms, race.duration_ms))
    :noise(noise) => bench.disturb(noise.chamber, :noise(noise.interval_ms, noise.duration_ms))
    :extra_beat(target) => bench.disturb(target.chamber, :extra_beat)
    :calm(target) => bench.disturb(target.chamber, :calm)
  }

  :ok(Done { at_ms: bench.now_ms() })
}

fn refusal_for(rejection: Rejection) -> Refusal {
  match rejection {
    :contradictory(found) => Refusal { code: :contradiction, message: found.explanation }
    :temporary_in_use => Refusal {
      code: :temporary_in_use,
      message: "the console that made the temporary settings has to revert them first",
    }
  }
}

fn status_of(bench: Bench) -> Status {
  Status {
    at_ms: bench.now_ms(),
    mode: bench.pacemaker.mode(),
    active: bench.pacemaker.settings,
    pending: bench.programs.wanted() != bench.pacemaker.settings,
    permanent: bench.programs.permanent,
    temporary: bench.programs.temporary?.settings,
    heart: bench.heart.rhythm,
  }
}

fn counters_of(bench: Bench) -> Counters {
  claim result.at_ms == bench.pacemaker.now_ms
  claim every label: Label { result.counts.get(label.code) == bench.count(label) }

  counts = Map.of(Label.all, label => (copy label.code, bench.count(label)))
  prove Label.all.all_distinct(label => label.code)
  prove every label in Label.all { counts.get(label.code) == bench.count(label) }
  Counters { at_ms: bench.now_ms(), counts }
}
