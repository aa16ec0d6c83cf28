// The upper rate as a console sees it in the events, and why each step keeps it.
part of bench

spec fn is_pace_after_beat(earlier: Label, later: Label) -> Bool {
  (earlier is :atrial_pace | :atrial_sense and later is :atrial_pace)
    or (earlier is :ventricular_pace | :ventricular_sense and later is :ventricular_pace)
}

// The pacemaker's timers run from this beat, or from a later one.
spec fn is_timed_from(pacemaker: Pacemaker, event: Event) -> Bool {
  match event.label {
    :atrial_pace | :atrial_sense => event.at_ms <= pacemaker.atrium.last_beat_ms
    :ventricular_pace | :ventricular_sense => event.at_ms <= pacemaker.ventricle.last_beat_ms
    else => true
  }
}

// Each pace is measured from every earlier beat of its chamber, by the rate that was active then.
spec fn keeps_upper_rate(events: [Event], steps: [Step], pacemaker: Pacemaker) -> Bool {
  opaque

  (every event in events {
    1 <= event.at_ms <= steps.size and is_timed_from(pacemaker, event)
  })
    and every later, pace in events {
      every earlier in 0..later {
        if is_pace_after_beat(events[earlier].label, pace.label) {
          not is_faster_than(
            steps[pace.at_ms - 1].before.settings.upper_rate_bpm,
            pace.at_ms - events[earlier].at_ms,
          )
        }
      }
    }
}

spec fn is_extended_by(events: [Event], at_ms: Int, labels: [Label], extended: [Event]) -> Bool {
  events.is_prefix_of(extended)
    and extended.size == events.size + labels.size
    and every at in events.size..extended.size {
      extended[at].at_ms == at_ms and extended[at].label == labels[at - events.size]
    }
}

proof fn no_pace_follows_a_beat_at_once(tick: Tick) {
  require not (tick.paces.atrium and tick.atrial_signal == :believed)
  require not (tick.paces.ventricle and tick.ventricular_signal == :believed)
  claim every later, label in tick.labels_due() {
    every earlier in 0..later { not is_pace_after_beat(tick.labels_due()[earlier], label) }
  }
}

proof fn step_keeps_upper_rate(events: [Event], steps: [Step], step: Step, extended: [Event]) {
  require keeps_upper_rate(events, steps, step.before) and steps.size == step.before.now_ms
  require step.before.stepped(step.signals, step.next_settings) == (step.after, step.tick)
  require is_extended_by(events, step.after.now_ms, step.tick.labels_due(), extended)
  claim keeps_upper_rate(extended, steps + [step], step.after)

  unfold keeps_upper_rate(events, steps, step.before)
  unfold keeps_upper_rate(extended, steps + [step], step.after)
  no_pace_follows_a_beat_at_once(step.tick)
  prove every event in extended {
    1 <= event.at_ms <= steps.size + 1 and is_timed_from(step.after, event)
  }

  prove every label in step.tick.labels_due() {
    every beat in events {
      if is_pace_after_beat(beat.label, label) {
        not is_faster_than(step.before.settings.upper_rate_bpm, step.after.now_ms - beat.at_ms)
      }
    }
  }
}
