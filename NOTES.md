# Notes

## Open questions about the spec

None.

## Rules that must always hold

1. The pacemaker never paces a chamber faster than the upper rate, not even by a millisecond, in any
   mode or across a change of mode. The rate limits each chamber, and is measured from that chamber's
   last beat, paced or believed.
2. Whatever the mode and the heart, no cycle outlasts the lower rate's interval, so a change or a
   revert is never left waiting. A cycle runs from one beat, paced or believed, to the next: the
   atrium's in `aai` and `aoo`, and the ventricle's in the other modes.
3. A signal inside a blanking period never restarts a timer, or changes any later decision.
4. Contradictory settings never take effect, and a refused change alters nothing.
5. Settings change all together, and only between beats, which means the instant after the beat that
   ends a cycle. So a new upper rate that has been accepted doesn't govern the cycle that's running.
6. Temporary settings never outlast the console that made them, and never become permanent. They're
   free by the time that the server has closed its side of the connection.
7. A console gets events in order, and never misses one without being told.
8. The pacemaker never paces a chamber that the active mode doesn't pace, and a signal in a chamber
   that it doesn't sense changes nothing that it does.
9. A `VX` never withholds or delays its cycle's ventricular pace.
10. With steady settings and no noise, a steady rhythm whose beats come after the refractory period is
    never taken for noise, and blanking never holds a noise window open for good.
11. While `pacing_mode` stays `ddd`, a pace between two slow atrial beats never makes the second
    count as fast.
12. A console that sends a whole request at least once a minute keeps its connection and its temporary
    settings, however little it reads, up to README.md's limit on the requests that may wait.

## Other rules

The pacemaker:
- There's one, which all consoles share.
- It starts as if both chambers had beaten at 0 ms.
- In one millisecond, signals come before paces, and the atrium before the ventricle.
- A period of n ms that begins at t is over at t + n. The lower rate's interval is rounded down.
- The two rates outrank the AV delay. It stretches so as not to break the upper rate, and shrinks if
  the upper rate has held back an atrial pace.
- Blanking outranks noise, and noise outranks a refractory period.
- In a mode that paces both chambers, the atrium is paced if the cycle has had no atrial beat by one
  AV delay before the lower rate's wait is up. An `AP` is never followed as an `AS` is: the ventricle
  is paced when that wait is up, unless a `VX` brings the pace forward.
- A noise window that's open when blanking begins starts again when the blanking ends. So steady
  noise passes for one beat at most, and is then paced through, though it hides real beats too.
- An `AP` starts the ventricle's open noise window again in that way. So after a `VR` that comes just
  before one, the next ventricular beat can be `VN`, though it's past the refractory period.
- Pulses that are a whole noise window apart or more can't be told from beats, so they may stop the
  pacing. At the starting settings, ventricular noise every 50 ms leaves a blocked heart unpaced for
  as long as it lasts.

Pacing modes:
- A signal in a chamber that the mode doesn't sense is `AU` or `VU`, even in blanking. It takes that
  chamber's signal's place among one millisecond's events, and isn't a beat for either rate.
- In `aai` and `aoo` the lower rate protects the atrium, so a blocked heart gets no ventricular beats.
- In `aai`, each atrial beat starts `atrial_blanking_ms` and `atrial_refractory_ms`.
- The blanking of the beat that ends a cycle goes by the new settings.
- A beat starts its blanking even in a chamber that isn't sensed, which shows if the mode changes.
- A new mode takes effect at the beat that ends the old mode's cycle, and that millisecond's signals
  are labeled by the old mode. It starts as the pacemaker does at 0 ms: as if both chambers had just
  beaten, with a score of 0. Blanking and noise windows that are running carry on. A change that
  leaves `pacing_mode` as it was makes no such fresh start.
- A new mode starts far-field and ventricular blanking, and in `aai` and `aoo` `atrial_blanking_ms` as
  well.

Safety pacing:
- While `safety_pacing` is on, each `AP` opens a safety window of 110 ms, even during a mode switch.
  It closes early if the cycle ends, so the `AP` that ends `aai` or `aoo` leaves none for the next mode.
- Only a signal that would have been `VS` becomes `VX`. So blanking, noise and the refractory period
  all outrank the window, and a signal in the `AP`'s own millisecond comes before it.
- A `VX` takes the ventricular signal's place among one millisecond's events, and opens the noise
  window. It isn't a beat for either rate, and a cycle may have several.
- After a `VX`, the ventricle is paced 110 ms after the `AP`, or at its usual time if that's sooner,
  but never sooner than the upper rate allows. A `VX` in the pace's own millisecond doesn't stop it.
- A safety pace that would break the upper rate comes in the first millisecond that the rate allows.
  With `lower_rate_bpm` 100 and `av_delay_ms` 250, that can be 150 ms after the `AP`.
- A signal that comes once the window is over is judged as usual, even while the upper rate holds the
  pace back, so a `VS` ends the cycle with no `VP`. Two stray pulses, 40 and 110 ms after each `AP`,
  still leave a blocked heart unpaced.

The mode switch:
- Only `ddd` keeps a score and switches. Leaving it while switched, even for `ddi`, reports `MS_OFF`
  just before `SET`. If the score reaches 8 in that very millisecond, the mode has switched, so the
  events are `MS_ON`, `MS_OFF` and `SET`.
- Each `AS` or `AR` that's faster than the mode switch rate adds 1 to a score from 0 to 8. A slower
  one, or an `AP`, takes 1 off, except that a slow `AR` is ignored unless the mode is switched. The
  mode switches to DDI at 8, and back at 0. Each `AS` or `AR` is timed from the last `AS` or `AR`, or
  from the mode's start if there has been none since. Nothing is timed from an `AP`.
- The switch to DDI is abrupt: it cancels a pace that was about to follow an atrial beat.
- Rule 3 outranks the mode switch. A race whose every other beat lands in blanking looks half as
  fast, and is followed, within the upper rate. The `AB` events show it. For example, at the
  starting settings with `av_block`, that happens to a 250 ms race that's ordered at 10 ms.
- A racing atrium needn't switch the mode, since beats that are blanked or taken for noise don't
  count. That's rare at the starting settings, and common at others. With just `noise_window_ms` at
  100, a race at 200 to 260 ms can go unnoticed, and so can one at 180 to 280 ms with
  `far_field_blanking_ms` at 150.
- A race whose beats are partly blanked may switch the mode on and off for as long as it lasts. At the
  starting settings with `av_conduction_ms` 240, a 264 ms race does so about nine times a minute.

Settings:
- Every contradiction applies in every mode, even to settings that the mode doesn't use.
- Settings that could break rule 10 are refused, by README.md's last four contradictions, though some
  that would have worked are refused with them.
- A change builds on the last one that was accepted, even if that hasn't taken effect yet.
- One console at a time may hold temporary settings. Meanwhile `program` is refused, even from that
  console, and so are the others' `temporary` and `revert`. With none held, `revert` does nothing.
- A revert waits for the end of the cycle like any other change, so a manual clock has to be advanced.

The heart:
- Every pace captures, even in a pause. A paced or extra atrial beat restarts the sinus interval.
- An atrial beat isn't conducted while another is on its way, or within 200 ms of a ventricular
  beat. A ventricular beat cancels one that's on its way. The ventricle has no rhythm of its own.
- A race's or noise's first pulse comes one interval after the request, and paces don't shift them.
- A pause or a race replaces the chamber's last pause or race, and noise replaces its last noise.
- Disturbances outlast the console that ordered them.

Connections:
- The minute of silence is real time, whatever the clock. Part of a frame doesn't count as a request,
  and nor does a frame that isn't JSON, or anything after one.
- A request that waits behind events counts from when it arrives, to within a tenth of a second. It's
  only run once the replies before it, and the events that were being sent, have gone out.
- Reading doesn't lengthen a console's minute, unless a reply is waiting to be sent to it. Then it's
  only dropped once it has neither sent a request nor read for a minute, which for a slow reader can
  be many minutes after its last request. The system shows a console's reading in steps that can be
  hundreds of kilobytes, so a very slow one has to ping.
- A console that's dropped while a write to it is stuck is reset, with no `goodbye`.
- A console that subscribes again keeps its place in the events.
- An unknown or repeated field is a `bad_request`. A setting that's `null` is left as it was.
