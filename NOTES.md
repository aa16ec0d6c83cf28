# Notes

## Open questions about the spec

- **Does the upper rate limit the atrium too?** We assume so. It limits each chamber, and is
  measured from that chamber's last beat, whether that was paced or sensed.
- **What does "between beats" mean?** We assume the instant after a ventricular beat, where one
  timing cycle ends and the next begins. So a new upper rate that has been accepted doesn't govern
  the cycle that's already running.
- **Is there one pacemaker, or one for each connection?** We assume one, which all consoles share.
  Otherwise nobody could see temporary settings revert.
- **Must every racing atrium switch the mode?** We assume not: beats that are blanked or taken for
  noise don't count, so a race can look slower than it is. That's rare at the starting settings, and
  common at others. With just `noise_window_ms` at 100, a race at 200 to 260 ms can go unnoticed, and
  so can one at 180 to 280 ms with `far_field_blanking_ms` at 150. The upper rate still holds. The
  alternatives are to refuse many more settings, or to have the pacemaker search for hidden beats.
- **May slow noise stop the pacing?** We assume so, since pulses that are a whole noise window apart
  look just like beats. At the starting settings, ventricular noise every 50 ms leaves a blocked heart
  unpaced for as long as it lasts. The alternative is to take any rate that no heart has for noise.
- **Does a silent console that's slow to read count as dropped?** We assume not, if it's waiting for a
  reply or has sent anything since the server's write got stuck, even part of a frame or a half-close.
  It keeps its temporary settings until it has read nothing for a minute, or the write ends. For a
  slow reader that can be many minutes. The alternative is to drop it a minute after its last request.

## Rules that must always hold

1. The pacemaker never paces a chamber faster than the upper rate, not even by a millisecond.
2. The pacemaker never lets the ventricle wait longer than the lower rate allows, counting from the
   last beat that it paced or believed.
3. A signal inside a blanking period never restarts a timer, or changes any later decision.
4. Contradictory settings never take effect, and a refused change alters nothing.
5. Settings change all together, and only between beats.
6. Temporary settings never outlast the console that made them, and never become permanent.
7. A console gets events in order, and never misses one without being told.

## Other rules

The pacemaker:
- It starts as if both chambers had beaten at 0 ms.
- In one millisecond, signals come before paces, and the atrium before the ventricle.
- A period of n ms that begins at t is over at t + n. The lower rate's interval is rounded down.
- The two rates outrank the AV delay. It stretches so as not to break the upper rate, and shrinks if
  the upper rate has held back an atrial pace.
- Blanking outranks noise, and noise outranks a refractory period.
- The atrium is paced if the cycle has had no atrial beat by one AV delay before the lower rate's
  wait is up. An `AP` is never followed as an `AS` is: the ventricle is paced when that wait is up.
- A noise window that's open when blanking begins starts again when the blanking ends. So steady
  noise passes for one beat at most, and is then paced through, though it hides real beats too.
  Pulses that are a whole window apart or more can't be told from beats.
- Each `AS` or `AR` that's faster than the mode switch rate adds 1 to a score from 0 to 8. A slower
  one, or an `AP`, takes 1 off, except that a slow `AR` is ignored in DDD. The mode switches to DDI
  at 8, and back at 0. Each is timed from the last `AS`, `AR` or `AP`.
- The switch to DDI is abrupt: it cancels a pace that was about to follow an atrial beat.
- Rule 3 outranks the mode switch. A race whose every other beat lands in blanking looks half as
  fast, and is followed, within the upper rate. The `AB` events show it. For example, at the
  starting settings with `av_block`, that happens to a 250 ms race that's ordered at 10 ms.

Settings:
- A change builds on the last one that was accepted, even if that hasn't taken effect yet.
- One console at a time may hold temporary settings. Meanwhile `program` is refused, even from that
  console, and so are the others' `temporary` and `revert`. With none held, `revert` does nothing.
- A revert waits for a ventricular beat like any other change, so a manual clock has to be advanced.

The heart:
- Every pace captures, even in a pause. A paced or extra atrial beat restarts the sinus interval.
- An atrial beat isn't conducted while another is on its way, or within 200 ms of a ventricular
  beat. A ventricular beat cancels one that's on its way. The ventricle has no rhythm of its own.
- A race's or noise's first pulse comes one interval after the request, and paces don't shift them.
- A pause or a race replaces the chamber's last pause or race, and noise replaces its last noise.
- Disturbances outlast the console that ordered them.

Connections:
- The minute of silence is real time, whatever the clock. Part of a frame doesn't count as a request.
- A console that stops reading for a minute, while the server has more for it, is dropped too.
- Events that are stuck on their way to a console don't lengthen its minute of silence. But the server
  first waits for a stuck write if a reply is behind it, or if the console has sent anything since it
  got stuck, even part of a frame.
- A console that subscribes again keeps its place in the events.
- An unknown or repeated field is a `bad_request`. A setting that's `null` is left as it was.
