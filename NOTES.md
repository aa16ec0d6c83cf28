# Notes

## Open questions about the spec

- Should a ping that follows a frame that isn't JSON ever keep a console? The rules on connections
  below say no. But it does while the `goodbye` for that frame is stuck behind events that the console
  hasn't read, so that console keeps its temporary settings for as long as it pings. The ticket that
  found this allowed no change in behavior, so it's left for the owner.

## Rules that must always hold

1. The pacemaker never paces a chamber faster than the upper rate, not even by a millisecond, in any
   mode or across a change of mode. The rate limits each chamber, and is measured from that chamber's
   last beat, paced or believed.
2. Whatever the mode and the heart, no cycle outlasts the lower rate's interval, so a change or a
   revert is never left waiting.
3. A signal inside a blanking period never restarts a timer, or changes any later decision.
4. Contradictory settings never take effect, and a refused change alters nothing.
5. Settings change all together, and only between beats, which means the instant after the beat that
   ends a cycle. So a new upper rate that has been accepted doesn't govern the cycle that's running.
6. Temporary settings never outlast the console that made them, and never become permanent. They're
   free by the time that the server has closed its side of the connection.
7. A console gets events in order, and never misses one without being told.
8. The pacemaker never paces a chamber that the active mode doesn't pace, and a signal in a chamber
   that it doesn't sense changes nothing that it does.
9. A `VX` never withholds or delays its cycle's ventricular pace.
10. With steady settings and no noise, a steady rhythm whose beats come after the refractory period is
    never taken for noise, and blanking never holds a noise window open for good.
11. While `pacing_mode` stays `ddd`, a pace between two slow atrial beats never makes the second
    count as fast.
12. A console that sends a whole request at least once a minute keeps its connection and its temporary
    settings, however little it reads, up to README.md's limit on the requests that may wait.

## Other rules

SPEC.md and README.md give the rest, and README.md explains the terms.

Timing:
- In one millisecond, signals come before paces, and the atrium before the ventricle, whatever their
  labels. `MS_ON`, `MS_OFF` and `SET` follow, in that order.
- A period of n ms that begins at t is over at t + n.
- In a mode that paces both chambers, the atrium is paced if the cycle has had no atrial beat by one
  AV delay before the lower rate's wait is up. An `AP` is never followed as an `AS` is: the ventricle
  is paced when that wait is up, unless a `VX` brings the pace forward.
- The two rates outrank the AV delay. It stretches so as not to break the upper rate, and shrinks if
  the upper rate has held back an atrial pace.
- The beat that ends a cycle starts its blanking by the new settings, but that millisecond's signals
  are labeled by the old ones.
- At 0 ms, and in each new mode, the pacemaker starts with far-field and ventricular blanking, and in
  `aai` and `aoo` with `atrial_blanking_ms` as well. Both chambers count as having just beaten.
  Blanking and noise windows that are running carry on, even in a chamber that the old mode didn't
  sense, since beats blank that too.

Noise:
- Blanking outranks noise, and noise outranks a refractory period.
- A noise window that's open when blanking begins starts again when the blanking ends. So steady
  noise passes for one beat at most, and is then paced through, though it hides real beats too. And
  after a `VR` just before an `AP`, the next ventricular beat can be `VN`, though it's past the
  refractory period.
- Pulses that are a whole noise window apart or more can't be told from beats, so they may stop the
  pacing. At the starting settings, ventricular noise every 50 ms leaves a blocked heart unpaced for
  as long as it lasts. Even with safety pacing, so do two stray pulses, 40 and 110 ms after each `AP`.

Safety pacing:
- The `AP` that ends `aai` or `aoo` leaves no safety window for the next mode.
- A `VX` opens the noise window, and a cycle may have several.
- A safety pace that would break the upper rate comes in the first millisecond that the rate allows.

The mode switch:
- Only `ddd` keeps a score, which runs from 0 to 8, and is 0 when the mode starts. Each `AS` or `AR`
  that's faster than the mode switch rate adds 1. A slower one, or an `AP`, takes 1 off, except that a
  slow `AR` is ignored unless the mode is switched. The mode switches to `ddi` at 8, and back at 0.
- Each `AS` or `AR` is timed from the last `AS` or `AR`, or from the mode's start if there has been
  none since. Nothing is timed from an `AP`.
- The switch to `ddi` is abrupt: it cancels a pace that was about to follow an atrial beat.
- If the score reaches 8 in the very millisecond that `ddd` is left, the mode has switched, so there's
  both an `MS_ON` and an `MS_OFF`.
- Rule 3 outranks the mode switch: beats that are blanked or taken for noise don't count. So a race
  may go unnoticed and be followed, within the upper rate, or may switch the mode on and off for as
  long as it lasts. That's rare at the starting settings, and common at others:
  - With `av_block`, a 250 ms race that's ordered at 10 ms has every other beat blanked, and goes
    unnoticed.
  - So can one at 200 to 260 ms with `noise_window_ms` at 100, or at 180 to 280 ms with
    `far_field_blanking_ms` at 150.
  - With `av_conduction_ms` 240, a 264 ms race switches the mode on and off about nine times a minute.

Settings:
- A change builds on the last one that was accepted, even if that hasn't taken effect yet.
- One console at a time may hold temporary settings. Meanwhile `program` is refused, even from that
  console, and so are the others' `temporary` and `revert`. With none held, `revert` does nothing.
- An unknown or repeated field is a `bad_request`. A setting that's `null` is left as it was.

The heart:
- Every pace captures, even in a pause. A paced or extra atrial beat restarts the sinus interval.
- An atrial beat isn't conducted while another is on its way, or within 200 ms of a ventricular
  beat. A ventricular beat cancels one that's on its way. The ventricle has no rhythm of its own.
- A race's or noise's first pulse comes one interval after the request, and paces don't shift them.
- A pause or a race replaces the chamber's last pause or race, and noise replaces its last noise.
- Disturbances outlast the console that ordered them.

Connections:
- The minute of silence is real time, whatever the clock. Part of a frame doesn't count as a request,
  and nor does a frame that isn't JSON, or anything after one.
- A request that waits behind events counts from when it arrives, to within a tenth of a second. It's
  only run once the replies before it, and the events that were being sent, have gone out.
- Reading doesn't lengthen a console's minute, unless a reply is waiting to be sent to it. Then it's
  only dropped once it has neither sent a request nor read for a minute, which for a slow reader can
  be many minutes after its last request. The system shows a console's reading in steps that can be
  hundreds of kilobytes, so a very slow one has to ping.
- A console that's dropped while a write to it is stuck is reset, with no `goodbye`.
- A console that subscribes again keeps its place in the events.
