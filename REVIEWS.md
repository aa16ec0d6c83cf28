# Reviews

## 2027-01-09, of b93d210

One small bug. Nothing broke the upper rate, the lower rate, blanking or the revert.

### Bug: accepted settings let blanking hold the atrium's noise window open

On a fresh server with a manual clock, subscribe and send:

    {"type":"program","far_field_blanking_ms":200,"noise_window_ms":100,"atrial_refractory_ms":200}
    {"type":"advance","duration_ms":2000}
    {"type":"race","chamber":"ventricle","interval_ms":290,"duration_ms":600000}
    {"type":"advance","duration_ms":2000}
    {"type":"pause","chamber":"atrium","duration_ms":600000}
    {"type":"advance","duration_ms":60000}
    {"type":"advance","duration_ms":19}
    {"type":"extra_beat","chamber":"atrium"}
    {"type":"advance","duration_ms":100}

- **Right:** `64020 AS`, or else a `contradiction` for the first request. The atrial lead has been
  quiet for a minute, and the beat is 250 ms after a `VS`, so past blanking and the refractory period.
  NOTES.md says that settings under which blanking could hold a noise window open for good are refused.
- **Seen:** the settings are accepted, and the events end `63770 VS, 64020 AN, 64060 VS`. If the pause
  is ordered 1 ms sooner, so that there's no `4000 AS`, the same beat is `64020 AS`.

It lasts as long as the race does. With only the first two settings and no pause, ten minutes of that
race gave 258 `AN`, one `AS` and no `AR`, though no noise was ordered. A race at 300 ms
gave no `AN`. The labels and counters are wrong, but I saw no wrong pace.

### For the owner to decide

I saw each of these. All but the first two are in NOTES.md already.

- **A slow reader is dropped, though it never stops reading.** A subscriber on the loopback address was
  one noisy minute behind, read 20 events a second, and sent `ping` every 20 s. After 61 s it lost its
  temporary settings and was reset, with no `goodbye`. At 40 events a second it stayed.
- **Hanging up doesn't free temporary settings at once.** In 1 of 2,000 tries, a console that hung up,
  reconnected and sent `temporary` was refused. A test that has to repeat exactly should `revert` first.
- **A silent console can keep temporary settings, and so block `program`, for minutes.** One that was
  four noisy minutes behind sent a last `ping` at 20 s and read 100 events a second. It still held them
  at 200 s, when I stopped.
- **Safety pacing can still leave a blocked heart unpaced.** Pulses 40 and 110 ms after each `AP` gave
  60 `VX`, 60 `VS` and no `VP` in 60 cycles. A minute of noise every 50 ms gave 240 `VS` and no `VP`,
  with safety pacing on or off.
- **A racing atrium may never switch the mode.** With `av_block`, a 250 ms race ordered at 10 ms was
  paced at the upper rate for its whole minute. A 230 ms race got no `MS_ON` either, with
  `noise_window_ms` at 100 or `far_field_blanking_ms` at 150.

### What else I tried, and found right

- 150 random sessions of 400 rounds, in every mode and at settings from all over their ranges, against
  a pacemaker and heart of my own. All 177,972 events agreed, as did the refusals, settings and counters.
- About 60 odd frames: repeated, unknown and null fields, huge numbers, deep nesting, bad UTF-8, and
  0, 4096 and 4097 bytes. Also 3,000 requests sent at once, and then a bad frame or a half-close.
- Eight consoles programming and advancing at once, 500 subscribers on a real clock, a full server,
  a server frozen for 5 s, and a shutdown or a minute of silence with a stuck write.
- Ten hours of the worst noise, which took under 3 s with no growth in memory.
