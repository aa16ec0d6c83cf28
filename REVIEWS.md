# Reviews

Each says what was true of the commit that it names. Both bugs below have since been fixed, and the
owner has settled the other points. README.md and NOTES.md say what holds today.

## 2027-01-09, of b93d210

One small bug. Nothing broke the upper rate, the lower rate, blanking or the revert.

### Bug: accepted settings let blanking hold the atrium's noise window open

On a fresh server with a manual clock, subscribe and send:

    {"type":"program","far_field_blanking_ms":200,"noise_window_ms":100,"atrial_refractory_ms":200}
    {"type":"advance","duration_ms":2000}
    {"type":"race","chamber":"ventricle","interval_ms":290,"duration_ms":600000}
    {"type":"advance","duration_ms":2000}
    {"type":"pause","chamber":"atrium","duration_ms":600000}
    {"type":"advance","duration_ms":60000}
    {"type":"advance","duration_ms":19}
    {"type":"extra_beat","chamber":"atrium"}
    {"type":"advance","duration_ms":100}

- **Right:** `64020 AS`, or else a `contradiction` for the first request. The atrial lead has been
  quiet for a minute, and the beat is 250 ms after a `VS`, so past blanking and the refractory period.
  NOTES.md says that settings under which blanking could hold a noise window open for good are refused.
- **Seen:** the settings are accepted, and the events end `63770 VS, 64020 AN, 64060 VS`. If the pause
  is ordered 1 ms sooner, so that there's no `4000 AS`, the same beat is `64020 AS`.

It lasts as long as the race does. With only the first two settings and no pause, ten minutes of that
race gave 258 `AN`, one `AS` and no `AR`, though no noise was ordered. A race at 300 ms
gave no `AN`. The labels and counters are wrong, but I saw no wrong pace.

### For the owner to decide

I saw each of these. All but the first two are in NOTES.md already.

- **A slow reader is dropped, though it never stops reading.** A subscriber on the loopback address was
  one noisy minute behind, read 20 events a second, and sent `ping` every 20 s. After 61 s it lost its
  temporary settings and was reset, with no `goodbye`. At 40 events a second it stayed.
- **Hanging up doesn't free temporary settings at once.** In 1 of 2,000 tries, a console that hung up,
  reconnected and sent `temporary` was refused. A test that has to repeat exactly should `revert` first.
- **A silent console can keep temporary settings, and so block `program`, for minutes.** One that was
  four noisy minutes behind sent a last `ping` at 20 s and read 100 events a second. It still held them
  at 200 s, when I stopped.
- **Safety pacing can still leave a blocked heart unpaced.** Pulses 40 and 110 ms after each `AP` gave
  60 `VX`, 60 `VS` and no `VP` in 60 cycles. A minute of noise every 50 ms gave 240 `VS` and no `VP`,
  with safety pacing on or off.
- **A racing atrium may never switch the mode.** With `av_block`, a 250 ms race ordered at 10 ms was
  paced at the upper rate for its whole minute. A 230 ms race got no `MS_ON` either, with
  `noise_window_ms` at 100 or `far_field_blanking_ms` at 150.

### What else I tried, and found right

- 150 random sessions of 400 rounds, in every mode and at settings from all over their ranges, against
  a pacemaker and heart of my own. All 177,972 events agreed, as did the refusals, settings and counters.
- About 60 odd frames: repeated, unknown and null fields, huge numbers, deep nesting, bad UTF-8, and
  0, 4096 and 4097 bytes. Also 3,000 requests sent at once, and then a bad frame or a half-close.
- Eight consoles programming and advancing at once, 500 subscribers on a real clock, a full server,
  a server frozen for 5 s, and a shutdown or a minute of silence with a stuck write.
- Ten hours of the worst noise, which took under 3 s with no growth in memory.

## 2027-01-09, of 5d2626f

A second review of the same code, which looked where the first didn't. One bug. It's akin to the one
above, which is still open, but it needs no disturbance, and it gives wrong paces.

### Bug: at accepted settings, a steady atrium is taken for noise and paced over for good

On a fresh server with a manual clock, subscribe and send:

    {"type":"program","lower_rate_bpm":120,"upper_rate_bpm":140,"atrial_blanking_ms":60,"far_field_blanking_ms":200,"noise_window_ms":100}
    {"type":"set_heart","sinus_interval_ms":440,"av_block":true}
    {"type":"advance","duration_ms":60000}

- **Right:** `880 AS, 1030 VP, 1320 AS, 1470 VP` and so on with no `AP`, or else a `contradiction` for
  the first request. The atrium beats at 136 bpm, between the two rates, and there's no noise. The beat
  at 1320 is 440 ms after the lead's last signal and 290 ms after the `VP`, so past blanking and the
  refractory period. NOTES.md says that settings under which blanking could hold a noise window open
  for good are refused.
- **Seen:** the settings are accepted, and the events go `880 AS, 1030 VP, 1320 AN, 1380 AP, 1530 VP,
  1820 AN, 1880 AP`. From then on, every beat of the atrium's own is `AN`, and it's paced 60 ms later.
  The next two minutes had 240 `AN`, 240 `AP` and no `AS`.

After a 3 s pause, one beat is `AS`, and then it starts again. With `lower_rate_bpm` left at 60, every
other beat is `AN` and isn't followed, so the ventricle runs at 68 bpm. With `atrial_blanking_ms` left
at 50, every beat is `AS`. It's rare: of 12,000 sessions with long blanking and a high upper rate, 19
took a steady atrium's beats for noise, and 2 of those believed none of them.

### For the owner to decide

I saw each of these at the starting settings. They follow from the score in NOTES.md, but it mentions
only the last kind, and with another example.

- **A steady race can switch the mode on and off for as long as it lasts.** Set `av_conduction_ms` to
  240, and race the atrium at 264 ms from 0 ms. The first minute had 10 `MS_ON` and 9 `MS_OFF`, and the
  second had 9 of each. After each `MS_OFF`, the ventricle follows the race again.
- **A slow atrium can keep the mode switched.** Race it at 300 ms from 0 ms, and at 10,000 ms replace
  that with a race at 1160 ms (52 bpm). There was no `MS_OFF` in that race's hour, and `status` still
  had `ddi`. Its beats come soon after an `AP`, so they count as fast. Races at 1047 and 1104 ms did the
  same, and those at 800, 1000, 1100 and 1200 ms didn't.
- **A race can go unnoticed without `av_block` too.** With `av_conduction_ms` 200, a 220 ms race from
  0 ms gave 136 `AR`, 136 `AB` and no `MS_ON` in a minute.

### What else I tried, and found right

- 38,000 sessions, the 12,000 above among them, judged by how a steady rhythm or race ends up and not
  by a model. No atrium slower than the mode switch rate started a switch.
- The tickets' "same events as today": 200 random sessions against builds from before safety pacing
  (8dcabac) and before the modes (ed67e3d). All replies, counters and 633,241 events agreed.
- 16 random sessions of 40 s on a real clock, replayed on a manual one. All 8,634 events agreed.
- 52 days of bench time on one connection, to past 2^32 ms, with no drift and no growth in memory.
- A first frame of every size from 15 to 4096 bytes, long names full of escapes, numbers like `80.0` and
  2^63 − 1, and requests sent a byte at a time while events flowed.
- A console that queued 1,000 advances held up another's `ping` by 40 ms at most. Temporary settings
  ended at once after a bad frame, or a close or reset in mid-frame or with requests queued.
- A restart on the same port, a port in use, IPv6, bad options, and README.md's example.
