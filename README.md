# Bench pacemaker simulator

This server simulates an invented two-chamber pacemaker and a made-up heart, so that you can test a
programming console with no patient involved. A console is any program that connects to it over TCP.
It can program the pacemaker, disturb the heart, and read labeled events and counters. The simulator
isn't a medical device, or a model of any real one.

## Running it

Build the server and start it, from this folder:

    stet build
    tmp/main --listen 127.0.0.1:9000 --clock manual

It prints `listening on 127.0.0.1:9000`. Leave it running, and open a second terminal. There, save
this console as `console.py`, and run it with `python3 console.py`. It speeds up the pacing to 80 beats
a minute, stops the heart for two seconds, and prints what the pacemaker does meanwhile.

```python
import json, socket, struct

link = socket.create_connection(("127.0.0.1", 9000)).makefile("rwb")

def send(**request):
    body = json.dumps(request).encode()
    link.write(struct.pack(">H", len(body)) + body)
    link.flush()
    while True:
        message = json.loads(link.read(struct.unpack(">H", link.read(2))[0]))
        if message["type"] not in ("event", "gap"):
            return message
        print(message.get("at_ms"), message.get("label"), end=", ")

send(type="subscribe")
send(type="temporary", lower_rate_bpm=80)
send(type="pause", chamber="both", duration_ms=2000)
send(type="advance", duration_ms=2000)
print()
```

It prints this line:

    850 AP, 1000 VP, 1000 SET, 1600 AP, 1750 VP,

Each entry is a time in milliseconds and [an event's label](#events). The pacemaker paced the atrium,
which is the upper chamber, at 850 ms (`AP`). It paced the ventricle, which is the lower one, at
1000 ms (`VP`). That beat ended a cycle at the starting rate of 60 a minute, so the new rate took
effect there (`SET`), and the next cycle took only 750 ms.

All consoles share one bench, which is the pacemaker, the heart and their clock. So a second run
carries on from 2000 ms, and prints other times. Nothing is saved: to start afresh, stop the server
with Ctrl-C and start it again.

With `--clock manual`, time moves only when a console advances it, so a test repeats exactly.
Without it, the heart beats in real time. There's no sign-in, so listen only where every caller is
trusted. The server exits with code 2 if an option is wrong, and with 1 if it can't listen.

## The protocol

A frame is a two-byte, big-endian size, and then that many bytes, which hold one JSON object with a
`type`. A request has at most 4096 bytes. Each gets one reply, in order, which is
`{"type":"ok","at_ms":0}` unless this table says otherwise. `at_ms` is the bench's time.

| Request | Fields | What it does |
|-|-|-|
| `ping` | | Nothing, but it keeps the connection alive. |
| `status` | | Replies with `status`: the `mode` (the active `pacing_mode`, or `ddi` during a mode switch), the `active` and `permanent` settings, any `temporary` ones, whether a change is `pending`, and the `heart`. |
| `counters` | | Replies with `counters`, whose `counts` has a number for each label. |
| `clear_counters` | | Sets them to 0. |
| `subscribe`, `unsubscribe` | | Starts or stops this console's events. |
| `program` | any settings | Changes the permanent settings, from the beat that ends the cycle. |
| `temporary` | any settings | The same, but only until this console sends `revert` or its connection ends. |
| `revert` | | Goes back to the permanent settings, from the beat that ends the cycle. |
| `advance` | `duration_ms` (1 to 60000) | Moves a manual clock. |
| `set_heart` | `sinus_interval_ms` (100 or more, default 800), `av_conduction_ms` (default 140), `av_block` (default false) | Sets the heart's normal rhythm. A field that's left out goes back to its default. |
| `pause` | `chamber`, `duration_ms` | Stops the chamber's own beats. |
| `race` | `chamber`, `interval_ms` (100 or more), `duration_ms` | Makes it beat at that interval. |
| `noise` | `chamber`, `interval_ms` (5 or more, default 20), `duration_ms` | Puts pulses on its lead that aren't beats. |
| `extra_beat` | `chamber` | Makes it beat once, in the next millisecond. |
| `calm` | `chamber` | Ends its disturbances. |

A `chamber` is `atrium`, `ventricle` or `both`.

A refused request changes nothing, and gets `{"type":"error","code":…,"message":…}`. The code is
`bad_request`, `contradiction`, `temporary_in_use` or `clock_is_real`.

**Send a whole request at least once a minute,** or the connection counts as dropped. A console that
does so keeps its connection and its temporary settings, however little it reads. Its requests then
wait their turn behind the events that it hasn't read. Up to 64 KB of frames may wait, which is 3,855
of `{"type":"ping"}` or 15 of the largest. Any more aren't sure to count until it reads. While a reply
is waiting behind events, reading keeps a console connected too, as NOTES.md explains.

**Once the server has closed its side of a connection, that console's temporary settings are free.**
They may not be yet just after a hang-up, so a new console could be refused. A test must either
`revert` first, or close its sending side and read until the server closes.

When the server ends a connection, it tries to send `{"type":"goodbye","reason":…}`, where the reason
is `silent`, `too_long`, `not_json`, `full` or `shutdown`.

### Events

A subscriber gets frames like `{"type":"event","seq":0,"at_ms":850,"label":"AP"}`. Those that
happened before a reply arrive before it. If it falls more than 65,536 events behind, it gets
`{"type":"gap","missed":…}` in place of the oldest.

| Label | Meaning (A is the atrium, and V the ventricle) |
|-|-|
| `AP`, `VP` | Paced. |
| `AS`, `VS` | Sensed, and believed to be a beat. |
| `AR`, `VR` | Sensed in a refractory period, so not acted on. |
| `AN`, `VN` | Taken for noise. |
| `AB`, `VB` | Arrived in a blanking period. The bench reports it, but the pacemaker never hears it. |
| `AU`, `VU` | Arrived in a chamber that the mode doesn't sense, even in blanking. The pacemaker never hears it either. |
| `VX` | Would have been `VS`, but came in a [safety window](#safety-pacing). It isn't a beat. |
| `MS_ON`, `MS_OFF` | Mode switch, in `ddd`: the ventricle stopped, or resumed, following the atrium. Leaving `ddd` ends a switch too. |
| `SET` | Different settings took effect. |

### Settings

| Name | Range | At start | Meaning |
|-|-|-|-|
| `pacing_mode` | [see below](#pacing-modes) | `ddd` | Which chambers are paced and sensed. |
| `lower_rate_bpm` | 30–175 | 60 | The pacemaker paces to keep the ventricle this fast, or in `aai` and `aoo` the atrium. |
| `upper_rate_bpm` | 50–210 | 120 | It never paces faster than this. |
| `mode_switch_rate_bpm` | 100–300 | 175 | It stops following an atrium whose beats (`AS` and `AR`) stay faster than this. |
| `av_delay_ms` | 30–350 | 150 | From an atrial beat to the ventricular pace. |
| `atrial_blanking_ms` | 10–200 | 50 | Atrial sensing is off after an atrial beat, |
| `far_field_blanking_ms` | 10–200 | 30 | and after a ventricular beat. |
| `ventricular_blanking_ms` | 10–200 | 100 | Ventricular sensing is off after a ventricular beat, |
| `crosstalk_blanking_ms` | 10–200 | 30 | and after an atrial pace. |
| `atrial_refractory_ms` | 100–500 | 250 | The atrium is refractory from its beat until this long after the ventricle's, or in `aai` after its own. |
| `ventricular_refractory_ms` | 100–500 | 250 | The ventricle is refractory for this long after its beat. |
| `noise_window_ms` | 10–100 | 50 | A signal sooner than this after the last one heard is noise. |
| `safety_pacing` | `true`, `false` | `false` | A ventricular signal just after an atrial pace doesn't withhold the ventricular pace. [See below](#safety-pacing). |

In every mode, settings are contradictory unless all of these hold, where a rate's interval is
60,000 ms divided by the rate, rounded down for the lower rate and up for the others:

- lower rate < upper rate < mode switch rate
- AV delay + atrial refractory ≤ the upper rate's interval
- ventricular refractory < the upper rate's interval
- crosstalk blanking < AV delay
- atrial blanking + noise window < the mode switch rate's interval
- ventricular blanking + noise window + AV delay ≤ the lower rate's interval
- atrial blanking + noise window ≤ atrial refractory
- ventricular blanking + noise window ≤ ventricular refractory
- far-field blanking + noise window ≤ each of the two refractory periods

The refusal's `message` names the settings in one that doesn't hold. The last four keep a steady rhythm
from being taken for noise, though they also refuse some settings that would have worked.

### Pacing modes

| Mode | Paces | Senses | Timing |
|-|-|-|-|
| `ddd` | both | both | The ventricle follows the atrium, between the two rates. A racing atrium switches it to `ddi`. |
| `ddi` | both | both | The ventricle is paced when the lower rate's wait is up, and the atrium one AV delay before. |
| `doo` | both | neither | As `ddd` would be with no signals. |
| `vvi` | ventricle | ventricle | Paced when the lower rate's wait is up. |
| `voo` | ventricle | neither | The same. |
| `aai` | atrium | atrium | The same, so a blocked heart gets no ventricular beats. |
| `aoo` | atrium | neither | The same. |

A cycle runs from one ventricular beat, paced or believed, to the next. In `aai` and `aoo` it runs
between atrial beats. A new mode takes effect at the beat that ends the old mode's cycle, and starts
as if both chambers had just beaten.

### Safety pacing

A ventricular signal just after an atrial pace may be only that pace's echo. While `safety_pacing` is
on, each `AP` opens a safety window of 110 ms, which closes early if the cycle ends. A signal in it
that would have been `VS` is `VX`, so this shows only in `ddd` and `ddi`. The cycle goes on, and the
ventricle is paced 110 ms after the `AP`, or at its usual time if that's sooner:

    1850 AP, 1890 VX, 1960 VP

That's an ordinary `VP`. So it waits if it would break the upper rate, and a `VS` that comes once the
window is over still prevents it.

[NOTES.md](NOTES.md) has the finer rules.

## What's proved, and what's tested

What's proved holds for every input, and `stet prove` checks it. What's only tested has held for the
inputs that `stet test --scripts` tries. Here a beat is a pace, or a signal that the pacemaker
believed (`AS` or `VS`).

### In short

These are the four promises of [SPEC.md](SPEC.md):

- **Pacing never exceeds the upper rate.** This is proved, to the millisecond, for each chamber and in
  every mode. The rate is the active one, so a new rate only counts once it has taken effect.
- **A signal in a blanking period never restarts a timer.** This is proved. The pacemaker is left
  exactly as it would have been without that signal.
- **Settings change together, between beats.** This is proved. They change at the beat that ends a
  cycle, which comes within two seconds by the bench's clock.
- **Temporary settings revert if the connection drops.** It's proved that they end when the server
  finishes with their connection, and that the permanent ones then take effect like any other change.
  It's only tested that the server notices a dead or silent connection, and that they end after a panic.

The rest of this page gives all that's proved, and then [where the proofs stop](#where-the-proofs-stop).

### Proved

These hold of the pacemaker in every millisecond, whatever its signals, mode and settings
(`src/pacemaker.stet`, its parts `src/pacemaker_*.stet`, and `src/timing.stet`):

- A chamber is never paced sooner after its last beat, or after a new mode's start, than the active
  upper rate allows.
- No cycle outlasts the active lower rate's interval.
- Only the chambers that the active mode paces are paced. A mode that paces both never paces the
  ventricle in a cycle that had no atrial beat.
- Each pace comes in just the millisecond that this page and NOTES.md give. The ventricle is paced
  before the lower rate's wait is up only to follow an `AS` in `ddd`, or after a `VX`. It doesn't
  follow one during a mode switch.
- Each signal gets the label that the blanking, noise window, refractory period and safety window
  call for. Blanking lasts just as long as is programmed.
- While the settings stay the same, a second with no signal on a lead closes its noise window, whatever
  the other lead does. Once it's closed, none of that lead's signals is taken for noise, so long as
  they all come after the refractory period and are at least 100 ms apart.
- A signal that's blanked, or in a chamber that isn't sensed, is reported. It changes no pace, and
  leaves the pacemaker exactly as it would have been.
- There's no `VX`, and so no safety pace, with `safety_pacing` off, or outside `ddd` and `ddi`.
- A `VX` never withholds or delays its cycle's ventricular pace, compared with the same cycle without
  that signal.
- The mode switches just when the score in NOTES.md says so. Only an `AS` or `AR` in `ddd` can switch
  it to `ddi`, and never one that's slow enough for the upper rate.
- While `pacing_mode` stays the same, the score only rises for an atrial signal that's faster than the
  mode switch rate, timed from the signal before it. So a pace never makes a slow beat count as fast.
- The active settings change as a whole, at the beat that ends a cycle and at no other time. A new
  `pacing_mode` starts afresh, and no other change does.
- Active settings have none of the contradictions above. So they leave room, before a chamber's next
  pace, for its refractory period, and for its blanking and then one noise window. These are measured
  from the ventricle's beat, or in `aai` from the atrium's.

These hold of the bench, over its whole life (`src/bench.stet`, `src/bench_rates.stet`):

- The pacemaker runs once for each millisecond.
- At the end of each cycle it takes up the temporary settings if there are any, and otherwise the
  permanent ones. So a change or a revert waits for two seconds at most, by the bench's clock.
- The events are just what it did, in order, at the times when it did it. They never show a pace
  sooner after its chamber's last beat than the active upper rate allows, even across a change of mode.
- Each counter is the number of such events since the last `clear_counters`.

These hold of a request, once it has been parsed (`src/commands.stet`):

- It's refused if it would leave contradictory settings, if temporary ones are in its way, or if it
  advances a real clock, and for no other reason. The code says which, and a refusal alters nothing.
- An accepted change sets the fields that it names, and no others. Only `program` alters the
  permanent settings. A console's `revert` ends its own temporary ones, and it can't alter another's.
- `advance` moves the clock by just its duration. `status` and `counters` report the bench as it is.

These hold of a connection (`src/session.stet`, `src/feed.stet`):

- No two connections are taken for the same console. When the server finishes with one, it ends that
  console's temporary settings and nobody else's.
- Answering a frame runs no request but the one that it holds. That's run once, and gets one reply
  unless the connection fails.
- A subscriber is sent the events from its `subscribe` on, in order, and once each. Any that it skips
  are counted exactly by a `gap`, which only happens when they're more than 65,536 behind. A parsed
  request's reply is sent after the events that came before it.

### Where the proofs stop

- They don't say that a heart that needs pacing gets it. Noise that's believed counts as a beat, and
  can hold off the pace, even after a `VX`. It's only tested that steady noise is paced through when
  its pulses are less than a noise window apart.
- They don't say that every real beat is recognized. One may be taken for noise just after noise or
  a change of settings, or in a rhythm that has beats in the refractory period too.
- They don't say that a racing atrium switches the mode, since blanking and the noise window can hide
  its beats. That's only tested, at the starting settings, and NOTES.md has races that don't.
- They hold for any signals. The heart, what requests do to it, and its wiring to the pacemaker are
  only tested.
- They don't say that anything happens in time. It's only tested that a dead or silent connection is
  noticed, so that its temporary settings end, and that one which keeps sending requests isn't
  dropped. The same goes for sending events between requests, and for a real clock keeping the bench
  moving.
- They begin with a parsed request, and end with the replies and events that are to be sent. JSON and
  framing (`src/protocol.stet`), the spelling of labels and modes, and the socket (`src/link.stet`)
  are only tested.
- It's only tested that all connections share one bench, and that what a request does to it is kept,
  just once, for the next request.
- They don't cover a panic. It's only tested that a console's temporary settings end after one.

The tests also compare every event of random sessions with those of a second pacemaker
(`src/model.tests`), in every mode and at settings from all over their ranges. Two things are checked
on every call, not proved: that a request's numbers are in range, and that no subscriber is sent an event
that hasn't happened yet.

The tests in `src/scenes/` and `src/main.tests` run the whole server on a simulated network and clock,
and `test/run.stet` runs the built one under load. `slow/silence.stet` checks the minute of silence,
and slow readers, on real sockets. It's too slow for `stet test --scripts`, and its first lines say how
to run it.
