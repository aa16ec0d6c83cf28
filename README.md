# Bench pacemaker simulator

An invented two-chamber pacemaker and a made-up heart, for testing a programming console with no
patient involved. Over TCP, consoles program the pacemaker, disturb the heart, and read labeled
events and counters. It isn't a medical device, or a model of any real one.

    stet build
    tmp/main --listen 127.0.0.1:9000 --clock manual

With `--clock manual`, time moves only when a console advances it, so a test repeats exactly.
Without it, the heart beats in real time. All consoles share one bench, and nothing is saved.
There's no sign-in, so listen only where every caller is trusted.

This console speeds up the pacing, and stops the heart for two seconds:

```python
import json, socket, struct

link = socket.create_connection(("127.0.0.1", 9000)).makefile("rwb")

def send(**request):
    body = json.dumps(request).encode()
    link.write(struct.pack(">H", len(body)) + body)
    link.flush()
    while True:
        message = json.loads(link.read(struct.unpack(">H", link.read(2))[0]))
        if message["type"] not in ("event", "gap"):
            return message
        print(message.get("at_ms"), message.get("label"), end=", ")

send(type="subscribe")
send(type="temporary", lower_rate_bpm=80)
send(type="pause", chamber="both", duration_ms=2000)
send(type="advance", duration_ms=2000)
```

    850 AP, 1000 VP, 1000 SET, 1600 AP, 1750 VP,

## The protocol

A frame is a two-byte, big-endian size, and then that many bytes, which hold one JSON object with a
`type`. A request has at most 4096 bytes. Each gets one reply, in order, which is
`{"type":"ok","at_ms":0}` unless this table says otherwise. `at_ms` is the bench's time.

| Request | Fields | What it does |
|-|-|-|
| `ping` | | Nothing, but it keeps the connection alive. |
| `status` | | Replies with `status`: the `mode` (the active `pacing_mode`, or `ddi` during a mode switch), the `active` and `permanent` settings, any `temporary` ones, whether a change is `pending`, and the `heart`. |
| `counters` | | Replies with `counters`, whose `counts` has a number for each label. |
| `clear_counters` | | Sets them to 0. |
| `subscribe`, `unsubscribe` | | Starts or stops this console's events. |
| `program` | any settings | Changes the permanent settings, from the beat that ends the cycle. |
| `temporary` | any settings | The same, but only until this console sends `revert` or its connection ends. |
| `revert` | | Goes back to the permanent settings, from the beat that ends the cycle. |
| `advance` | `duration_ms` (1 to 60000) | Moves a manual clock. |
| `set_heart` | `sinus_interval_ms` (100 or more, default 800), `av_conduction_ms` (default 140), `av_block` (default false) | Sets the heart's normal rhythm. A field that's left out goes back to its default. |
| `pause` | `chamber`, `duration_ms` | Stops the chamber's own beats. |
| `race` | `chamber`, `interval_ms` (100 or more), `duration_ms` | Makes it beat at that interval. |
| `noise` | `chamber`, `interval_ms` (5 or more, default 20), `duration_ms` | Puts pulses on its lead that aren't beats. |
| `extra_beat` | `chamber` | Makes it beat once, in the next millisecond. |
| `calm` | `chamber` | Ends its disturbances. |

A `chamber` is `atrium`, `ventricle` or `both`.

A refused request changes nothing, and gets `{"type":"error","code":…,"message":…}`. The code is
`bad_request`, `contradiction`, `temporary_in_use` or `clock_is_real`.

**Send a request at least once a minute,** or the connection counts as dropped. A console that's slow
to read can keep its temporary settings for longer than that, as NOTES.md explains. When the server
ends a connection, it tries to send `{"type":"goodbye","reason":…}`, where the reason is `silent`,
`too_long`, `not_json`, `full` or `shutdown`.

### Events

A subscriber gets frames like `{"type":"event","seq":0,"at_ms":850,"label":"AP"}`. Those that
happened before a reply arrive before it. If it falls more than 65,536 events behind, it gets
`{"type":"gap","missed":…}` in place of the oldest.

| Label | Meaning (A is the atrium, and V the ventricle) |
|-|-|
| `AP`, `VP` | Paced. |
| `AS`, `VS` | Sensed, and believed to be a beat. |
| `AR`, `VR` | Sensed in a refractory period, so not acted on. |
| `AN`, `VN` | Taken for noise. |
| `AB`, `VB` | Arrived in a blanking period. The bench reports it, but the pacemaker never hears it. |
| `AU`, `VU` | Arrived in a chamber that the mode doesn't sense, even in blanking. The pacemaker never hears it either. |
| `VX` | Would have been `VS`, but came in a [safety window](#safety-pacing). It isn't a beat. |
| `MS_ON`, `MS_OFF` | Mode switch, in `ddd`: the ventricle stopped, or resumed, following the atrium. Leaving `ddd` ends a switch too. |
| `SET` | Different settings took effect. |

### Settings

| Name | Range | At start | Meaning |
|-|-|-|-|
| `pacing_mode` | [see below](#pacing-modes) | `ddd` | Which chambers are paced and sensed. |
| `lower_rate_bpm` | 30–175 | 60 | The pacemaker paces to keep the ventricle this fast, or in `aai` and `aoo` the atrium. |
| `upper_rate_bpm` | 50–210 | 120 | It never paces faster than this. |
| `mode_switch_rate_bpm` | 100–300 | 175 | It stops following an atrium whose beats (`AS` and `AR`) stay faster than this. |
| `av_delay_ms` | 30–350 | 150 | From an atrial beat to the ventricular pace. |
| `atrial_blanking_ms` | 10–200 | 50 | Atrial sensing is off after an atrial beat, |
| `far_field_blanking_ms` | 10–200 | 30 | and after a ventricular beat. |
| `ventricular_blanking_ms` | 10–200 | 100 | Ventricular sensing is off after a ventricular beat, |
| `crosstalk_blanking_ms` | 10–200 | 30 | and after an atrial pace. |
| `atrial_refractory_ms` | 100–500 | 250 | The atrium is refractory from its beat until this long after the ventricle's, or in `aai` after its own. |
| `ventricular_refractory_ms` | 100–500 | 250 | The ventricle is refractory for this long after its beat. |
| `noise_window_ms` | 10–100 | 50 | A signal sooner than this after the last one heard is noise. |
| `safety_pacing` | `true`, `false` | `false` | A ventricular signal just after an atrial pace doesn't withhold the ventricular pace. [See below](#safety-pacing). |

In every mode, settings are contradictory unless all of these hold, where a rate's interval is
60,000 ms divided by the rate, rounded down for the lower rate and up for the others:

- lower rate < upper rate < mode switch rate
- AV delay + atrial refractory ≤ the upper rate's interval
- ventricular blanking ≤ ventricular refractory < the upper rate's interval
- far-field blanking ≤ atrial refractory
- crosstalk blanking < AV delay
- atrial blanking + noise window < the mode switch rate's interval
- the longer of far-field and ventricular blanking + noise window + AV delay ≤ the lower rate's interval
- ventricular blanking + noise window ≤ the upper rate's interval

### Pacing modes

| Mode | Paces | Senses | Timing |
|-|-|-|-|
| `ddd` | both | both | The ventricle follows the atrium, between the two rates. A racing atrium switches it to `ddi`. |
| `ddi` | both | both | The ventricle is paced when the lower rate's wait is up, and the atrium one AV delay before. |
| `doo` | both | neither | As `ddd` would be with no signals. |
| `vvi` | ventricle | ventricle | Paced when the lower rate's wait is up. |
| `voo` | ventricle | neither | The same. |
| `aai` | atrium | atrium | The same, so a blocked heart gets no ventricular beats. |
| `aoo` | atrium | neither | The same. |

A cycle runs from one ventricular beat, paced or believed, to the next. In `aai` and `aoo` it runs
between atrial beats. A new mode takes effect at the beat that ends the old mode's cycle, and starts
as if both chambers had just beaten.

### Safety pacing

A ventricular signal just after an atrial pace may be only that pace's echo. While `safety_pacing` is
on, each `AP` opens a safety window of 110 ms, which closes early if the cycle ends. A signal in it
that would have been `VS` is `VX`, so this shows only in `ddd` and `ddi`. The cycle goes on, and the
ventricle is paced 110 ms after the `AP`, or at its usual time if that's sooner:

    1850 AP, 1890 VX, 1960 VP

That's an ordinary `VP`. So it waits if it would break the upper rate, and a `VS` that comes once the
window is over still prevents it.

[NOTES.md](NOTES.md) has the finer rules.

## What's proved, and what's tested

### Proved

Of the pacemaker, for every millisecond, whatever its signals, mode and settings
(`src/pacemaker.stet`, `src/pacemaker_rules.stet`):

- No chamber is paced that the active mode doesn't pace. A signal in a chamber that it doesn't sense
  is reported, and changes nothing else.
- No pace comes sooner after its chamber's last beat, paced or believed, or after a new mode's start,
  than the active upper rate allows. No chamber is paced in the same millisecond as a beat that it
  believed.
- No cycle outlasts the active lower rate's interval. After a mode switch, and in every mode but
  `ddd`, the ventricle is paced only when that wait is up, unless the cycle has had a `VX`.
- Blanking lasts just as long as is programmed. A blanked signal changes no pace, and leaves the
  pacemaker exactly as it would have been.
- Each signal is believed, refractory, noise, blanked, unsensed or `VX` just as this page and NOTES.md
  say. Each pace comes in just the millisecond that they give, and the mode switches just when their
  score says so. A new mode starts afresh as they say, and no other change does.
- There's no `VX`, and so no safety pace, with `safety_pacing` off, or outside `ddd` and `ddi`.
- Whatever signals follow a `VX`, its cycle gets any ventricular pace that it would have had without
  that signal, and gets it no later.
- A mode that paces both chambers never paces the ventricle in a cycle that had no atrial beat. Only
  an `AS` or `AR` in `ddd` that's faster than the upper rate can switch the mode to DDI.
- The active settings change as a whole, at the beat that ends a cycle and at no other time.
- Active settings have none of the contradictions above. The blanking and refractory periods that
  they start at a ventricular beat, or between two cycles of `aai`, are over by the time the chamber
  can next be paced, and so is a noise window that follows that blanking.

Of the bench, over its whole life (`src/bench.stet`, `src/bench_rates.stet`):

- The pacemaker runs once for each millisecond. It's handed the temporary settings if there are any,
  and otherwise the permanent ones. They're active from the end of the cycle, which is within two
  seconds of the bench's time.
- The events are just what it did, in order, at the times when it did it. Among them, no pace follows
  an earlier beat of its chamber faster than the upper rate that was active, even across a change of
  mode.
- Each counter is the number of such events since the last `clear_counters`.

Of a request, once it has been parsed (`src/commands.stet`):

- It's refused just if it would leave contradictory settings, temporary ones are in its way, or it
  advances a real clock. The code says which, and a refused request alters nothing.
- An accepted change sets the fields that it names, and no others. Only `program` alters the
  permanent settings, and no console can alter another's temporary ones. `revert` ends its own.
- `advance` moves the clock by just its duration. `status` and `counters` report the bench as it is.

Of a connection (`src/session.stet`, `src/feed.stet`):

- Its requests run under an id that no other console has. However its handler returns or fails, that
  console is released, which ends its temporary settings and nobody else's.
- Answering a frame runs no request but the one that it holds. That's run once, and gets one reply.
- A subscriber is sent the log's events from its `subscribe` on, in order, and once each. Any that it
  skips are counted exactly by a `gap`, which only happens when they're more than 65,536 behind. A
  parsed request's reply is sent after the events that came before it.

### Where the proofs stop

- They begin with a parsed request, and end with the messages that are handed to the connection.
  JSON, framing, the spelling of labels and modes, and the socket are only tested.
- They don't follow the bench from one request to the next. That every connection works on the same
  one, and that each change to it is kept, and kept just once, is only tested.
- They don't cover a call that panics. The release after a panic is only tested.
- They don't say that anything happens in time. It's only tested that a dead or silent connection is
  noticed, that a waiting subscriber is woken, and that a real clock keeps the bench moving.
- They don't say that a racing atrium switches the mode, since blanking and the noise window can hide
  its beats. That's only tested, at the starting settings, and NOTES.md has races that don't.
- They hold for any signals. The heart, what requests do to it, and its wiring to the pacemaker are
  only tested.

The tests also compare every event of random sessions with those of a second pacemaker
(`src/model.tests`), in every mode and at settings from all over their ranges. The ranges themselves
are checked at run time, as each request is read. So is that a subscriber never reads past the end of
the log.

`slow/silence.stet` checks the minute of silence on real sockets. It's too slow for
`stet test --scripts`, and its first lines say how to run it.
