# Vibration peaks by part

A TCP broker that routes a gearbox's vibration peaks to the engineers watching the gears or shafts that could be causing them. The test stand publishes its input speed with the peaks that it measured. Each engineer gets the peaks that fit their parts, along with any rival explanations.

    stet build
    tmp/main --listen 127.0.0.1:9000 --train examples/two-stage.json

An engineer connects, for example with `nc 127.0.0.1 9000`, and types:

    watch layshaft

The stand connects too, and reports peaks at 10 Hz, 30.1 Hz (with an amplitude of 0.8) and 500 Hz, at 1,800 rpm:

    peaks 1800 10 30.1:0.8 500

The stand is told `{"type":"published","reading":1,"unexplained":[500]}`, and the engineer sees:

    {"type":"watching","parts":["layshaft"]}
    {"type":"peak","reading":1,"rpm":1800,"hz":10,"ambiguous":false,"matches":[{"part":"layshaft","multiple":1,"predicted_hz":10}],"rivals":[]}
    {"type":"peak","reading":1,"rpm":1800,"hz":30.1,"amplitude":0.8,"ambiguous":true,"matches":[{"part":"layshaft","multiple":3,"predicted_hz":30}],"rivals":[{"part":"input","multiple":1,"predicted_hz":30}]}

Nothing is saved, and there's no sign-in, so listen only on a network that you trust.

## The gear train

[examples/two-stage.json](examples/two-stage.json) shows the file. Every field is required.

| Field | Meaning |
|-|-|
| `input_shaft` | The shaft whose speed the stand reports |
| `gears` | Up to 256, each with a `name`, the `shaft` that it's fixed to, and 1 to 1,000,000 `teeth`. An idler has a shaft of its own |
| `meshes` | The pairs of gears whose teeth meet |
| `highest_multiple` | The multiples of each rate from 1 to this are tried. At most 1,000,000 |
| `tolerance_percent` | How far a peak may be from a prediction, as a share of the prediction. Below 100, with up to 6 places |

Shafts and gears are both *parts*. A name is 1 to 64 ASCII letters, digits, `-`, `_` or `.`. A part's *order* is how often a shaft turns, or a gear's teeth meet, for each turn of the input shaft. Its predicted frequencies are multiple × order × rpm / 60.

## The protocol

A client sends one command on each line, and gets one line of JSON in reply. A stand has to read its replies too.

| Command | The reply's `type` and contents |
|-|-|
| `parts` | `parts`: each part's `name`, `kind` and exact `order`, such as `"6/77"` |
| `watch PART ...` | `watching`: all the `parts` that this connection now watches |
| `unwatch PART ...` | The same |
| `peaks RPM HZ[:AMPLITUDE] ...` | `published`: the number of the `reading`, and the `unexplained` frequencies, which fit no part |

A line has up to 32 KB, and a reading up to 256 peaks. A number, such as `574.25` or `1.2e-5`, has up to 40 characters and an exponent from -99 to 99. Every digit counts in the matching, but the numbers that the broker sends are 64-bit floats.

Between replies, a connection that watches parts also gets:

- `peak`, once for each peak that fits any of them. `matches` has the watched parts that fit, and `rivals` has all the others. `ambiguous` is true if there's more than one part in all.
- `missed`, with a `first_reading` and a `last_reading`, if it fell so far behind that those readings are gone. The broker keeps the latest 270,000 items, counting each reading, peak and explanation as one, or fewer if memory is short. A client that reads nothing for a minute while output is waiting is disconnected.

An `error` has a `code` and a `message`. The connection stays open after `bad_arguments`, `unknown_part` and `out_of_memory`, and is closed after `unknown_command`, `line_too_long` and `server_full`.

## What's proved and what's tested

Proved, for every input:

- In any train that's accepted, the input shaft's order is 1, and each gear's is exactly its teeth times its shaft's.
- A part is named for a peak, once, exactly when the peak is within the tolerance of one of its multiples at the speed in the same reading. The multiple that's named is one that fits. No part is named for a peak at 0 Hz, or at a standstill.
- A judged peak makes a message for an engineer exactly when it fits a watched part. That message names every part that fits, as a match or a rival, and is marked as ambiguous exactly when there are two or more.
- `watch` and `unwatch` change just the parts that they name, or nothing if one is unknown.
- Readings are numbered consecutively, and a number never comes to stand for another reading.

Checked each time that the broker starts: gears in mesh have exactly the same order. It's proved that no train is accepted without that.

Only tested:

- Reading the file, commands and numbers, writing the JSON, and the value of `predicted_hz`.
- That a sound train is accepted, and that ratios are listed in their lowest terms.
- Delivery: each message is sent once and in order, with several stands at once, and a stalled engineer holds nobody up and is told what was missed.
- The largest sizes, 100 engineers at once, and a shortage of memory, on the built program (test/load.py). The largest reading on the largest train holds up the broker for about 0.15 s.
