# Vibration peaks by part

A TCP broker that routes a gearbox's vibration peaks to the engineers watching the gears or shafts that could be causing them. The test stand publishes its input speed with the peaks that it measured. Each engineer gets the peaks that fit their parts, along with any rival explanations.

    stet build
    tmp/main --listen 127.0.0.1:9000 --train examples/two-stage.json

An engineer connects, for example with `nc 127.0.0.1 9000`, and types:

    watch layshaft

The stand connects too, and reports peaks at 10 Hz, 30.1 Hz (with an amplitude of 0.8) and 500 Hz, at 1,800 rpm:

    peaks 1800 10 30.1:0.8 500

The stand is told `{"type":"published","reading":1,"unexplained":[500]}`, and the engineer sees:

    {"type":"watching","parts":["layshaft"]}
    {"type":"peak","reading":1,"rpm":1800,"hz":10,"ambiguous":false,"matches":[{"part":"layshaft","multiple":1,"predicted_hz":10}],"rivals":[]}
    {"type":"peak","reading":1,"rpm":1800,"hz":30.1,"amplitude":0.8,"ambiguous":true,"matches":[{"part":"layshaft","multiple":3,"predicted_hz":30}],"rivals":[{"part":"input","multiple":1,"predicted_hz":30}]}

Nothing is saved, and there's no sign-in, so listen only on a network that you trust.

The broker's memory limit is its machine's or its container's, unless you set one, as in `STET_MEMORY=256M`. Less than 128 MB isn't supported. That much lets in about 125 clients with a small train, or 35 with the longest, and more memory lets in more. The rest get `server_full`.

## Tracing a chipped tooth

Two gears in mesh share a tooth meeting rate, so a peak there can't say which is damaged. Sidebands can: they lie on either side of that rate, spaced by the damaged gear's own turning rate. Add `"sidebands": 3` to the example's file. At 1,800 rpm the pinion and the wheel meet at 690 Hz, the pinion turns at 30 Hz and the wheel at 10 Hz. The stand reports:

    peaks 1800 660:0.25 670:0.5 680:1 690:2 700:1 710:0.5 720:0.25

The engineer who watches `wheel` gets all seven peaks, and then their family. The third message and the eighth are:

    {"type":"peak","reading":1,"rpm":1800,"hz":680,"amplitude":1,"ambiguous":false,"matches":[{"part":"wheel","multiple":1,"sideband":-1,"predicted_hz":680}],"rivals":[]}
    {"type":"family","reading":1,"rpm":1800,"part":"wheel","multiple":1,"spacing_hz":10,"sidebands":[-3,-2,-1,1,2,3],"unshared":[-2,-1],"rivals":["pinion","lay-pinion","bull-gear"],"ratio":1.75}

The one who watches `pinion` gets 660, 690 and 720 Hz, all ambiguous, and then:

    {"type":"family","reading":1,"rpm":1800,"part":"pinion","multiple":1,"spacing_hz":30,"sidebands":[-1,1],"unshared":[],"rivals":["wheel","lay-pinion","bull-gear"],"ratio":0.25}

Nothing but the wheel explains 670 and 680 Hz, while the wheel explains all of the pinion's sidebands too. So the chipped tooth is on the wheel.

## Slow parts and the analyser's lines

An analyser reports each peak on its nearest line, so a peak can be off by half the spacing of the lines, however low its frequency is. A percentage doesn't cover that for a slow part. At 1,800 rpm the example's output shaft turns at about 2.338 Hz, which an analyser with lines 0.5 Hz apart reports as 2.5. Add `"line_spacing_hz": 0.5` to the file, and the engineer who watches `output` gets it:

    {"type":"peak","reading":1,"rpm":1800,"hz":2.5,"ambiguous":false,"matches":[{"part":"output","multiple":1,"predicted_hz":2.3376623376623376}],"rivals":[]}

A peak *fits* a frequency if it's within the tolerance of it, or within half a line, edges included. The two aren't added. Half a line counts even when another part is within the tolerance, since either could be the cause. At 480 rpm, 2.5 Hz could be the output shaft's fourth multiple (2.494 Hz) or the layshaft's first (2.667 Hz), so it goes to both and is marked as ambiguous.

## The gear train

[examples/two-stage.json](examples/two-stage.json) shows the file. Every field but `sidebands` and `line_spacing_hz` is required.

| Field | Meaning |
|-|-|
| `input_shaft` | The shaft whose speed the stand reports |
| `gears` | Up to 256, each with a `name`, the `shaft` that it's fixed to, and 1 to 1,000,000 `teeth`. An idler has a shaft of its own |
| `meshes` | The pairs of gears whose teeth meet |
| `highest_multiple` | The multiples of each rate from 1 to this are tried. At most 1,000,000 |
| `tolerance_percent` | How far a peak may be from a prediction, as a share of the prediction. Below 100, with up to 6 places |
| `sidebands` | How many sidebands each multiple of a gear has on either side, from 0 to 100. Without it there are none |
| `line_spacing_hz` | How far apart the analyser's lines are, from 0 to 1,000, with up to 9 places. At 0, or without it, only the tolerance counts |

Shafts and gears are both *parts*. A name is 1 to 64 ASCII letters, digits, `-`, `_` or `.`. A part's *order* is how often a shaft turns, or a gear's teeth meet, for each turn of the input shaft. Its predicted frequencies are multiple × order × rpm / 60. A gear's sideband adds its number × the turning rate of the gear's own shaft, and a shaft has no sidebands. A part is named once for a peak: by a plain multiple if one fits, or else by a sideband that does. Of several, the nearest within the tolerance is named, or if there's none, the nearest within half a line.

## The protocol

A client sends one command on each line, and gets one line of JSON in reply.

| Command | The reply's `type` and contents |
|-|-|
| `parts` | `parts`: each part's `name`, `kind` and exact `order`, such as `"6/77"` |
| `watch PART ...` | `watching`: all the `parts` that this connection now watches |
| `unwatch PART ...` | The same |
| `peaks RPM HZ[:AMPLITUDE] ...` | `published`: the number of the `reading`, and the `unexplained` frequencies, which fit no part |

A line has up to 32 KB, and a reading up to 256 peaks. A number, such as `574.25` or `1.2e-5`, has up to 40 characters and an exponent from -99 to 99. Every digit counts in the matching, but the numbers that the broker sends are 64-bit floats.

Between replies, a connection that watches parts also gets:

- `peak`, once for each peak that fits any of them. `matches` has the watched parts that fit, and `rivals` has all the others, whether or not anyone watches them. `ambiguous` is true if there's more than one part in all. An explanation has a `sideband` unless it's a plain multiple.
- `family`, when a reading's peaks are named as two or more different sidebands of one multiple of a watched gear. A reading's families follow its peaks. Each has `reading`, `rpm`, `part`, `multiple` and:
  - `spacing_hz`, the gear's turning rate, which is positive in reverse too.
  - `sidebands`, the numbers found, in ascending order, and `unshared`, those of them with a peak that fits no other part.
  - `rivals`, every other part that fits any of these sidebands' peaks, in the order of `parts`.
  - `ratio`, the sum of the sidebands' amplitudes over the plain multiple's. Where several peaks are named alike, the largest counts. It's left out if no peak is named as the plain multiple, if any such peak fits one of that multiple's sidebands too, or if any peak named for this gear and multiple lacks an amplitude above 0.
- `missed`, with a `first_reading` and a `last_reading`, if it fell so far behind that those readings are gone. The first of them may have been sent in part. The broker keeps the latest readings in its *feed*, which holds 270,000 items, or fewer if memory is short. Each reading, peak and explanation is an item, and a family isn't.

An engineer *keeps up* if their connection takes whatever is sent to it. Unless memory is short, they get everything, however long a burst is, since the next reading waits until the broker has sent them the last. So receipts may slow to the pace at which the broker can send. They never wait for a connection that's full, even for a moment, and its engineer then relies on the readings that are kept.

An `error` has a `code` and a `message`. The connection stays open after `bad_arguments`, `unknown_part` and `out_of_memory`, and is closed after `unknown_command`, `line_too_long`, `unfinished_line`, `server_full` and `shutting_down`. If a client closes its sending side partway through a line, that line may have been cut short, so it isn't run. It gets `unfinished_line` after the earlier replies, unless it's blank.

At SIGTERM or SIGINT the broker publishes nothing more, and exits with 0 within five seconds. A later reading gets `shutting_down`, or finds its connection closed. An engineer who keeps up is sent all that they're owed before they're closed. One who has stopped reading, or is too far behind to be sent it in about three seconds, may be cut off.

## Limits

These can mislead you about a peak's cause:

- A cause beyond `highest_multiple` lets another part be blamed alone. On the example at 1,800 rpm, 90 Hz could be the layshaft's ninth multiple, but only the input shaft is named. In the same way, a sideband beyond `sidebands` may be taken for another gear's.
- A stand that shortens its numbers can defeat half a line. With lines 0.732421875 Hz apart at 1,410 rpm, the example's output shaft is on the line at 2.197265625 Hz, which is unexplained if it's sent as 2.20. Rounding `line_spacing_hz` up, here to 0.75, allows for that, and for a spacing with over nine places.
- Once a part's rate is no more than one line, its multiples leave no gaps, so a peak among them says little about it.
- A sideband within the tolerance, or half a line, of its multiple can't be told from it. If a peak could be either, it's named as the multiple, and that family has no `ratio`. On the example, that's always so from the wheel's third multiple up, where the tolerance is wider than the 10 Hz between its sidebands.
- `ratio` means nothing if the amplitudes are in decibels.

These can cost you readings:

- With the very largest readings, the feed holds only two, so even a quick engineer may get `missed`.
- A client that reads nothing for a minute while output is waiting is disconnected. One that reads slowly may be too, since its system reports progress in steps. Even 360 KB a minute isn't a safe pace: with 256 gears, an engineer who read 1.2 MB a minute was cut off.
- Closing either side of a connection ends its subscription, so a client that closes its sending side isn't sent peaks that it's still owed.
- A stand that doesn't read its replies can lose readings without noticing.
- No place is kept for the stand, so idle strangers can fill the broker and keep it out.

## What's proved and what's tested

### Proved

These hold for every input. A proof about a result covers the calls that return, and doesn't rule out a panic.

- **The train.** In any train that's accepted, the parts are just the file's shafts and gears, each of the right kind, and no order is 0. The input shaft's order is 1, and each gear has the file's teeth, and an order that's exactly its teeth times its shaft's.
- **Matching.** A part is named for a peak, once, exactly when the peak fits one of its multiples or sidebands, at the speed in the same reading. Only those up to the file's `highest_multiple` and `sidebands` count, here and below. No part is named for a peak at 0 Hz, or at a standstill.
- **Which frequency is named.** A multiple that fits comes before any sideband. Next, one within the tolerance comes before one that's only within half a line, and then the nearest comes first. Ties go to the lower frequency, then the sideband number nearer 0, then the lower multiple.
- **Line spacing.** A part's multiple or sideband that's rounded to the nearest line is put down to that part, unless it rounds to 0 Hz. With a spacing of 0, only the tolerance counts.
- **Turning sidebands on.** If nothing else in the file changes, each part that was named for a peak without sidebands is still named, by the same plain multiple.
- **Families.** A reading has a family for a gear and a multiple, once, exactly when its own peaks are named as two or more different sidebands of that multiple. Families are in the order of the parts, and then by multiple. Their `sidebands`, `unshared` and `rivals` are exactly as "The protocol" describes them.
- **Ratios.** A family has no `ratio` if any peak that's named as its plain multiple fits one of that multiple's sidebands too.
- **Publishing.** Each reading is added once to the feed, unless it's refused. A well-formed reading is only refused when the broker is stopping, or when memory is short and no older one is left to drop. The stand is told its number, and exactly the peaks that fit no part, in order. A reading is only added after the broker has seen that it isn't stopping. Once its turn has come, publishing waits for nothing.
- **The feed.** Readings are numbered consecutively from 1, and no number is reused while the broker runs. The feed stays within its capacity unless it holds just one reading. Unless memory is short, it drops no more old readings than that takes.
- **One reading's messages.** While a reading is in the feed, an engineer is sent exactly the peaks that fit their parts, once each and in the stand's order, with the stand's speed, frequency and amplitude. Each message names every part that fits, as a match if it's watched and as a rival if it isn't. It's marked as ambiguous exactly when there are two or more. After the peaks come exactly the families of their gears, once each and in order.
- **No silent gaps.** While an engineer stays connected, each of their peaks and families is sent, once and in order, or else its reading has left the feed and a `missed` message covers it. Nothing is sent after a send fails.
- **Watching.** `watch` and `unwatch` change just the parts that they name, or nothing if one is unknown. They only apply to later readings: the earlier ones are first sent, or reported as missed, for the parts that were watched before.

The proofs leave two gaps:

- They don't say that an engineer who keeps up gets everything, in a burst or at a shutdown, or that a reading's turn never waits for a slow one. Both are only tested.
- They begin once a file or a command has been parsed, and end where a message is handed to the connection. Publishing, the feed and sending are each proved separately, and the code that joins them is only tested. That's `SharedFeed`, the `Pacer` that gives stands their turns, `run_command`, and each connection's keeping of one subscription.

### Checked as it runs

Each time that the broker starts, it checks that gears in mesh have exactly the same order, and that reducing a ratio leaves no remainder. It's proved that no train is accepted without that.

### Only tested

- Reading the file, commands and numbers, writing the JSON, the replies to `parts`, `watch` and `unwatch`, the values of `predicted_hz` and `spacing_hz`, and the rest of what's said of `ratio`: its value, its other reasons to be left out, and that it's there otherwise.
- That a sound train is accepted, that one with an undriven shaft, a gear in no mesh or a mesh on one shaft is refused, and that ratios are listed in their lowest terms. Small trains of any shape are compared with a plain model.
- That messages do arrive: engineers are woken by a new reading, several stands can publish at once, and a stalled engineer holds nobody up. Generated sessions on the whole broker are compared with a plain model.
- That those who keep up miss nothing, with generated bursts that overlap on a feed that keeps one reading, and with shutdowns that race with such bursts. A shutdown with stalled engineers still takes under five seconds.
- Any silence between lines, the minute partway through one, the minute without reading, the longest line, and input that ends anywhere in a line.
- On the built program (test/delivery.py): SIGTERM during a run, and bursts of up to 1,000 large readings to one or ten engineers, also past others who are stalled, slow or catching up.
- On the built program (test/load.py): the largest sizes, 100 engineers at once, `server_full`, a shortage of memory, engineers who each stall on another reading, a broker that's full of stalled or silent clients, and the reading with the most families. Sidebands and families are compared with exact fractions on random trains, with and without a line spacing. The largest reading on the longest train holds up the broker for about 0.1 s, or up to about 0.2 s with sidebands and a line spacing, which is tested to be under a second.
