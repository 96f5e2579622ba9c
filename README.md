# Vibration peaks by part

This is a broker for a gearbox test stand. Each gear and shaft vibrates at frequencies that are set by its speed and its teeth. The stand sends the broker a *reading* over TCP, which is its input speed and the peaks that it measured. The broker works out which parts could be causing each peak, and sends it to the engineers who watch those parts, along with any rival explanations.

## Running it

Build the broker, and start it on the example gearbox:

    stet build
    tmp/main --listen 127.0.0.1:9000 --train examples/two-stage.json

Once it says that it's listening, run these lines in bash, in another terminal. They connect an engineer who watches the layshaft. Then they connect the stand, which reports peaks at 10 Hz, 30.1 Hz (with an amplitude of 0.8) and 500 Hz, at 1,800 rpm.

    exec 3<>/dev/tcp/127.0.0.1/9000
    echo 'watch layshaft' >&3
    head -n 1 <&3
    exec 4<>/dev/tcp/127.0.0.1/9000
    echo 'peaks 1800 10 30.1:0.8 500' >&4
    head -n 1 <&4
    head -n 2 <&3

They print:

    {"type":"watching","parts":["layshaft"]}
    {"type":"published","reading":1,"unexplained":[500]}
    {"type":"peak","reading":1,"rpm":1800,"hz":10,"ambiguous":false,"matches":[{"part":"layshaft","multiple":1,"predicted_hz":10}],"rivals":[]}
    {"type":"peak","reading":1,"rpm":1800,"hz":30.1,"amplitude":0.8,"ambiguous":true,"matches":[{"part":"layshaft","multiple":3,"predicted_hz":30}],"rivals":[{"part":"input","multiple":1,"predicted_hz":30}]}

The second line is the stand's *receipt*, which says that no part explains 500 Hz. The last two are the engineer's peaks. Only the layshaft explains 10 Hz, but 30.1 Hz could be the input shaft too, so it's marked as ambiguous. Any program that sends and reads lines over TCP, such as `nc`, can be a client.

Press Ctrl-C to stop the broker. If it can't start, it exits with 2 for a bad option or gear train, and with 1 for anything else, such as an address that's in use.

Nothing is saved, and there's no sign-in, so listen only on a network that you trust.

The broker's memory limit is its machine's or its container's, unless you set one, as in `STET_MEMORY=256M`. Less than 128 MB isn't supported. That much lets in about 125 clients with a small train, or 35 with the longest, and more memory lets in more. The rest get `server_full`.

## Tracing a chipped tooth

Two gears in mesh share a tooth meeting rate, so a peak there can't say which is damaged. Sidebands can: they lie on either side of that rate, spaced by the damaged gear's own turning rate. Add `"sidebands": 3` to the example's file, and start the broker again. At 1,800 rpm the pinion and the wheel meet at 690 Hz, the pinion turns at 30 Hz and the wheel at 10 Hz. The stand reports:

    peaks 1800 660:0.25 670:0.5 680:1 690:2 700:1 710:0.5 720:0.25

The engineer who watches `wheel` gets all seven peaks, and then their family. The third message and the eighth are:

    {"type":"peak","reading":1,"rpm":1800,"hz":680,"amplitude":1,"ambiguous":false,"matches":[{"part":"wheel","multiple":1,"sideband":-1,"predicted_hz":680}],"rivals":[]}
    {"type":"family","reading":1,"rpm":1800,"part":"wheel","multiple":1,"spacing_hz":10,"sidebands":[-3,-2,-1,1,2,3],"unshared":[-2,-1],"rivals":["pinion","lay-pinion","bull-gear"],"ratio":1.75}

The one who watches `pinion` gets 660, 690 and 720 Hz, all ambiguous, and then:

    {"type":"family","reading":1,"rpm":1800,"part":"pinion","multiple":1,"spacing_hz":30,"sidebands":[-1,1],"unshared":[],"rivals":["wheel","lay-pinion","bull-gear"],"ratio":0.25}

Nothing but the wheel explains 670 and 680 Hz, while the wheel explains all of the pinion's sidebands too. So the chipped tooth is on the wheel.

## Slow parts and the analyser's lines

An analyser reports each peak on its nearest line, so a peak can be off by half the spacing of the lines, however low its frequency is. A percentage doesn't cover that for a slow part. At 1,800 rpm the example's output shaft turns at about 2.338 Hz, which an analyser with lines 0.5 Hz apart reports as 2.5. Add `"line_spacing_hz": 0.5` to the file and start the broker again. For `peaks 1800 2.5`, the engineer who watches `output` now gets:

    {"type":"peak","reading":1,"rpm":1800,"hz":2.5,"ambiguous":false,"matches":[{"part":"output","multiple":1,"predicted_hz":2.3376623376623376}],"rivals":[]}

A peak *fits* a frequency if it's within the tolerance of it, or within half a line, edges included. The two aren't added. Half a line counts even when another part is within the tolerance, since either could be the cause. At 480 rpm, 2.5 Hz could be the output shaft's fourth multiple (2.494 Hz) or the layshaft's first (2.667 Hz), so it goes to both and is marked as ambiguous.

## The gear train

[examples/two-stage.json](examples/two-stage.json) shows the file. Every field but `sidebands` and `line_spacing_hz` is required.

| Field | Meaning |
|-|-|
| `input_shaft` | The shaft whose speed the stand reports |
| `gears` | Up to 256, each with a `name`, the `shaft` that it's fixed to, and 1 to 1,000,000 `teeth`. An idler has a shaft of its own |
| `meshes` | The pairs of gears whose teeth meet |
| `highest_multiple` | The multiples of each rate from 1 to this are tried. At most 1,000,000 |
| `tolerance_percent` | How far a peak may be from a prediction, as a share of the prediction. Below 100, with up to 6 places |
| `sidebands` | How many sidebands each multiple of a gear has on either side, from 0 to 100. Without it there are none |
| `line_spacing_hz` | How far apart the analyser's lines are, from 0 to 1,000, with up to 9 places. At 0, or without it, only the tolerance counts |

Shafts and gears are both *parts*. A name is 1 to 64 ASCII letters, digits, `-`, `_` or `.`. A part's *order* is how often a shaft turns, or a gear's teeth meet, for each turn of the input shaft. Its predicted frequencies are multiple × order × rpm / 60. A gear's sideband adds its number × the turning rate of the gear's own shaft, and a shaft has no sidebands.

A part is named once for a peak: by a plain multiple if one fits, or else by a sideband that does. Of several, the nearest within the tolerance is named, or if there's none, the nearest within half a line. Ties go to the lower frequency, then the sideband number nearer 0, then the lower multiple. No part is named for a peak at 0 Hz, or at a standstill.

## The protocol

A client sends one command on each line, and gets one line of JSON in reply.

| Command | The reply's `type` and contents |
|-|-|
| `parts` | `parts`: each part's `name`, `kind` and exact `order`, such as `"6/77"` |
| `watch PART ...` | `watching`: all the `parts` that this connection now watches |
| `unwatch PART ...` | The same |
| `peaks RPM HZ[:AMPLITUDE] ...` | `published`: the number of the `reading`, and the `unexplained` frequencies, which fit no part |

A line has up to 32 KB, and a reading up to 256 peaks. A number, such as `574.25` or `1.2e-5`, has up to 40 characters and an exponent from -99 to 99. Every digit counts in the matching, but the numbers that the broker sends are 64-bit floats.

Between replies, a connection that watches parts also gets:

- `peak`, once for each peak that fits any of them. `matches` has the watched parts that fit, and `rivals` has all the others, whether or not anyone watches them. `ambiguous` is true if there's more than one part in all. An explanation has a `sideband` unless it's a plain multiple.
- `family`, when a reading's peaks are named as two or more different sidebands of one multiple of a watched gear. A reading's families follow its peaks, in the order of `parts` and then by multiple. Each has `reading`, `rpm`, `part`, `multiple` and:
  - `spacing_hz`, the gear's turning rate, which is positive in reverse too.
  - `sidebands`, the numbers found, in ascending order, and `unshared`, those of them with a peak that fits no other part.
  - `rivals`, every other part that fits any of these sidebands' peaks, in the order of `parts`.
  - `ratio`, the sum of the sidebands' amplitudes over the plain multiple's. Where several peaks are named alike, the largest counts. It's left out if no peak is named as the plain multiple, if any such peak fits one of that multiple's sidebands too, or if any peak named for this gear and multiple lacks an amplitude above 0.
- `missed`, with a `first_reading` and a `last_reading`, if it fell so far behind that those readings are gone. The first of them may have been sent in part. The broker keeps the latest readings in its *feed*, which holds 270,000 items, or fewer if memory is short. Each reading, peak and explanation is an item, and a family isn't.

An engineer *keeps up* if their connection takes whatever is sent to it. Unless memory is short, they get everything, however long a burst is, since the next reading waits until the broker has sent them the last. So receipts may slow to the pace at which the broker can send. They never wait for a connection that's full, even for a moment, and its engineer then relies on the readings that are kept.

An `error` has a `code` and a `message`. The connection stays open after `bad_arguments`, `unknown_part` and `out_of_memory`, and is closed after `unknown_command`, `line_too_long`, `unfinished_line`, `server_full` and `shutting_down`. If a client closes its sending side partway through a line, that line may have been cut short, so it isn't run. It gets `unfinished_line` after the earlier replies, unless it's blank.

At SIGTERM or SIGINT the broker publishes nothing more, and exits with 0 within five seconds. A later reading gets `shutting_down`, or finds its connection closed. An engineer who keeps up is sent all that they're owed before they're closed. One who has stopped reading, or is too far behind to be sent it in about three seconds, may be cut off.

## Limits

These can mislead you about a peak's cause:

- A cause beyond `highest_multiple` lets another part be blamed alone. On the example at 1,800 rpm, 90 Hz could be the layshaft's ninth multiple, but only the input shaft is named. In the same way, a sideband beyond `sidebands` may be taken for another gear's.
- A stand that shortens its numbers can defeat half a line. With lines 0.732421875 Hz apart at 1,410 rpm, the example's output shaft is on the line at 2.197265625 Hz, which is unexplained if it's sent as 2.20. Rounding `line_spacing_hz` up, here to 0.75, allows for that, and for a spacing with over nine places.
- Once a part's rate is no more than one line, its multiples leave no gaps, so a peak among them says little about it.
- A sideband within the tolerance, or half a line, of its multiple can't be told from it. If a peak could be either, it's named as the multiple, and that family has no `ratio`. On the example, that's always so from the wheel's third multiple up, where the tolerance is wider than the 10 Hz between its sidebands.
- `ratio` means nothing if the amplitudes are in decibels.

These can cost you readings:

- With the very largest readings, the feed holds only two, so even a quick engineer may get `missed`.
- A client that reads nothing for a minute while output is waiting is disconnected. One that reads slowly may be too, since its system reports progress in steps. Even 360 KB a minute isn't a safe pace: with 256 gears, an engineer who read 1.2 MB a minute was cut off.
- Closing either side of a connection ends its subscription, so a client that closes its sending side isn't sent peaks that it's still owed.
- A stand that doesn't read its replies can lose readings without noticing.
- No place is kept for the stand, so idle strangers can fill the broker and keep it out.

## What's proved and what's tested

`stet prove --thorough` checks the proofs, and `stet test --thorough --scripts` runs the tests.

### Proved

These hold for every input, though a proof doesn't rule out a crash.

- **The train follows its file.** In any train that's accepted, the parts are just the file's shafts and gears, each of the right kind, and none stands still while the input turns. The input shaft's order is 1. Each gear has the file's teeth, and its order is exactly its teeth times its shaft's.
- **A peak is put down to the right parts.** A part is named for a peak, once, exactly when the peak fits one of its multiples or sidebands, at the speed in the same reading. Only those up to the file's `highest_multiple` and `sidebands` count, here and below. The one that's named is chosen as "The gear train" describes.
- **The analyser's rounding hides no part.** A multiple or a sideband that's reported exactly on its nearest line is put down to its part, unless that line is at 0 Hz. With no line spacing, only the tolerance counts.
- **Turning sidebands on takes nothing away.** If nothing else in the file changes, each part that was named for a peak is still named, by the same plain multiple.
- **Families agree with their peaks.** A reading has a family for a gear and a multiple, once, exactly when its own peaks are named as two or more different sidebands of that multiple. The families' order, and their `sidebands`, `unshared` and `rivals`, are as "The protocol" describes. A family has no `ratio` if a peak that's named as its plain multiple could be one of its sidebands.
- **Each reading is published once, or refused.** A well-formed reading is only refused when the broker is stopping, or when memory is short and no older one is left to drop. None is published after the broker has seen that it's stopping. The stand is told the reading's number, and exactly the peaks that fit no part, in order. Once a reading's turn has come, publishing it waits for nothing.
- **The feed keeps the latest readings.** They're numbered consecutively from 1. The feed stays within its capacity unless it holds just one reading, and unless memory is short, it drops no more old readings than that takes.
- **An engineer is sent just their own peaks and families.** While a reading is in the feed, they're sent the peaks that fit their parts, in the stand's order and with the stand's speed, frequency and amplitude, and then the families of their gears. Each peak names every part that fits, as a match or as a rival, and is marked as ambiguous exactly when there are two or more.
- **Nothing is skipped silently.** While an engineer stays connected, each of their peaks and families is sent once, or else its reading has left the feed and a `missed` message covers it. Nothing is sent after a send fails.
- **Watching only applies to later readings.** `watch` and `unwatch` change just the parts that they name, or nothing if one is unknown. Earlier readings are first sent, or reported as missed, for the parts that were watched before.

One rule is checked each time that the broker starts: gears in mesh have exactly the same order, and no ratio was rounded as it was reduced. It's proved that no train is accepted without that check.

### Only tested

The proofs begin once a file or a command has been read, and end where a message is handed to its connection. So reading files, commands and numbers is only tested, and so is writing the JSON, including the replies to `parts`, `watch` and `unwatch`. The same goes for the values of `predicted_hz`, `spacing_hz` and `ratio`, and for whether a `ratio` is given in the cases that the proof leaves open.

Publishing, the feed and sending are each proved separately. That they work together, so that messages do arrive, is only tested. The tests compare the whole broker with a plain model on generated sessions, and its peaks and families with exact fractions on random trains.

It's only tested that an engineer who keeps up gets everything, in a burst or at a shutdown, and that a slow one holds nobody up. The tests have stands that publish at once, shutdowns that race with them, and bursts of 1,000 large readings past engineers who are slow or have stopped reading.

It's only tested that a sound train is accepted, that one with an undriven shaft, a gear in no mesh or a mesh on one shaft is refused, and that ratios are listed in their lowest terms.

All that's said of time, size and memory is only tested too, as are the errors and exit codes. The tests run the built broker with the largest trains and readings, with 100 engineers at once, short of memory, and full of clients that don't read.
