# Reviews

## 2027-01-07, at ddc01ec

One bug was found.

### Bug: an engineer who reads everything at once still loses peaks when the stand is busy

**Input.** Start the broker on examples/two-stage.json. An engineer sends `watch wheel`, and copies all that arrives to a file with `cat`. The stand replays a run: it sends 1,000 lines without a pause, each `peaks 1800` followed by ` 690` 256 times, and reads its receipts as they come. Both are on the loopback address, and memory isn't short.

**The right answer** is 256,000 `peak` messages and no `missed`. Rule 4 in NOTES.md says that I get each peak that fits my part. The only exception is rule 6, for a slow engineer, and this one isn't slow: it gets all 256,000 in 1.1 s if the stand waits for each receipt. Nothing says that a stand has to wait, and test/load.py has one that doesn't.

**What the program did.** The stand was told that every reading was published. In four runs of four, the engineer got about 122,000 peaks and about 600 messages such as `{"type":"missed","first_reading":51,"last_reading":51}`. So over half of the peaks were lost, and there's no way to ask for them again.

It happens with a realistic reading too. Add `"sidebands": 3`, and send a chipped wheel's 42 peaks at 1,800 rpm: 690 × m + 10 × k Hz with an amplitude of 1, for m from 1 to 6 and k from -3 to 3. After 10,000 of these, each watcher of `wheel` is owed 420,000 peaks and 60,000 families.

| The stand | Engineers | Runs | Peaks that one got | Families that one got |
|-|-|-|-|-|
| doesn't wait | 1 | 3 | 356,247 to 389,520 | 21,942 to 41,706 |
| waits for each receipt | 1, and 5 | 1 each | all | all |
| waits for each receipt | 20 | 3 | 219,938 to 236,749 | 17,772 to 20,461 |

In similar runs that lost peaks for a lone engineer, `cat` was idle for most of the time, and the socket's queues were never seen above 220 KB. Nothing was lost in a burst of 3,000 of these readings, at a steady 1,000 a second, or in long bursts of readings with 7 or 21 peaks.

### For the owner to decide

These aren't counted as bugs, but each was seen, and could hurt a user.

- **A stand that shortens its numbers defeats half a line.** With lines 0.732421875 Hz apart at 1,410 rpm, the output shaft's line is 2.197265625 Hz, which reaches its engineer. Printed as `2.20`, it's unexplained. A spacing with ten places, such as 0.3662109375 (48,000 / 131,072), is refused, as the ticket asks.
- **A peak looks certain when its real cause is beyond the file's limits.** With 3 sidebands, `peaks 1800 630:1 690:2 750:1` could be the wheel's sidebands -6 and 6. The pinion gets a family with `unshared` [-2], and the wheel isn't among its rivals. README.md warns of that, but not of the same for `highest_multiple`: `peaks 1800 90` could be the layshaft's ninth multiple, and `input` alone is blamed.
- **A sideband close to its multiple is taken for it, and changes `ratio`.** With 3 sidebands, `peaks 1800 2050:1 2060:4 2070:1 2080:4 2090:1` has sidebands that add up to 10 times the multiple. Its `ratio` is 0.5, so a badly damaged wheel looks mild.
- **An engineer who is cut off gets no `missed`,** though rule 6 says that they're always told. One who was far behind and read three messages a second was reset. One who was behind at a shutdown got 2,048 of 76,800 peaks, and then an ordinary close. One who left a command half typed for over a minute was closed with no message.
- **Strangers can keep the stand out.** At 128 MB, 127 connections that each sent `parts` and then sat idle got the stand `server_full`. Anyone can publish, too. An earlier ticket accepted both.
- **Three gears that all mesh with each other are accepted,** though they'd jam if all are external. An earlier ticket accepted that too.

### What was tried, and was right

- 42,000 peaks on 300 random trains with branches, idlers and any shaft as the input, against a new model in exact fractions. The peaks were on and just past the edges of the tolerance and of half a line, and at ties, in reverse and at a standstill too. Every receipt and message agreed, including 1,114 families.
- About 50 odd train files: the edges of `line_spacing_hz`, wrong types, misspelled and repeated keys, a byte order mark, and a file that's cut short or doubled.
- About 45 odd numbers and lines: huge exponents, `-0`, `nan`, tabs, CR, bytes that aren't UTF-8, HTTP and a line that's too long.
- Four stands at once, a stand that closes its sending side, a line that's cut off, and 900,000 readings in 128 MB.
- The reading with the most families, with 30 stalled engineers, who delayed the stand by 0.02 s at most. The largest reading on the longest train, with 100 sidebands, a line spacing and extreme exponents, took 0.3 s at most.

## 2027-01-07, at b655dde

No new bug was found. This review looked where the one above didn't, mostly at how connections end. The code hasn't changed, so that review's bug is still open.

### For the owner to decide

Each was seen, and could hurt a user. The first and the third aren't counted as bugs because they're the server library's way of stopping and of dropping slow clients. README.md or NOTES.md allows the others. All but the third are on examples/two-stage.json.

- **At a shutdown, the stand is told `published` after the engineers have been closed.** An engineer watches `layshaft` and keeps up. The stand repeats `peaks 1800 10`, waiting for each receipt, and the broker gets SIGTERM. At 100 readings a second, the last reading that had a receipt never reached the engineer, in ten runs of ten. With no pause between readings, the stand was served for 3.4 s more, and about 150,000 readings went to nobody. No `missed` is sent. NOTES.md only warns of this for an engineer who is behind.
- **A stand that doesn't read its replies loses readings, and may not notice.** In bash, `cat run.txt > /dev/tcp/HOST/PORT` with 1,000 lines of `peaks 1800 10 30.1:0.8 500` exits with 0, but only 303 are published. A trial with 10 readings loses none. A stand that stayed connected without reading wrote about 70,000 readings before it was reset, and 5,241 were published. Engineers see no gap in the numbers.
- **An engineer who reads well over README.md's 360 KB a minute can still be cut off.** The train is a row of 256 gears of 1,000 teeth, and the stand sends ten readings a second, each `peaks 60` and ` 1` 256 times. An engineer watches the first shaft, reads at full speed for 10 s, and then reads a steady 1.2 MB a minute. It was reset 61 s later, with no `missed`. Its system had grown its receive buffer to 32 MB. On the two-stage example the buffers stayed under 7 MB, and nobody was cut off at 600 KB a minute.
- **A stand that connects early loses its first reading.** If it says nothing for its first minute, as while the gearbox is run up, it's closed with no message. Its first write still succeeds, and only the missing receipt shows the loss. Sending `parts` on connecting avoids this.
- **A replayed file's last reading is dropped if no newline follows it.** `peaks 1800 690`, a newline, `peaks 1800 30` and a close of the sending side get one receipt and no error.
- **A client that closes its sending side isn't sent peaks that were already published.** `watch wheel` and `peaks 1800 690`, sent together before that close, get `watching` and `published`, but neither `peak` nor `missed`.

### What was tried, and was right

- The minute of silence on a real clock while peaks flow, blank lines as a heartbeat, and a command whose halves are on either side of a backlog that takes two minutes to read.
- An `unwatch` from an engineer who is always behind. An engineer who read the 32,768 families of one reading at full speed delayed the stand by 2 ms at most.
- 540,000 readings in seven shapes, one shape after another, in 128 MB, alone and with 125 stalled clients. None was refused, and an engineer who kept up missed nothing. The same held for the reading with the most families, among others, with 107 stalled.
- 3,000 idle engineers, 10,000 connections that were reset at once, a restart on the same port, and the broker's own output sent back to it.
- Lines of 32,767 to 32,769 bytes with LF and CR LF, and exponents at the limits of 32 and 64 bits. A burst of readings that ends in a bad, long or cut-off line keeps all of its receipts and peaks.
- Trains of 128 stages that step up or down by a million at each, with the smallest and largest numbers. Nothing panicked, and the slowest reading took 0.3 s.
- About 30 more train files: split and back-to-back power paths, a loop that jams by one part in 10^12, repeated meshes, a mesh of three, 65,280 meshes, one train inside another, a link and a pipe.
