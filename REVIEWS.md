# Reviews

## 2027-01-07, at ddc01ec

One bug was found.

### Bug: an engineer who reads everything at once still loses peaks when the stand is busy

**Input.** Start the broker on examples/two-stage.json. An engineer sends `watch wheel`, and copies all that arrives to a file with `cat`. The stand replays a run: it sends 1,000 lines without a pause, each `peaks 1800` followed by ` 690` 256 times, and reads its receipts as they come. Both are on the loopback address, and memory isn't short.

**The right answer** is 256,000 `peak` messages and no `missed`. Rule 4 in NOTES.md says that I get each peak that fits my part. The only exception is rule 6, for a slow engineer, and this one isn't slow: it gets all 256,000 in 1.1 s if the stand waits for each receipt. Nothing says that a stand has to wait, and test/load.py has one that doesn't.

**What the program did.** The stand was told that every reading was published. In four runs of four, the engineer got about 122,000 peaks and about 600 messages such as `{"type":"missed","first_reading":51,"last_reading":51}`. So over half of the peaks were lost, and there's no way to ask for them again.

It happens with a realistic reading too. Add `"sidebands": 3`, and send a chipped wheel's 42 peaks at 1,800 rpm: 690 × m + 10 × k Hz with an amplitude of 1, for m from 1 to 6 and k from -3 to 3. After 10,000 of these, each watcher of `wheel` is owed 420,000 peaks and 60,000 families.

| The stand | Engineers | Runs | Peaks that one got | Families that one got |
|-|-|-|-|-|
| doesn't wait | 1 | 3 | 356,247 to 389,520 | 21,942 to 41,706 |
| waits for each receipt | 1, and 5 | 1 each | all | all |
| waits for each receipt | 20 | 3 | 219,938 to 236,749 | 17,772 to 20,461 |

In similar runs that lost peaks for a lone engineer, `cat` was idle for most of the time, and the socket's queues were never seen above 220 KB. Nothing was lost in a burst of 3,000 of these readings, at a steady 1,000 a second, or in long bursts of readings with 7 or 21 peaks.

### For the owner to decide

These aren't counted as bugs, but each was seen, and could hurt a user.

- **A stand that shortens its numbers defeats half a line.** With lines 0.732421875 Hz apart at 1,410 rpm, the output shaft's line is 2.197265625 Hz, which reaches its engineer. Printed as `2.20`, it's unexplained. A spacing with ten places, such as 0.3662109375 (48,000 / 131,072), is refused, as the ticket asks.
- **A peak looks certain when its real cause is beyond the file's limits.** With 3 sidebands, `peaks 1800 630:1 690:2 750:1` could be the wheel's sidebands -6 and 6. The pinion gets a family with `unshared` [-2], and the wheel isn't among its rivals. README.md warns of that, but not of the same for `highest_multiple`: `peaks 1800 90` could be the layshaft's ninth multiple, and `input` alone is blamed.
- **A sideband close to its multiple is taken for it, and changes `ratio`.** With 3 sidebands, `peaks 1800 2050:1 2060:4 2070:1 2080:4 2090:1` has sidebands that add up to 10 times the multiple. Its `ratio` is 0.5, so a badly damaged wheel looks mild.
- **An engineer who is cut off gets no `missed`,** though rule 6 says that they're always told. One who was far behind and read three messages a second was reset. One who was behind at a shutdown got 2,048 of 76,800 peaks, and then an ordinary close. One who left a command half typed for over a minute was closed with no message.
- **Strangers can keep the stand out.** At 128 MB, 127 connections that each sent `parts` and then sat idle got the stand `server_full`. Anyone can publish, too. An earlier ticket accepted both.
- **Three gears that all mesh with each other are accepted,** though they'd jam if all are external. An earlier ticket accepted that too.

### What was tried, and was right

- 42,000 peaks on 300 random trains with branches, idlers and any shaft as the input, against a new model in exact fractions. The peaks were on and just past the edges of the tolerance and of half a line, and at ties, in reverse and at a standstill too. Every receipt and message agreed, including 1,114 families.
- About 50 odd train files: the edges of `line_spacing_hz`, wrong types, misspelled and repeated keys, a byte order mark, and a file that's cut short or doubled.
- About 45 odd numbers and lines: huge exponents, `-0`, `nan`, tabs, CR, bytes that aren't UTF-8, HTTP and a line that's too long.
- Four stands at once, a stand that closes its sending side, a line that's cut off, and 900,000 readings in 128 MB.
- The reading with the most families, with 30 stalled engineers, who delayed the stand by 0.02 s at most. The largest reading on the longest train, with 100 sidebands, a line spacing and extreme exponents, took 0.3 s at most.
