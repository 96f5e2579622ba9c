# Notes

## Open questions about the spec
- **Should the stand wait a moment for an engineer whose connection has only just filled?** The ticket says that receipts never slow to an engineer's pace, so it doesn't wait at all, and the feed is the only cushion. That's about 350 of the largest readings on the two-stage example. On a row of 256 gears it's two, of 14 MB each, and there even `cat` sometimes gets `missed` when they come without a pause.

## Rules that must always hold
1. Ratios are never rounded, however many stages the gearbox has. Gears in mesh have exactly the same tooth meeting rate.
2. A peak is put down to a part exactly when it's within the tolerance, or within half a line, of one of that part's frequencies, which include a gear's sidebands. The two are never added.
3. A peak is judged against the speed that was reported with it, and no other.
4. I get each peak that fits a part that I watch, once and in order, and no other peaks.
5. I'm never led to blame my part when another could be the cause: the peak is marked as ambiguous, and names every rival.
6. A slow engineer never holds up the stand or another engineer, and never misses a peak without being told.
7. Turning sidebands on never removes or changes an explanation that a peak had without them.
8. A family agrees with its own reading's peaks, and never calls a sideband unshared when another part could be the cause.
9. I get each family of my gears once, or am told that I missed its reading.
10. While the gearbox turns, a part's frequency that's rounded to the nearest line never comes back unexplained, unless it rounds to 0 Hz.
11. With a `line_spacing_hz` of 0, or without it, only the tolerance counts.
12. If I keep up, I get every peak and family of my parts, for each reading that had a receipt, in a burst and at a shutdown too.
13. A `ratio` is never measured against a peak that could be one of its own sidebands.

## Other rules
- The broker doesn't start on a train with a repeated name, a gear that's in no mesh, a mesh between gears on one shaft, a shaft that the input doesn't drive, or two paths that would turn a shaft at different speeds.
- Every shaft's axis is fixed, so there are no planetary stages. There are no directions either, so a loop of gears that would only jam by direction is accepted.
- No place is kept for the stand. If it reconnects while the broker is full, it gets `server_full`.
- Blank lines are ignored.
- Stands that are waiting to publish take turns, a reading at a time.
- An engineer who has fallen behind and is reading again is sent at least four readings for each new one. The stand doesn't wait for the whole backlog.
- A gear doesn't get the peaks at its shaft's turning rate, unless one of its sidebands lies there. An engineer who wants both watches both.
- If several multiples of one part fit a peak, only the nearest is named, or the lower one in a tie. That alone doesn't make the peak ambiguous.
- If none of a gear's multiples fits a peak, the nearest of its sidebands that fits is named. Ties go to the lower frequency, then the sideband number nearer 0, then the lower multiple. There are no sidebands at or below 0 Hz.
- In both of those choices, a frequency that fits by the tolerance comes before a nearer one that only fits by half a line. But a multiple that fits either way comes before any sideband.
- One peak that fits no other part is enough to make its sideband unshared. The other causes of its other peaks are still among the family's `rivals`.
- A reading's families come in the order of `parts`, and then by ascending multiple. `watch`, `unwatch` and `missed` treat them as they treat its peaks. They don't count toward the 270,000 items that are kept.
- With 100 sidebands and any line spacing, the largest reading on the longest train is answered within a second.
- `line_spacing_hz` has to be a JSON number, so `"0.5"` in quotes is refused. Zeros after its ninth place are accepted.
- A reading with one bad number is refused whole.
- A negative speed means reverse, and is judged by its size. At a speed of 0, no peak fits any part, and a peak at 0 Hz never does.
- A `watch` or an `unwatch` that names an unknown part changes nothing. Repeating one is harmless.
- A connection may be silent for 60 s partway through a line, and otherwise for as long as it likes. But when the broker is full, one that has sent nothing for its first 5 s may be closed with `server_full` to let another in.
- If memory is short, the oldest readings are dropped to make room for a new one. If that isn't enough, it's refused with `out_of_memory`, and the stand may send it again.
- Closing either side of a connection ends its subscription. A new connection only gets readings that are published after its `watch`.
- After a restart, readings are numbered from 1 again.
