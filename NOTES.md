# Notes

## Open questions about the spec
There are none.

## Rules that must always hold
1. Gear ratios are never rounded, however many stages the gearbox has. Gears in mesh have exactly the same tooth meeting rate.
2. A peak is put down to a part exactly when it's within the tolerance, or within half a line, of one of that part's frequencies, which include a gear's sidebands. The two are never added. So with no line spacing only the tolerance counts, and with one, a turning part's frequency that's rounded to the nearest line is never unexplained, unless it rounds to 0 Hz.
3. A peak is judged against the speed that was reported with it, and no other.
4. I get each peak and family of the parts that I watch, once and in order, and no others. If I keep up, I get them for every reading that had a receipt, in a burst and at a shutdown too.
5. I'm never led to blame my part when another could be the cause: the peak is marked as ambiguous and names every rival, and it doesn't make a sideband unshared.
6. A slow engineer never holds up the stand or another engineer, and never misses a peak or a family without being told. The promise to tell them holds while they're connected, since one who is disconnected gets no `missed`.
7. Turning sidebands on never removes or changes an explanation that a peak had without them.
8. A family agrees with its own reading's peaks, and its `ratio` is never measured against a peak that could be one of its own sidebands.

## Other rules

### The gear train
- The broker doesn't start on a train with a repeated name, a gear that's in no mesh, a mesh between gears on one shaft, a shaft that the input doesn't drive, or two paths that would turn a shaft at different speeds.
- Every shaft's axis is fixed, so there are no planetary stages. There are no directions either, so a loop of gears that would only jam by direction is accepted.
- `line_spacing_hz` has to be a JSON number, so `"0.5"` in quotes is refused. Zeros after its ninth place are accepted.

### Readings
- A reading with one bad number is refused whole.
- A negative speed means reverse, and is judged by its size.
- A gear doesn't get the peaks at its shaft's turning rate, unless one of its sidebands lies there. An engineer who wants both watches both. There are no sidebands at or below 0 Hz.
- Stands that are waiting to publish take turns, a reading at a time.
- With 100 sidebands and any line spacing, the largest reading on the longest train is answered within a second. That second starts once its turn has come, and sending the previous reading to those who keep up can take longer.
- If memory is short, the oldest readings are dropped to make room for a new one. If that isn't enough, it's refused with `out_of_memory`, and the stand may send it again.
- After a restart, readings are numbered from 1 again.

### Connections
- Blank lines are ignored.
- Repeating a `watch` or an `unwatch` is harmless. The reply lists the parts in the order that they came to be watched.
- An engineer who has fallen behind and is reading again is sent at least four readings for each new one. The stand doesn't wait for the whole backlog.
- A connection may be silent for 60 s partway through a line, and otherwise for as long as it likes. But when the broker is full, one that has sent nothing for its first 5 s may be closed with `server_full` to let another in.
