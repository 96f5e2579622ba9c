# Notes

## Open questions about the spec
- **Is a peak ambiguous if its rival is a part that nobody watches?** The spec only speaks of two watched parts. Here it is ambiguous too, since the doubt about its cause doesn't depend on who is connected. Two gears in mesh share one tooth meeting rate, so a gear's peak is always ambiguous, with its mate as a rival.
- **Does a gear get the peaks at its shaft's turning rate?** Here it doesn't. A shaft has its turning rate and a gear has its tooth meeting rate, so an engineer who wants both watches both. Sidebands aren't predicted.
- **What kind of tolerance is meant?** Here it's a percentage of the predicted frequency, set in the gear train's file, and its edges count as inside.
- **Should a loop of gears that would only jam by direction be refused?** Here it's accepted, since directions of rotation aren't modeled. Refusing it would need the file to say which meshes are internal.
- **Are there planetary stages?** Here every shaft's axis is fixed. A stage with a turning carrier can't be described.
- **Who may publish or subscribe?** The spec has no sign-in, so anyone who can reach the port may do both. For the same reason no place is kept for the stand, so if it reconnects while the broker is full, it gets `server_full`.
- **May an engineer who is far behind get only part of a reading?** Here they may, and then `missed` includes that reading. Keeping it whole for them would take up to 14 MB for each stalled engineer, at the stand's expense.
- **Does the broker have to run in less than 128 MB?** Here it starts with any limit, but rule 6 is only tested from 128 MB. Below that, the largest readings may be refused, or a crowd of stalled clients may get the stand disconnected. Below 48 MB, every reading may be refused. It could refuse to start instead.

## Rules that must always hold
1. Ratios are never rounded, however many stages the gearbox has. Gears in mesh have exactly the same tooth meeting rate.
2. A peak is put down to a part exactly when it's within the tolerance of one of that part's frequencies.
3. A peak is judged against the speed that was reported with it, and no other.
4. I get each peak that fits a part that I watch, once and in order, and no other peaks.
5. I'm never led to blame my part when another could be the cause: the peak is marked as ambiguous, and names every rival.
6. A slow engineer never holds up the stand or another engineer, and never misses a peak without being told.

## Other rules
- The broker doesn't start on a train with a repeated name, a gear that's in no mesh, a mesh between gears on one shaft, a shaft that the input doesn't drive, or two paths that would turn a shaft at different speeds.
- Blank lines are ignored.
- If several multiples of one part fit a peak, only the nearest is named, or the lower one in a tie. That alone doesn't make the peak ambiguous.
- A reading with one bad number is refused whole.
- A negative speed means reverse, and is judged by its size. At a speed of 0, no peak fits any part.
- A `watch` or an `unwatch` that names an unknown part changes nothing. Repeating one is harmless.
- A connection may be silent for 60 s before its first command or partway through a line, and otherwise for as long as it likes. But when the broker is full, one that has sent nothing for its first 5 s may be closed with `server_full` to let another in.
- A line that's cut off by the end of its connection is ignored.
- If memory is short, the oldest readings are dropped to make room for a new one. If that isn't enough, it's refused with `out_of_memory`, and the stand may send it again.
- Closing either side of a connection ends its subscription. A new connection only gets readings that are published after its `watch`.
- A shutdown closes the connections, without waiting for an engineer who is behind. After a restart, readings are numbered from 1 again.
