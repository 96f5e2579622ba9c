// Keeps the stands to the pace at which the broker can send, and never to an engineer's. A reading
// waits while the broker has work to do for a watcher, and not while that watcher's socket is full.
must only panic explicitly  // A panic while the pacer is edited would end the broker.

import net
import tasks

// A watcher with a backlog is sent this many readings for each new one. So its backlog shrinks,
// and yet the stand doesn't have to wait for all of it.
const catch_up_rate = 4

pub shared port Pace = Pacer {
  is_watcher,
  add_watcher,
  forget_watcher,
  stall,
  resume,
  note_published,
  note_sent,
  join_queue,
  leave_queue,
  has_turn,
}

// It's woken when a stand's turn may have come, and when a reading is published.
pub const changed = tasks.Notify.new()

pub type Client = net.ConnKey

// A client that watches parts. Its subscription has its place in the feed, and `due` is how many
// more readings it has to be sent before there's another. It's *stalled* while its socket is full.
type Watcher { due: Size = 0, is_stalled: Bool = false }

pub type Pacer {
  watchers: Map<Client, Watcher> = Map(),
  queue: List<Client> = [],  // the stands that are waiting, so that a burst can't shut one out
  newest_reading: Size = 0,
}

pub fn Pacer.new() -> Pacer { Pacer {} }

fn Pacer.is_watcher(self, client: Client) -> Bool { @watchers.has(client) }

fn Pacer.add_watcher(edit self, client: Client) {
  if not @watchers.has(client) { @watchers[client] = Watcher {} }
}

fn Pacer.forget_watcher(edit self, client: Client) {
  @watchers.swap_remove(client)
  changed.wake_all()
}

fn Pacer.stall(edit self, client: Client) {
  // Nobody waits for it, either as a watcher or as a stand.
  claim not @queue.has(client)
    and (if @watchers.get(client) is some(watcher) { watcher.is_stalled })

  if edit @watchers.get(client) is some(watcher) { watcher.is_stalled = true }
  @leave_queue(client)
}

fn Pacer.resume(edit self, client: Client) {
  if edit @watchers.get(client) is some(watcher) { watcher.is_stalled = false }
}

fn Pacer.note_published(edit self, number: Size) {
  // Every watcher is due something, so one who was up to date is due this reading.
  claim every client, _ in old @watchers { @watchers.get(client) is some(now) and now.due > 0 }
  claim @newest_reading == number

  @newest_reading = number
  for _, edit watcher in @watchers { watcher.due = catch_up_rate }
  changed.wake_all()
}

// The watcher has been sent `count` more readings, up to `last`, or told that it missed them.
fn Pacer.note_sent(edit self, client: Client, count: Size, last: Size) {
  // Nobody is due a reading that isn't published.
  claim if last >= @newest_reading and @watchers.get(client) is some(watcher) { watcher.due == 0 }

  if edit @watchers.get(client) is some(watcher) {
    watcher.due = if last >= @newest_reading { 0 } else { max(watcher.due - count, 0) }
  }

  changed.wake_all()
}

fn Pacer.join_queue(edit self, client: Client) { @queue.push_unique(client) }

fn Pacer.leave_queue(edit self, client: Client) {
  @queue.retain(other => other != client)
  changed.wake_all()
}

fn Pacer.has_turn(self, client: Client) -> Bool {
  (@queue.first() else client) == client
    and @watchers.all((_, watcher) => watcher.is_stalled or watcher.due == 0)
}

// Each connection holds one, so that nobody waits for it once it has ended, even by a panic.
pub unique type Seat { client: Client } cleanup leave(client)

pub fn Seat.new(client: Client) -> Seat { Seat { client } }

fn leave(client: Client) {
  Pace.forget_watcher(client)
  Pace.leave_queue(client)
}
