// Keeps the stands to the pace at which the broker can send, and never to an engineer's. A reading
// waits while the broker has work to do for a watcher, and not while that watcher's socket is full.
must only panic explicitly  // A panic while the pacer is edited would end the broker.

import net
import tasks

// A watcher with a backlog is sent this many readings for each new one. So its backlog shrinks,
// and yet the stand doesn't have to wait for all of it.
const catch_up_rate = 4

pub shared port Pace = Pacer {
  is_watcher,
  set_position,
  forget_watcher,
  stall,
  resume,
  note_published,
  join_line,
  leave_line,
  has_turn,
}

// It's woken when a stand's turn may have come, and when a reading is published.
pub const changed = tasks.Notify.new()

pub type Client = net.ConnKey

// A client that watches parts. It has been sent the readings before `next_reading`, and has to be
// sent those before `due` before there's another. It's *stalled* while its socket is full.
type Watcher { next_reading: Size, due: Size = 0, is_stalled: Bool = false }

// `line` has the stands that are waiting to publish, so that a burst can't shut one of them out.
pub type Pacer { watchers: Map<Client, Watcher> = Map(), line: List<Client> = [] }

pub fn Pacer.new() -> Pacer { Pacer {} }

fn Pacer.is_watcher(self, client: Client) -> Bool { @watchers.has(client) }

fn Pacer.set_position(edit self, client: Client, next_reading: Size) {
  @watchers.get_or_insert(client, Watcher { next_reading }).next_reading = next_reading
  changed.wake_all()
}

fn Pacer.forget_watcher(edit self, client: Client) {
  @watchers.swap_remove(client)
  changed.wake_all()
}

fn Pacer.stall(edit self, client: Client) {
  // Nobody waits for it, either as a watcher or as a stand.
  claim not @line.has(client) and (if @watchers.get(client) is some(watcher) { watcher.is_stalled })

  if edit @watchers.get(client) is some(watcher) { watcher.is_stalled = true }
  @leave_line(client)
}

fn Pacer.resume(edit self, client: Client) {
  if edit @watchers.get(client) is some(watcher) { watcher.is_stalled = false }
}

fn Pacer.note_published(edit self, number: Size) {
  // A watcher who was up to date is due this reading, and nobody is due one that isn't published.
  claim every client, before in old @watchers {
    @watchers.get(client) is some(now)
      and now.due <= number + 1
      and (if before.next_reading == number { now.next_reading < now.due })
  }

  for _, edit watcher in @watchers {
    watcher.due = Size.of(min(watcher.next_reading + catch_up_rate, number + 1))
      else panic("no run has 2^56 readings")
  }

  changed.wake_all()
}

fn Pacer.join_line(edit self, client: Client) { @line.push_unique(client) }

fn Pacer.leave_line(edit self, client: Client) {
  @line.retain(other => other != client)
  changed.wake_all()
}

fn Pacer.has_turn(self, client: Client) -> Bool {
  (@line.first() else client) == client
    and @watchers.all((_, watcher) => watcher.is_stalled or watcher.next_reading >= watcher.due)
}

// Each connection holds one, so that nobody waits for it once it has ended, even by a panic.
pub unique type Seat { client: Client } cleanup leave(client)

pub fn Seat.new(client: Client) -> Seat { Seat { client } }

fn leave(client: Client) {
  Pace.forget_watcher(client)
  Pace.leave_line(client)
}
