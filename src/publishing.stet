// Takes a stand's reading into the feed: it waits for its turn, judges it, and wakes the engineers.
import tasks
import server/config
import server/listener
import ./feed { Published }
import ./outlet
import ./pace { Pace }
import ./protocol { Message, Refusal, is_receipt }
import ./reading { Reading, is_judged }
import ./subscription { Subscription }
import ./train { Train }

// The largest report takes about 10 MB, and it's copied on its way into the feed.
pub const memory_to_publish = 32 << 20

// It's woken when a reading is published.
pub const report_added = tasks.Notify.new()

// The turn only lasts until this task next waits. A stand may be a watcher too, so it goes on
// delivering its own messages, or it could be waiting for itself.
pub fn wait_for_turn(
  edit connection: listener.Connection,
  edit subscription: Subscription,
  gearbox: Train,
) {
  claim before outlet.send(_, _, _) { outlet.send never failed }
  claim if succeeds { outlet.send never failed }

  client = subscription.client
  connection.flush()
  while not Pace.has_turn(client) {
    Pace.join_queue(client)  // It loses its place if it stalls.
    if not pace.changed.wait_until(() => Pace.has_turn(client) or subscription.is_behind()) {
      fail listener.EndReason.draining
    }

    subscription.catch_up(edit connection, gearbox)
  }

  Pace.leave_queue(client)
}

pub fn publish(measured: Reading, gearbox: Train) -> Message {
  // The reading goes into the feed once, judged by its own speed, or not at all if it's refused.
  claim before Published.append(report) {
    is_judged(report.value, measured, gearbox) and not Published.append called
  }

  claim if fails { Published.append never called }
  claim if succeeds {
    any Published.append(report) returned number { is_receipt(result, number, report.value) }
  }

  // Engineers are closed once the broker begins to stop, so a later reading could reach nobody.
  claim before Published.append(_) { last listener.is_stopping returned false }

  // Engineers hear of it without having to send anything, and the next reading waits for that.
  claim after Published.append(_) returned number {
    wake_engineers called and Pace.note_published(number) called
  }

  // It only drops a reading while memory is short. It only refuses one when none is left to drop,
  // or when the broker is stopping.
  claim before Published.drop_oldest() { last config.has_memory_for_growth returned false }
  claim if fails {
    last Published.drop_oldest returned false or listener.is_stopping returned true
  }

  // It has no way to wait for an engineer: it can't reach a socket, sleep or wait for a task.
  claim never uses network
  claim never uses Timer
  claim never uses tasks except [
    listener.is_stopping,
    config.has_memory_for_growth,
    Pace.note_published,
    wake_engineers,
  ]

  if listener.is_stopping() {
    fail Refusal {
      code: :shutting_down,
      message: "the broker is stopping, and takes no more readings",
    }
  }

  // Old readings are only kept for slow engineers, so they give way to the stand.
  while not config.has_memory_for_growth(memory_to_publish) {
    if not Published.drop_oldest() {
      fail Refusal { code: :out_of_memory, message: "the reading wasn't published" }
    }
  }

  report = Frozen.of(reading.judge(measured, gearbox))
  number = Published.append(report)
  Pace.note_published(number)
  wake_engineers()
  protocol.receipt(number, report.value)
}

fn wake_engineers() { report_added.wake_all() }
