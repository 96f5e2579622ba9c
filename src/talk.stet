// Handles one connection: it reads each line, runs its command, and sends the reply. Between
// lines, it sends the peaks and families of the parts that the client watches.
import net
import tasks
import server/config
import server/listener
import ./feed { Published }
import ./outlet
import ./pace { Pace }
import ./protocol { Command, Message, Refusal, is_receipt, max_line_size }
import ./reading { Reading, is_judged }
import ./subscription { Subscription }
import ./train { Train }

// The largest report takes about 10 MB, and it's copied on its way into the feed.
const memory_to_publish = 32 << 20

// A shutdown can take this much more than the listener's `shutdown_timeout`, and has 5 s in all.
const time_for_last_reading = 1s

pub fn options(gearbox: Train) -> listener.Options {
  listener.Options {
    shutdown_timeout: 4s,
    // An engineer may only listen, and a stand is quiet before a run. TCP keepalive drops the dead.
    idle_timeout: forever,
    read_timeout: 60s,
    files_per_connection: 0,
    memory_per_connection: memory_for_client(gearbox),
    // A stand would have to wait for a watcher that's kept in that queue.
    queues_new_callers: false,
    limits: tasks.Limits { cpu: :per_slice(10s), memory: memory_to_publish },
  }
}

// This sets how many clients are let in, so it has to cover one that has stopped reading, or a
// crowd of them would leave the stand no memory. Each holds its buffers, a message and its JSON.
// Only the list of parts can take more than 400 KB in all, and that's under three times its JSON.
fn memory_for_client(gearbox: Train) -> Int {
  (512 << 10) + 4 * protocol.list_parts(gearbox).line().size
}

const report_added = tasks.Notify.new()

pub fn handle_connection(edit connection: listener.Connection, gearbox: Train) {
  // The readings that came before a command are delivered before it runs. So a `watch` brings no
  // earlier reading, and an `unwatch` loses none.
  claim before run_command(_, _, _, _) {
    after listener.Connection.read_line_or(_, _, _, _) returned _ {
      Subscription.catch_up returned _
    }
  }

  // A shutdown only closes a connection after it has been brought up to date.
  claim after listener.Connection.read_line_or(_, _, _, _) failed :draining {
    Subscription.catch_up called
  }

  claim never uses Subscription.watch except [run_command]
  claim never uses Subscription.unwatch except [run_command]

  // A failed delivery ends the connection, so nothing is sent twice or lost without a sign.
  claim before outlet.send(_, _, _) { outlet.send never failed }
  claim never uses listener.Connection.send except [outlet.send]

  // A send can wait for as long as the client likes. Only `next_step` sees a report, and it can't
  // wait, so a slow client can't keep one in memory after it has left the feed.
  claim never uses Published.look_up except [subscription.next_step]

  // Only `publish` changes the feed.
  claim never uses Published.append except [publish]
  claim never uses Published.drop_oldest except [publish]

  client = connection.socket.key()
  _seat = pace.Seat(client)
  var subscription = Subscription(client)
  loop {
    input = next_line(edit connection, edit subscription, gearbox)
    subscription.catch_up(edit connection, gearbox)
    line = (input else continue).utf8_lossy()
    if line.is_blank() { continue }

    reply = run_command(
      protocol.parse_command(line),
      edit connection,
      edit subscription,
      gearbox,
    ) catch Refusal(refusal) {
      Message.error(refusal)
    }

    // The error is a client's last message, and other stands may have published since its command.
    if reply is :error(refusal) and refusal.code is :shutting_down {
      subscription.catch_up(edit connection, gearbox)
    }

    outlet.send(edit connection, subscription.client, reply)
    if reply is :error(refusal) and refusal.code.ends_connection { return }
  }
}

// Returns the client's next line, or none if there's a reading to deliver first.
fn next_line(
  edit connection: listener.Connection,
  edit subscription: Subscription,
  gearbox: Train,
) -> List<u8>? {
  claim before outlet.send(_, _, _) { outlet.send never failed }
  claim if succeeds { outlet.send never failed }

  // A backlog is sent here, where the listener's deadline applies, and not in the extra time below.
  if listener.is_stopping() { subscription.catch_up(edit connection, gearbox) }

  connection.mark_idle()  // A shutdown cancels a connection that is between requests.
  connection.read_line_or(
    max_line_size,
    report_added,
    () => subscription.is_behind(),
  ) catch reason {
    match reason {
      // The cancel may come between a reading and this task's turn to send it.
      :draining => tasks.uncanceled(
        time_for_last_reading,
        () => subscription.catch_up(edit connection, gearbox),
      )
      :closed if not connection.buffered().utf8_lossy().is_blank() => {
        message = "the last line had no newline, so it wasn't run"
        outlet.send(edit connection, subscription.client, :error(Refusal {
          code: :unfinished_line,
          message,
        }))

        connection.flush()
      }
      else => fail reason
    }

    connection.mark_idle()  // Otherwise the connection would be reset.
    fail reason
  }
}

fn run_command(
  command: Command,
  edit connection: listener.Connection,
  edit subscription: Subscription,
  gearbox: Train,
) -> Message {
  // No reading is published while the broker could be sending what's due.
  claim before publish(_, _) { last Pace.has_turn returned true }

  // A failed send is never taken for a refusal, after which the connection would go on.
  claim before outlet.send(_, _, _) { outlet.send never failed }
  claim fails listener.EndReason or outlet.send never failed

  client = subscription.client
  match command {
    :parts => protocol.list_parts(gearbox)
    :watch(parts) => {
      // A watcher's messages would overtake any replies that the listener is holding back.
      if not Pace.is_watcher(client) {
        connection.flush()
        subscription.catch_up(edit connection, gearbox)  // This skips what came meanwhile.
      }

      subscription.watch(parts, gearbox)
      subscription.watch_list()
    }
    :unwatch(parts) => {
      subscription.unwatch(parts, gearbox)
      subscription.watch_list()
    }
    :peaks(measured) => {
      if not Pace.has_turn(client) { wait_for_turn(edit connection, edit subscription, gearbox) }
      publish(measured, gearbox)
    }
  }
}

// The turn only lasts until this task next waits. A stand may be a watcher too, so it goes on
// delivering its own messages, or it could be waiting for itself.
fn wait_for_turn(
  edit connection: listener.Connection,
  edit subscription: Subscription,
  gearbox: Train,
) {
  claim before outlet.send(_, _, _) { outlet.send never failed }
  claim if succeeds { outlet.send never failed }

  client = subscription.client
  connection.flush()
  while not Pace.has_turn(client) {
    Pace.join_queue(client)  // It loses its place if it stalls.
    if not pace.changed.wait_until(() => Pace.has_turn(client) or subscription.is_behind()) {
      fail listener.EndReason.draining
    }

    subscription.catch_up(edit connection, gearbox)
  }

  Pace.leave_queue(client)
}

fn publish(measured: Reading, gearbox: Train) -> Message {
  // The reading goes into the feed once, judged by its own speed, or not at all if it's refused.
  claim before Published.append(report) {
    is_judged(report.value, measured, gearbox) and not Published.append called
  }

  claim if fails { Published.append never called }
  claim if succeeds {
    any Published.append(report) returned number { is_receipt(result, number, report.value) }
  }

  // Engineers are closed once the broker begins to stop, so a later reading could reach nobody.
  claim before Published.append(_) { last listener.is_stopping returned false }

  // Engineers hear of it without having to send anything, and the next reading waits for that.
  claim after Published.append(_) returned number {
    wake_engineers called and Pace.note_published(number) called
  }

  // It only drops a reading while memory is short. It only refuses one when none is left to drop,
  // or when the broker is stopping.
  claim before Published.drop_oldest() { last config.has_memory_for_growth returned false }
  claim if fails {
    last Published.drop_oldest returned false or listener.is_stopping returned true
  }

  // It has no way to wait for an engineer: it can't reach a socket, sleep or wait for a task.
  claim never uses network
  claim never uses Timer
  claim never uses tasks except [
    listener.is_stopping,
    config.has_memory_for_growth,
    Pace.note_published,
    wake_engineers,
  ]

  if listener.is_stopping() {
    fail Refusal {
      code: :shutting_down,
      message: "the broker is stopping, and takes no more readings",
    }
  }

  // Old readings are only kept for slow engineers, so they give way to the stand.
  while not config.has_memory_for_growth(memory_to_publish) {
    if not Published.drop_oldest() {
      fail Refusal { code: :out_of_memory, message: "the reading wasn't published" }
    }
  }

  report = Frozen.of(reading.judge(measured, gearbox))
  number = Published.append(report)
  Pace.note_published(number)
  wake_engineers()
  protocol.receipt(number, report.value)
}

fn wake_engineers() { report_added.wake_all() }

// The listener calls this whenever a connection ends, unless handle_connection returned normally.
pub fn send_goodbye(socket: net.Conn, reason: listener.EndReason) {
  refusal = match reason {
    :full => Refusal { code: :server_full, message: "the broker has no room for this connection" }
    :too_long => Refusal {
      code: :line_too_long,
      message: "a line has at most {max_line_size} bytes",
    }
    :draining | :idle | :stopped(_) | :closed | :aborted => return
  }

  _ = Net.write(socket, Message.error(refusal).line())
}
