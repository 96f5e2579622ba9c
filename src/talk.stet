// Handles one connection: it reads each line, runs its command, and sends the reply. Between
// lines, it sends the peaks and families of the parts that the client watches.
import net
import tasks
import server/config
import server/listener
import ./feed { Published }
import ./protocol { Command, Message, Refusal, is_receipt, max_line_size }
import ./reading { Reading, is_judged }
import ./subscription { Subscription }
import ./train { Train }

// The largest report takes about 10 MB, and it's copied on its way into the feed.
const memory_to_publish = 32 << 20

pub fn options(gearbox: Train) -> listener.Options {
  listener.Options {
    shutdown_timeout: 4s,
    read_timeout: 60s,
    files_per_connection: 0,
    memory_per_connection: memory_for_client(gearbox),
    limits: tasks.Limits { cpu: :per_slice(10s), memory: memory_to_publish },
  }
}

// This sets how many clients are let in, so it has to cover one that has stopped reading, or a
// crowd of them would leave the stand no memory. Each holds its buffers, a message and its JSON.
// Only the list of parts can take more than 400 KB in all, and that's under three times its JSON.
fn memory_for_client(gearbox: Train) -> Int {
  (512 << 10) + 4 * protocol.list_parts(gearbox).line().size
}

const report_added = tasks.Notify.new()

pub fn handle_connection(edit connection: listener.Connection, gearbox: Train) {
  // The readings that came before a command are delivered before it runs. So a `watch` brings no
  // earlier reading, and an `unwatch` loses none.
  claim before run_command(_, _, _) {
    after listener.Connection.read_line_or(_, _, _, _) returned _ {
      Subscription.catch_up returned _
    }
  }

  // A shutdown only closes a connection after it has been brought up to date.
  claim after listener.Connection.read_line_or(_, _, _, _) failed :draining {
    Subscription.catch_up called
  }

  claim never uses Subscription.watch except [run_command]
  claim never uses Subscription.unwatch except [run_command]

  // A failed delivery ends the connection, so nothing is sent twice or lost without a sign.
  claim before protocol.send(_, _) { protocol.send never failed }
  claim never uses listener.Connection.send except [protocol.send]

  // A send can wait for as long as the client likes. Only `next_step` sees a report, and it can't
  // wait, so a slow client can't keep one in memory after it has left the feed.
  claim never uses Published.look_up except [subscription.next_step]

  // Only `publish` changes the feed.
  claim never uses Published.append except [publish]
  claim never uses Published.drop_oldest except [publish]

  var subscription = Subscription()
  loop {
    connection.mark_idle()  // A shutdown doesn't wait for a connection that is between requests.
    input = connection.read_line_or(max_line_size, report_added, () => subscription.is_behind())
    subscription.catch_up(edit connection, gearbox)
    line = (input else continue).utf8_lossy()
    if line.is_blank() { continue }

    reply = run_command(protocol.parse_command(line), edit subscription, gearbox) catch refusal {
      Message.error(refusal)
    }

    protocol.send(edit connection, reply)
    if reply is :error(refusal) and refusal.code.ends_connection { return }

    // An engineer may only listen, and a stand is quiet between runs. TCP keepalive drops the dead.
    connection.idle_timeout = forever
  }
}

fn run_command(command: Command, edit subscription: Subscription, gearbox: Train) -> Message {
  match command {
    :parts => protocol.list_parts(gearbox)
    :watch(parts) => {
      subscription.watch(parts, gearbox)
      subscription.watch_list()
    }
    :unwatch(parts) => {
      subscription.unwatch(parts, gearbox)
      subscription.watch_list()
    }
    :peaks(measured) => publish(measured, gearbox)
  }
}

fn publish(measured: Reading, gearbox: Train) -> Message {
  // The reading goes into the feed once, judged by its own speed, or not at all if it's refused.
  claim before Published.append(report) {
    is_judged(report.value, measured, gearbox) and not Published.append called
  }

  claim if fails { Published.append never called }
  claim if succeeds {
    any Published.append(report) returned number { is_receipt(result, number, report.value) }
  }

  // Engineers are closed once the broker begins to stop, so a later reading could reach nobody.
  claim before Published.append(_) { last listener.is_stopping returned false }

  // Engineers hear of it without having to send anything.
  claim after Published.append(_) returned _ { wake_engineers called }

  // It only drops a reading while memory is short, and only refuses one when none is left to drop.
  claim before Published.drop_oldest() { last config.has_memory_for_growth returned false }
  claim if fails { last Published.drop_oldest returned false }

  // It has no way to wait for an engineer: it can't reach a socket, sleep or wait for a task.
  claim never uses network
  claim never uses Timer
  claim never uses tasks except [config.has_memory_for_growth, wake_engineers]

  // Old readings are only kept for slow engineers, so they give way to the stand.
  while not config.has_memory_for_growth(memory_to_publish) {
    if not Published.drop_oldest() {
      fail Refusal { code: :out_of_memory, message: "the reading wasn't published" }
    }
  }

  report = Frozen.of(reading.judge(measured, gearbox))
  number = Published.append(report)
  wake_engineers()
  protocol.receipt(number, report.value)
}

fn wake_engineers() { report_added.wake_all() }

// The listener calls this whenever a connection ends, unless handle_connection returned normally.
pub fn send_goodbye(socket: net.Conn, reason: listener.EndReason) {
  refusal = match reason {
    :full => Refusal { code: :server_full, message: "the broker has no room for this connection" }
    :too_long => Refusal {
      code: :line_too_long,
      message: "a line has at most {max_line_size} bytes",
    }
    :draining | :idle | :stopped(_) | :closed | :aborted => return
  }

  _ = Net.write(socket, Message.error(refusal).line())
}
