// Handles one connection: it reads each line, runs its command, and sends the reply. Between
// lines, it sends the peaks and families of the parts that the client watches.
import tasks
import server/listener
import ./ending { Ending }
import ./feed { Published }
import ./outlet
import ./pace { Pace }
import ./protocol { Command, Message, Refusal, max_line_size }
import ./publishing { memory_to_publish, publish, report_added, wait_for_turn }
import ./subscription { Subscription }
import ./train { Train }

pub fn options(gearbox: Train) -> listener.Options {
  listener.Options {
    shutdown_timeout: 4s,
    // An engineer may only listen, and a stand is quiet before a run. TCP keepalive drops the dead.
    idle_timeout: forever,
    read_timeout: 60s,
    files_per_connection: 0,
    memory_per_connection: memory_for_client(gearbox),
    // A stand would have to wait for a watcher that's kept in that queue.
    queues_new_callers: false,
    limits: tasks.Limits { cpu: :per_slice(10s), memory: memory_to_publish },
  }
}

// This sets how many clients are let in, so it has to cover one that has stopped reading, or a
// crowd of them would leave the stand no memory. Each holds its buffers, a message and its JSON.
// Only the list of parts can take more than 400 KB in all, and that's under three times its JSON.
fn memory_for_client(gearbox: Train) -> Int {
  (512 << 10) + 4 * protocol.list_parts(gearbox).line().size
}

pub fn handle_connection(edit connection: listener.Connection, gearbox: Train) {
  // The readings that came before a command are delivered before it runs. So a `watch` brings no
  // earlier reading, and an `unwatch` loses none.
  claim before run_command(_, _, _, _) {
    after listener.Connection.read_line_or(_, _, _, _) returned _ {
      Subscription.catch_up returned _
    }
  }

  // A shutdown only closes a connection after it has been brought up to date.
  claim after listener.Connection.read_line_or(_, _, _, _) failed :draining {
    Subscription.catch_up called
  }

  claim never uses Subscription.watch except [run_command]
  claim never uses Subscription.unwatch except [run_command]

  // A failed delivery ends the connection, so nothing is sent twice or lost without a sign.
  claim before outlet.send(_, _, _) { outlet.send never failed }
  claim never uses listener.Connection.send except [outlet.send]

  // A send can wait for as long as the client likes. Only `next_step` sees a report, and it can't
  // wait, so a slow client can't keep one in memory after it has left the feed.
  claim never uses Published.look_up except [subscription.next_step]

  // Only `publish` changes the feed.
  claim never uses Published.append except [publish]
  claim never uses Published.drop_oldest except [publish]

  client = connection.socket.key()
  _seat = pace.Seat(client)
  var subscription = Subscription(client)
  how = answer_commands(edit connection, edit subscription, gearbox)
  ending.finish(how, edit connection, edit subscription, gearbox)
}

fn answer_commands(
  edit connection: listener.Connection,
  edit subscription: Subscription,
  gearbox: Train,
) -> Ending {
  claim before outlet.send(_, _, _) { outlet.send never failed }
  claim if succeeds { outlet.send never failed }

  loop {
    event = next_event(edit connection, subscription)
    if event is :end(how) { return how }

    // New readings are sent as they come, and always before the next command is run.
    subscription.catch_up(edit connection, gearbox)
    :line(line) = event else continue
    if line.is_blank() { continue }

    reply = run_command(
      protocol.parse_command(line),
      edit connection,
      edit subscription,
      gearbox,
    ) catch Refusal(refusal) {
      if refusal.code.ends_connection { return :refused(refusal) }
      Message.error(refusal)
    }

    outlet.send(edit connection, subscription.client, reply)
  }
}

type Event = line(Text) | new_readings | end(Ending)

// Waits until there's something to do for the client. It sends no message itself.
fn next_event(edit connection: listener.Connection, subscription: Subscription) -> Event {
  // At a shutdown, the read would end the connection at once, with only a moment left for a
  // backlog.
  if listener.is_stopping() and subscription.is_behind() { return :new_readings }

  connection.mark_idle()  // A shutdown cancels a connection that is between requests.
  input = connection.read_line_or(
    max_line_size,
    report_added,
    () => subscription.is_behind(),
  ) catch reason {
    match reason {
      :draining => return :end(:shutdown)
      :closed if not connection.buffered().utf8_lossy().is_blank() => return :end(:unfinished_line)
      else => fail reason
    }
  }

  if input is some(bytes) { :line(bytes.utf8_lossy()) } else { :new_readings }
}

fn run_command(
  command: Command,
  edit connection: listener.Connection,
  edit subscription: Subscription,
  gearbox: Train,
) -> Message {
  // No reading is published while the broker could be sending what's due.
  claim before publish(_, _) { last Pace.has_turn returned true }

  // A failed send is never taken for a refusal, after which the connection would go on.
  claim before outlet.send(_, _, _) { outlet.send never failed }
  claim fails listener.EndReason or outlet.send never failed

  match command {
    :parts => protocol.list_parts(gearbox)
    :watch(parts) => {
      subscription.prepare_to_watch(edit connection)
      subscription.watch(parts, gearbox)
      subscription.watch_list()
    }
    :unwatch(parts) => {
      subscription.unwatch(parts, gearbox)
      subscription.watch_list()
    }
    :peaks(measured) => {
      if not Pace.has_turn(subscription.client) {
        wait_for_turn(edit connection, edit subscription, gearbox)
      }

      publish(measured, gearbox)
    }
  }
}
