// Writes a message to a client's connection, and tells the pacer while a watcher's socket is full.
import net
import tasks
import server/listener
import ./pace { Client, Pace }
import ./protocol { Message }

// The listener may hold a message back to send it with the next, and waits without saying why. So a
// watcher's messages go straight to its socket, which shows exactly when the watcher is stalled.
pub fn send(edit connection: listener.Connection, client: Client, message: Message) {
  // The whole line is sent, once: what fits at once, and then the rest.
  claim before send_what_fits(_, bytes) {
    bytes == message.line().bytes
      and not send_what_fits called
      and not listener.Connection.send called
  }

  claim before listener.Connection.send(_, bytes) {
    not listener.Connection.send called
      and if send_what_fits called {
        last send_what_fits returned count and bytes == message.line().bytes[count..]
      } else {
        bytes == message.line().bytes
      }
  }

  claim if succeeds {
    listener.Connection.send never failed
      and (listener.Connection.send called
        or (last send_what_fits returned count and count == message.line().size))
  }

  // It only waits for a watcher once the stands have been told not to.
  claim before listener.Connection.send(_, _) {
    Pace.is_watcher returned false or (Pace.stall called and not Pace.resume called)
  }

  line = message.line()
  if not Pace.is_watcher(client) { return connection.send(line) }

  count = send_what_fits(connection.socket, line)
  if count < line.size {
    Pace.stall(client)
    connection.send(line.bytes[count..])
    connection.flush()
    Pace.resume(client)
  }

  // A write that fits never waits. So without this, a long backlog would keep every other client
  // waiting, and would carry on past a shutdown's deadline.
  if not tasks.yield_now() { fail listener.EndReason.aborted }
}

// Returns how many of the bytes the socket took. It never waits.
fn send_what_fits(socket: net.Conn, bytes: [u8]) -> Size {
  :sent(count) = Net.write_some(socket, bytes) else fail listener.EndReason.aborted
  count
}
