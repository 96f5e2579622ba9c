// All that a client is sent as its connection ends. `finish` has the endings that the broker
// decides on, and `send_goodbye` has those that the listener does.
import net
import tasks
import server/listener
import ./outlet
import ./protocol { Message, Refusal, max_line_size }
import ./subscription { Subscription }
import ./train { Train }

// A shutdown can take this much more than the listener's `shutdown_timeout`, and has 5 s in all.
const time_for_last_reading = 1s

pub type Ending =
  | refused(Refusal)  // A command had an error that ends the connection.
  | unfinished_line   // The client closed its sending side partway through a line.
  | shutdown          // The broker is stopping, and the client has no command waiting.

pub fn finish(
  how: Ending,
  edit connection: listener.Connection,
  edit subscription: Subscription,
  gearbox: Train,
) {
  claim if how is :shutdown { Subscription.catch_up called }
  claim before outlet.send(_, _, _) { outlet.send never failed }

  client = subscription.client
  match how {
    :refused(refusal) => {
      // Other stands may have published between this client's command and the shutdown.
      if refusal.code is :shutting_down { subscription.catch_up(edit connection, gearbox) }
      outlet.send(edit connection, client, :error(refusal))
    }
    :unfinished_line => {
      message = "the last line had no newline, so it wasn't run"
      outlet.send(edit connection, client, :error(Refusal { code: :unfinished_line, message }))
      connection.flush()
      close(edit connection, :closed)
    }
    :shutdown => {
      // The listener's cancel may come between a reading and this task's turn to send it.
      tasks.uncanceled(time_for_last_reading, () => subscription.catch_up(edit connection, gearbox))
      close(edit connection, :draining)
    }
  }
}

// Passes the reason for a failed read on to the listener, which then closes the connection.
fn close(edit connection: listener.Connection, reason: listener.EndReason) {
  connection.mark_idle()  // Otherwise it would be reset, and the last messages could be lost.
  fail reason
}

// The listener calls this whenever a connection ends, unless handle_connection returned normally.
pub fn send_goodbye(socket: net.Conn, reason: listener.EndReason) {
  refusal = match reason {
    :full => Refusal { code: :server_full, message: "the broker has no room for this connection" }
    :too_long => Refusal {
      code: :line_too_long,
      message: "a line has at most {max_line_size} bytes",
    }
    :draining | :idle | :stopped(_) | :closed | :aborted => return
  }

  _ = Net.write(socket, Message.error(refusal).line())
}
