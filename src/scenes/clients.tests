// What the stand and the engineers do in a scene. Each connection has a name, and is opened when
// it's first used.
import json
import server/scenarios { write_bytes, write_bytes_until }
import ../protocol { Message }

// A reading with the most peaks, which all fit the wheel. A connection in a scene has no room for
// the messages of two, so an engineer who isn't reading stalls on the second.
pub const large_reading: Text = "1800" + " 690".repeat(256)

// Sends text on the named connection, which stays open, and returns what arrives within a second.
pub fn send(connection: Str, text: Str) -> Text {
  write_bytes(connection, text, 1s).bytes().utf8_lossy()
}

pub fn receive(connection: Str) -> Text { send(connection, "") }

// Returns all that arrives until the broker closes the connection.
pub fn receive_until_closed(connection: Str) -> Text {
  reply = write_bytes_until(connection, "", 1m, _ => false)
  expect reply.is_closed()
  reply.bytes().utf8_lossy()
}

pub fn watch(connection: Str, parts: Str) {
  expect send(connection, "watch {parts}\n").starts_with(`{"type":"watching",`)
}

pub fn publish(reading: Str) {
  expect send("stand", "peaks {reading}\n").starts_with(`{"type":"published",`)
}

// Publishes a reading, and returns the frequencies that fit no part.
pub fn unexplained_in(reading: Str) -> List<F64> {
  :published(receipt) =
    json.decode<Message>(send("stand", "peaks {reading}\n")) else panic("the reading was refused")
  receipt.unexplained
}
