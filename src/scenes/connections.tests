// How lines and connections end, and how long a client may be silent.
import net
import server/scenarios { close, wait, write_bytes }
import ../main { with_broker }
import ./clients { large_reading, publish, receive, send, watch }
import ./summaries { hz_or_type }

test "peaks still arrive while a command is half typed" with scenarios {
  with_broker(() => {
    expect hz_or_type(send("ann", "watch wheel\nunwatch wh")) == ["watching"]
    publish("1800 690")
    expect hz_or_type(receive("ann")) == ["#1 690"]
    expect hz_or_type(send("ann", "eel\n")) == ["watching"]
  })
}

// Copy this test for a new error that closes the connection.
test "a line that isn't a command closes the connection" with scenarios {
  with_broker(() => {
    reply = write_bytes("ann", "hello\nparts\n", 1s)
    expect reply.bytes().starts_with(`{"type":"error","code":"unknown_command",`)
    expect reply.bytes().utf8_lossy().lines().size == 1
    expect reply.is_closed()
  })
}

test "a line that's over 32 KB closes the connection" with scenarios {
  with_broker(() => {
    expect hz_or_type(send("ann", "parts".pad_end(32 << 10) + "\n")) == ["parts"]
    reply = write_bytes("ann", "parts".pad_end((32 << 10) + 1) + "\n", 1s)
    expect reply.bytes().starts_with(`{"type":"error","code":"line_too_long",`)
    expect reply.is_closed()
  })
}

test "a reading that's cut off isn't published" with scenarios {
  with_broker(() => {
    watch("ann", "layshaft")
    expect send("stand", "peaks 1800 10") == ""  // It might have gone on to be 1000.
    close("stand")
    expect receive("ann") == ""
  })
}

// Sends text on a new connection and closes its sending side. Returns all that comes back.
fn send_and_finish(text: Str) -> Text {
  socket = net.connect("127.0.0.1", scenarios.port)
  socket.add(text)
  Net.shutdown(socket)
  var heard = List<u8>()
  while socket.next() is some(piece) { heard += piece }
  heard.utf8_lossy()
}

test "a last line with no newline gets an error, unless it's blank" with scenarios {
  with_broker(() => {
    replies = send_and_finish("peaks 1800 690\npeaks 1800 30").lines()
    expect replies.size == 2
    expect replies[0] == `{"type":"published","reading":1,"unexplained":[]}`
    expect replies[1].starts_with(`{"type":"error","code":"unfinished_line",`)
    expect send_and_finish("peaks 1800 30\n  ")
      == `{"type":"published","reading":2,"unexplained":[]}` + "\n"
  })
}

const short_session = "peaks 1800 30\r\n \nwatch output\n\tpeaks 1800 690\nunwatch output\nparts\n"

test "wherever a client's input ends, each line that isn't blank gets one reply" with scenarios {
  with_broker(() => {
    for size in 0..=short_session.size {
      text = short_session[..size]
      lines = text.split('\n').list()
      is_unfinished = lines.last() is some(rest) and not rest.is_blank()
      replies = send_and_finish(text).lines()
      expect replies.size == lines.count(line => not line.is_blank())
      for at, reply in replies {
        expect reply.starts_with(`{"type":"error","code":"unfinished_line",`)
          == (is_unfinished and at == replies.size - 1)
      }
    }
  })
}

test "an engineer and a stand may be quiet for hours" with scenarios {
  with_broker(() => {
    watch("ann", "wheel")
    publish("1500")
    wait(5h)
    publish("1800 690")
    expect hz_or_type(receive("ann")) == ["#2 690"]
  })
}

test "a stand may be silent for ten minutes before its first reading" with scenarios {
  with_broker(() => {
    _ = write_bytes("stand", each("", "\n"), 100ms)
    wait(10m)
    expect send("stand", "peaks 1800 690\n")
      == `{"type":"published","reading":1,"unexplained":[]}` + "\n"
  })
}

// What a client may send that leaves its connection open and between lines.
table Utterance | text: Str          | replies: Int {
  nothing       | ""                 | 0
  blank         | " \r\n"            | 0
  parts         | "parts\n"          | 1
  watch         | "watch output\n"   | 1
  unwatch       | "unwatch output\n" | 1
  reading       | "peaks 1800 690\n" | 1
  bad_reading   | "peaks 1800 NaN\n" | 1
}

type Utterances = List<Utterance> where it.size <= 3

test "no silence between lines costs a client its next reading" (said: Utterances) with scenarios {
  set_time_limit(120s)
  with_broker(() => {
    for one in said {
      expect send("stand", one.text).lines().size == one.replies
      wait(24h, jumps: 2)
    }

    publish("1800 690")
  })
}

test "a client may be silent for a minute partway through a line, even its first" with scenarios {
  with_broker(() => {
    is_first_line = each(true, false)
    if is_first_line { expect receive("ann") == "" } else { watch("ann", "wheel") }
    wait(each(0s, 5m))
    _ = write_bytes("ann", if is_first_line { "watch lay" } else { "unwatch wh" }, 100ms)

    // It's closed after 60 s, give or take one, and is sent nothing more.
    wait(58s)
    expect not write_bytes("ann", "", 1s).is_closed()
    reply = write_bytes("ann", "", 2s)
    expect reply.is_closed() and reply.bytes().is_empty()
  })
}

test "an engineer who reads nothing for a minute is disconnected, and nobody else is"
    with scenarios {
  with_broker(() => {
    watch("paused", "wheel")
    watch("gone", "wheel")
    for _ in 0..3 { publish(large_reading) }

    wait(58s)
    expect receive("paused").lines().size == 3 * 256
    wait(4s)
    cut_off = write_bytes("gone", "", 1s)
    expect cut_off.is_closed() and cut_off.bytes().utf8_lossy().lines().size < 3 * 256

    publish("1800 690")
    expect hz_or_type(receive("paused")) == ["#4 690"]
  })
}
