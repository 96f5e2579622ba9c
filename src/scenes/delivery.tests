// Those who keep up get every reading that had a receipt, in a burst and at a shutdown, and those
// who don't hold nobody up.
import json
import sim
import tasks
import server/scenarios { checkpoint, close, send_sigterm, write_bytes, write_bytes_until }
import ../main { with_broker, with_smallest_feed }
import ./clients { large_reading, publish, receive, receive_until_closed, send, watch }
import ./summaries { hz_or_type, match_or_line, receipts_in }

fn stop_after(delay: Duration) {
  _ = tasks.sleep(delay)
  since = checkpoint()
  send_sigterm()
  expect since.exit_codes() == [0]
  elapsed_ms = checkpoint().at - since.at
  expect elapsed_ms < 5000
}

type BatchSize = Int where 1 <= it <= 4
type Batches = List<BatchSize> where it.size <= 4

// Sends each batch of readings at once, when the last has had its receipts. Returns all that
// arrives until the broker closes the connection.
fn replay(stand: Str, batches: Batches) -> Text {
  var heard = ""
  for count in batches {
    reply = write_bytes_until(stand, "peaks 1800 690\n".repeat(count), 1m, so_far => {
      receipts_in(so_far.bytes().utf8_lossy()) == count
    })

    heard += reply.bytes().utf8_lossy()
    if reply.is_closed() { return heard }
  }

  heard + receive_until_closed(stand)
}

// Two stands publish at once, and one of them watches too. The broker is stopped after `delay`.
// Expects each watcher to get just the readings that had a receipt, and returns how many did.
fn expect_complete_delivery(first: Batches, second: Batches, delay: Duration) -> Int {
  expect hz_or_type(send("stand", "parts\n")) == ["parts"]
  watch("both", "wheel")
  watch("ann", "wheel")
  (_, stand, both, ann) = simulate(
    only: [],
    () => tasks.all(
      () => stop_after(delay),
      () => replay("stand", first),
      () => replay("both", second),
      () => receive_until_closed("ann"),
    ),
  )

  count = receipts_in(stand + both)
  expected = List.filled_by(count, at => "#{at + 1} 690")
  expect hz_or_type(ann) == expected
  expect hz_or_type(both).filter(line => line != "published" and line != "error") == expected
  count
}

test "however the stands' bursts overlap, those who keep up miss nothing" (
  first: Batches,
  second: Batches,
) with scenarios {
  set_time_limit(120s)
  with_smallest_feed(() => {
    expect expect_complete_delivery(first, second, 10s) == first.sum() + second.sum()
  })
}

test "a stand's burst doesn't shut out another stand" with scenarios {
  // Work takes no time here, so the bursts only overlap if they arrive at once.
  sim.set_max_delay(0ms)
  with_broker(() => {
    watch("ann", "wheel")
    watch("both", "wheel")
    expect hz_or_type(send("stand", "parts\n")) == ["parts"]
    stands = ["stand", "both"]
    replies = tasks.map(stands, stand => send(stand, "peaks 1800 690\n".repeat(100)))
    for heard in replies {
      receipt = heard.lines().first_where(line => receipts_in(line) == 1) else panic("there's none")
      expect json.parse(receipt).at("reading").int() < 10
    }
  })
}

test "an engineer who stops reading holds nobody up, and is told exactly what was missed"
    with scenarios {
  set_time_limit(120s)
  with_broker(() => {
    watch("stalled", "wheel")
    watch("prompt", "wheel")

    // The first 400 readings fill the stalled connection, and the rest overflow the feed.
    light = "peaks 1800 690\n"
    heavy = "peaks 1800 690" + " 180".repeat(255) + "\n"
    var heard = List<Text>()
    for batch in 0..14 {
      expect send("stand", (if batch < 8 { light } else { heavy }).repeat(50)).lines().size == 50
      heard += hz_or_type(receive("prompt"))
    }

    expect heard == List.filled_by(700, i => "#{i + 1} 690")

    var next = 1, missed = 0
    for line in receive("stalled").lines() {
      message = json.parse(line)
      if message.at("type").text() == "missed" {
        expect message.at("first_reading").int() == next
        missed += message.at("last_reading").int() + 1 - next
        next = message.at("last_reading").int() + 1
      } else {
        expect message.at("reading").int() == next
        next += 1
      }
    }

    // The feed has room for 263 heavy readings, whose weight is 1,024.
    expect next == 701 and 0 < missed <= 700 - 263

    // Someone who only joins now has missed nothing.
    expect hz_or_type(send("late", "watch wheel\n")) == ["watching"]
  })
}

test "a watcher that stalls or leaves during its own burst holds nobody up" with scenarios {
  with_smallest_feed(() => {
    watch("ann", "layshaft")
    watch("both", "wheel")
    burst = "peaks {large_reading}\n".repeat(4)
    _ = write_bytes_until("both", burst, 1s, _ => true)
    if each(false, true) { close("both") }

    expect receipts_in(send("stand", "peaks 1800 10\n".repeat(20))) == 20
    expect match_or_line(receive("ann")) == List.filled(20, Text("10 is x1 at 10"))
  })
}

test "a shutdown doesn't wait for an engineer who is listening" with scenarios {
  with_broker(() => {
    watch("ann", "wheel")
    since = checkpoint()
    send_sigterm()
    expect since.exit_codes() == [0]
    elapsed_ms = checkpoint().at - since.at
    expect elapsed_ms < 1000
  })
}

test "a reading that ends after a shutdown has begun is refused" with scenarios {
  with_broker(() => {
    watch("ann", "layshaft")
    expect hz_or_type(send("stand", "peaks 1800 10\npeaks 1800")) == ["published"]
    (_, reply) = tasks.all(
      () => stop_after(0s),
      () => {
        _ = tasks.sleep(1s)
        write_bytes("stand", " 10\npeaks 1800 10\n", 1s)
      },
    )

    expect reply.bytes().starts_with(`{"type":"error","code":"shutting_down",`)
    expect reply.bytes().utf8_lossy().lines().size == 1 and reply.is_closed()
    expect hz_or_type(receive_until_closed("ann")) == ["#1 10"]
  })
}

test "an engineer who is partway through a backlog at a shutdown gets the rest" with scenarios {
  with_broker(() => {
    watch("ann", "wheel")
    for _ in 0..4 { publish(large_reading) }
    (_, heard) = tasks.all(
      () => stop_after(0s),
      () => {
        _ = tasks.sleep(100ms)
        receive_until_closed("ann")
      },
    )

    expect hz_or_type(heard) == List.filled_by(4 * 256, at => "#{at / 256 + 1} 690")
  })
}

// A batch takes 100 ms in a scene, so a shutdown at a multiple of that races with one.
type BatchCount = Int where 0 <= it <= 4

test "whenever the broker stops, those who keep up get just the readings that had a receipt" (
  first: Batches,
  second: Batches,
  before_stop: BatchCount,
) with scenarios {
  set_time_limit(120s)
  with_broker(() => {
    _ = expect_complete_delivery(first, second, 100ms * before_stop)
  })
}

test "engineers who stall just as the broker stops don't keep it for five seconds" with scenarios {
  set_time_limit(120s)
  with_broker(() => {
    watch("stalled", "wheel")
    publish(large_reading)
    watch("stalling", "wheel")
    publish(large_reading)
    _ = simulate(
      only: [],
      () => tasks.all(() => stop_after(0s), () => send("stand", "peaks {large_reading}\n")),
    )
  })
}
