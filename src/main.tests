// These tests run the real main on a simulated network and clock, so a wait takes no time and a
// race can be repeated.
import tasks
import server/scenarios { checkpoint, run_command, send_sigterm, write_bytes }
import ./gearboxes { two_stage_json }

// Starts the broker on the example gearbox, and runs `scenario` against it.
fn with_broker(scenario: fn()) {
  scenarios.run(
    main,
    settings: ["--listen", "127.0.0.1:8090", "--train", "train.json"],
    files: [("train.json", two_stage_json.bytes)],
    scenario,
  )
}

// Sends text on the named connection, which stays open, and returns what arrives within a second.
fn send(connection: Str, text: Str) -> Text {
  write_bytes(connection, text, 1s).bytes().utf8_lossy()
}

// Expects the broker not to start on the example with `from` replaced by `to`, and to give
// `reason`.
fn expect_refused_train(from: Str, to: Str, reason: Str) {
  text = two_stage_json.replace(from, to)
  scenarios.run(main, autostart: false, files: [("train.json", text.bytes)], () => {
    result = run_command("--listen 127.0.0.1:8090 --train train.json")
    expect result.exit_code == 2
    expect result.stderr.contains(reason)
  })
}

test "parts lists the shafts and the gears, with their exact orders" with scenarios {
  with_broker(() => {
    parts = [
      `{"name":"input","kind":"shaft","order":"1"}`,
      `{"name":"layshaft","kind":"shaft","order":"1/3"}`,
      `{"name":"output","kind":"shaft","order":"6/77"}`,
      `{"name":"pinion","kind":"gear","order":"23"}`,
      `{"name":"wheel","kind":"gear","order":"23"}`,
      `{"name":"lay-pinion","kind":"gear","order":"6"}`,
      `{"name":"bull-gear","kind":"gear","order":"6"}`,
    ]
    expect send("ann", "\r\nparts\r\n") == `{"type":"parts","parts":[` + parts.join(",") + "]}\n"
  })
}

test "a gear train that couldn't turn stops the broker from starting" with scenarios {
  expect_refused_train(
    `"shaft": "output"`,
    `"shaft": "input"`,
    "lay-pinion and bull-gear would jam",
  )
}

test "a file with a bad value stops the broker from starting" with scenarios {
  (from, to, reason) = each(
    (`"teeth": 23`, `"teeth": 0`, ":4: teeth must be 1 to 1000000"),
    (`"teeth": 23`, `"teeth": 23.5`, ":4: teeth"),
    (`"name": "wheel"`, `"name": "big wheel"`, ":5: name: must be 1 to 64 letters"),
    (`: 0.5`, `: 100`, "tolerance_percent"),
    (`: 0.5`, `: -0.5`, "tolerance_percent"),
    (`: 6,`, `: 0,`, "highest_multiple"),
  )
  expect_refused_train(from, to, reason)
}

test "the stand is told which peaks fit no part, and may carry on after a bad reading"
    with scenarios {
  with_broker(() => {
    expect send("stand", "peaks 1800 690 NaN\n")
      == `{"type":"error","code":"bad_arguments","message":"NaN isn't HZ or HZ:AMPLITUDE"}` + "\n"
    expect send("stand", "peaks 1800 690:0.8 500.5 30\n")
      == `{"type":"published","reading":1,"unexplained":[500.5]}` + "\n"
  })
}

test "readings that are published at once each get their own number" with scenarios {
  with_broker(() => {
    replies =
      simulate(only: [], () => tasks.map_index(3, i => send("stand-{i}", "peaks 1800 30\n")))
    expect replies.sorted()
      == [1, 2, 3].map(n => `{"type":"published","reading":` + "{n}" + `,"unexplained":[]}` + "\n")
  })
}

test "a gearbox that runs in reverse has the same frequencies" with scenarios {
  with_broker(() => {
    expect send("stand", "peaks -1800 690 500\n").contains(`"unexplained":[500]`)
  })
}

test "a line that isn't a command closes the connection" with scenarios {
  with_broker(() => {
    reply = write_bytes("ann", "hello\nparts\n", 1s)
    expect reply.bytes().starts_with(`{"type":"error","code":"unknown_command",`)
    expect reply.bytes().utf8_lossy().lines().size == 1
    expect reply.is_closed()
  })
}

test "a line that's too long closes the connection" with scenarios {
  with_broker(() => {
    reply = write_bytes("ann", "parts" + " ".repeat(32 << 10) + "\n", 1s)
    expect reply.bytes().starts_with(`{"type":"error","code":"line_too_long",`)
    expect reply.is_closed()
  })
}

test "a shutdown doesn't wait for an idle client" with scenarios {
  with_broker(() => {
    expect send("ann", "parts\n") != ""
    since = checkpoint()
    send_sigterm()
    expect since.exit_codes() == [0]
    elapsed_ms = checkpoint().at - since.at
    expect elapsed_ms < 1000
  })
}
