// These tests run the real main on a simulated network and clock, so a wait takes no time and a
// race can be repeated.
import json
import runtime
import tasks
import server/scenarios { run_command }
import ./gearboxes { two_stage_json, two_stage_with }
import ./scenes/clients { publish, receive, send, watch }
import ./scenes/summaries { hz_or_type }

// Starts the broker on the example gearbox, and runs `scenario` against it.
pub fn with_broker(scenario: fn()) { with_train(two_stage_json, scenario) }

pub fn with_sidebands(count: Int, scenario: fn()) {
  with_train(two_stage_with([("sidebands", "{count}")]), scenario)
}

// The same, with the analyser's lines `spacing` Hz apart.
pub fn with_lines(spacing: Str, sidebands: Int, scenario: fn()) {
  file = two_stage_with([("line_spacing_hz", spacing), ("sidebands", "{sidebands}")])
  with_train(file, scenario)
}

const options: List<Str> = ["--listen", "127.0.0.1:8090", "--train", "train.json"]

pub fn with_train(file: Str, scenario: fn()) {
  scenarios.run(main, settings: options, files: [("train.json", file.bytes)], scenario)
}

// This feed only keeps the newest reading, so any that's published too soon loses the one before.
pub fn with_smallest_feed(scenario: fn()) {
  scenarios.run(
    () => {
      serve(0) catch _ { return 1 }
      0
    },
    settings: options,
    files: [("train.json", two_stage_json.bytes)],
    scenario,
  )
}

// Expects the broker not to start on this file, and to give `reason`.
fn expect_refused_train(file: Str, reason: Str) {
  scenarios.run(main, autostart: false, files: [("train.json", file.bytes)], () => {
    result = run_command("--listen 127.0.0.1:8090 --train train.json")
    expect result.exit_code == 2
    expect result.stderr.contains(reason)
  })
}

test "parts lists the shafts and the gears, with their exact orders" with scenarios {
  with_broker(() => {
    parts = [
      `{"name":"input","kind":"shaft","order":"1"}`,
      `{"name":"layshaft","kind":"shaft","order":"1/3"}`,
      `{"name":"output","kind":"shaft","order":"6/77"}`,
      `{"name":"pinion","kind":"gear","order":"23"}`,
      `{"name":"wheel","kind":"gear","order":"23"}`,
      `{"name":"lay-pinion","kind":"gear","order":"6"}`,
      `{"name":"bull-gear","kind":"gear","order":"6"}`,
    ]
    expect send("ann", "\r\nparts\r\n") == `{"type":"parts","parts":[` + parts.join(",") + "]}\n"
  })
}

test "a gear train that couldn't turn stops the broker from starting" with scenarios {
  file = two_stage_json.replace(`"shaft": "output"`, `"shaft": "input"`)
  expect_refused_train(file, "lay-pinion and bull-gear would jam")
}

test "a file with a bad value stops the broker from starting" with scenarios {
  (from, to, reason) = each(
    (`"teeth": 23`, `"teeth": 0`, ":4: teeth must be 1 to 1000000"),
    (`"teeth": 23`, `"teeth": 23.5`, ":4: teeth"),
    (`"name": "wheel"`, `"name": "big wheel"`, ":5: name: must be 1 to 64 letters"),
    (`"tolerance_percent": 0.5`, `"tolerance_percent": 100`, "tolerance_percent"),
    (`"tolerance_percent": 0.5`, `"tolerance_percent": -0.5`, "tolerance_percent"),
    (`"highest_multiple": 6`, `"highest_multiple": 0`, "highest_multiple"),
  )
  expect_refused_train(two_stage_json.replace(from, to), reason)
}

test "sidebands that aren't a whole number from 0 to 100 stop the broker from starting"
    with scenarios {
  value = each("101", "-1", "1.5", "null", "true", `"3"`, "[3]", "1e30")
  expect_refused_train(two_stage_with([("sidebands", value)]), "sidebands")
}

test "the broker starts with a line spacing from 0 to 1,000 that has up to 9 places"
    with scenarios {
  with_lines(each("0", "0.000000001", "0.732421875", "5e-1", "1000"), 0, () => publish("1800 690"))
}

test "any other line spacing stops the broker from starting" with scenarios {
  value = each(
    "-0.5",
    "1000.5",
    "0.0000000001",
    "1000.000000001",
    "0.5000000001",
    "1e30",
    "null",
    "true",
    `"0.5"`,
    "[0.5]",
  )
  expect_refused_train(two_stage_with([("line_spacing_hz", value)]), "line_spacing_hz")
}

test "the stand is told which peaks fit no part, and may carry on after a bad reading"
    with scenarios {
  with_broker(() => {
    expect send("stand", "peaks 1800 690 NaN\n")
      == `{"type":"error","code":"bad_arguments","message":"NaN isn't HZ or HZ:AMPLITUDE"}` + "\n"
    expect send("stand", "peaks 1800 690:0.8 500.5 30\n")
      == `{"type":"published","reading":1,"unexplained":[500.5]}` + "\n"
  })
}

test "a reading that there's no memory for is refused, and may be sent again" with scenarios {
  with_broker(() => {
    watch("ann", "wheel")
    publish("1800 690")
    runtime.simulate_memory_shortage(true)
    expect send("stand", "peaks 1800 1380\n").starts_with(`{"type":"error","code":"out_of_memory",`)
    runtime.simulate_memory_shortage(false)
    publish("1800 1380")
    expect hz_or_type(receive("ann")) == ["#1 690", "#2 1380"]
  })
}

test "readings that are published at once each get their own number" with scenarios {
  with_broker(() => {
    replies =
      simulate(only: [], () => tasks.map_index(3, i => send("stand-{i}", "peaks 1800 30\n")))
    expect replies.sorted()
      == [1, 2, 3].map(n => `{"type":"published","reading":` + "{n}" + `,"unexplained":[]}` + "\n")
  })
}

test "a gearbox that runs in reverse has the same frequencies, and is shown in reverse"
    with scenarios {
  with_broker(() => {
    watch("ann", "wheel")
    expect send("stand", "peaks -1800 690 500\n").contains(`"unexplained":[500]`)
    expect receive("ann").starts_with(`{"type":"peak","reading":1,"rpm":-1800,"hz":690,`)
  })
}

test "a peak that fits two watched parts goes to both, marked as ambiguous" with scenarios {
  with_broker(() => {
    watch("ann", "input")
    watch("bob", "layshaft")
    watch("cat", "output")
    publish("1800 30.1:0.8")

    head = `{"type":"peak","reading":1,"rpm":1800,"hz":30.1,"amplitude":0.8,"ambiguous":true`
    input = `[{"part":"input","multiple":1,"predicted_hz":30}]`
    layshaft = `[{"part":"layshaft","multiple":3,"predicted_hz":30}]`
    expect receive("ann") == head + `,"matches":` + input + `,"rivals":` + layshaft + "}\n"
    expect receive("bob") == head + `,"matches":` + layshaft + `,"rivals":` + input + "}\n"
    expect receive("cat") == ""
  })
}

test "a peak with one cause isn't ambiguous" with scenarios {
  with_broker(() => {
    watch("ann", "layshaft")
    publish("1800 10 690")
    expect receive("ann")
      == `{"type":"peak","reading":1,"rpm":1800,"hz":10,"ambiguous":false,`
        + `"matches":[{"part":"layshaft","multiple":1,"predicted_hz":10}],"rivals":[]}`
        + "\n"
  })
}

test "an engineer gets peaks from a watch until an unwatch" with scenarios {
  with_broker(() => {
    publish("1800 10 690")
    expect send("ann", "watch wheel layshaft wheel\n")
      == `{"type":"watching","parts":["wheel","layshaft"]}` + "\n"
    publish("1800 690 10")
    expect hz_or_type(send("ann", "unwatch wheel output\n")) == ["#2 690", "#2 10", "watching"]
    publish("1800 690 10")
    expect hz_or_type(send("ann", "unwatch layshaft\n")) == ["#3 10", "watching"]
    publish("1800 690 10")
    expect hz_or_type(send("ann", "watch wheel\n")) == ["watching"]
  })
}

test "an engineer who joins a long run gets nothing from before their watch" with scenarios {
  with_broker(() => {
    watch("returning", "wheel")
    expect hz_or_type(send("returning", "unwatch wheel\n")) == ["watching"]
    watch("widening", "output")
    expect send("stand", "peaks 1800 690\n".repeat(300)).lines().size == 300

    engineers = ["new", "returning", "widening"]
    for engineer in engineers {
      expect hz_or_type(send(engineer, "watch wheel\n")) == ["watching"]
    }

    publish("1800 690")
    for engineer in engineers { expect hz_or_type(receive(engineer)) == ["#301 690"] }
  })
}

test "a command that names an unknown part changes nothing" with scenarios {
  with_broker(() => {
    watch("ann", "layshaft")
    expect send("ann", "watch wheel whel\n")
      == `{"type":"error","code":"unknown_part","message":"no part is named whel"}` + "\n"
    expect hz_or_type(send("ann", "unwatch layshaft Wheel\n")) == ["error"]
    publish("1800 690 10")
    expect hz_or_type(receive("ann")) == ["#1 10"]
  })
}

// Each stand sends the same three frequencies, and its speed decides which one is the wheel's.
test "stands that publish at once are each judged by their own speed, in one order for all"
    with scenarios {
  with_broker(() => {
    watch("ann", "wheel")
    watch("bob", "pinion")
    speeds = [1500, 1800, 2100]
    receipts = simulate(only: [], () => {
      tasks.map_index(3, i => send("stand-{i}", "peaks {speeds[i]} 575 690 805\n".repeat(2)))
    })

    var expected = List<Text>()
    for i, hz in [575, 690, 805] {
      for line in receipts[i].lines() {
        expected.push("#{json.parse(line).at("reading").int()} {hz}")
      }
    }

    expect expected.size == 6
    expect hz_or_type(receive("ann")) == expected.sorted()
    expect hz_or_type(receive("bob")) == expected.sorted()
  })
}

test "an engineer who joins and leaves during a burst gets an unbroken run of it" with scenarios {
  with_broker(() => {
    replies = simulate(only: [], () => tasks.map_index(2, i => match i {
      0 => send("stand", "peaks 1800 690\n".repeat(6))
      else => send("ann", "watch wheel\nparts\nparts\nunwatch wheel\n")
    }))

    heard = hz_or_type(replies[1] + receive("ann"))
    expect heard.first() == "watching" and heard.last() == "watching"
    published = [1, 2, 3, 4, 5, 6].map(n => "#{n} 690").join(",")
    expect published.contains(heard.filter(line => line.starts_with("#")).join(","))
  })
}

test "replies keep their order as a client starts and stops watching" with scenarios {
  with_broker(() => {
    lines = "parts\npeaks 1800 690\nwatch wheel\npeaks 1800 690\nunwatch wheel\n"
    expect hz_or_type(send("ann", lines.repeat(2))).join(" ")
      == "parts published watching published #2 690 watching "
        + "parts published watching published #4 690 watching"
  })
}
