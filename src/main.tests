// A *scene* runs the real main on a simulated network and clock, so a wait takes no time and a race
// can be repeated. This file has the ways to start one, and the tests of starting up. The other
// scenes are in scenes/, by subject.
import server/scenarios { run_command }
import ./gearboxes { two_stage_json, two_stage_with }
import ./scenes/clients { publish }

const options: List<Str> = ["--listen", "127.0.0.1:8090", "--train", "train.json"]

// Starts the broker on the example gearbox, and runs `scenario` against it.
pub fn with_broker(scenario: fn()) { with_train(two_stage_json, scenario) }

pub fn with_sidebands(count: Int, scenario: fn()) {
  with_train(two_stage_with([("sidebands", "{count}")]), scenario)
}

// The same, with the analyser's lines `spacing` Hz apart.
pub fn with_lines(spacing: Str, sidebands: Int, scenario: fn()) {
  file = two_stage_with([("line_spacing_hz", spacing), ("sidebands", "{sidebands}")])
  with_train(file, scenario)
}

pub fn with_train(file: Str, scenario: fn()) {
  scenarios.run(main, settings: options, files: [("train.json", file.bytes)], scenario)
}

// This feed only keeps the newest reading, so any that's published too soon loses the one before.
pub fn with_smallest_feed(scenario: fn()) {
  scenarios.run(
    () => {
      serve(0) catch _ { return 1 }
      0
    },
    settings: options,
    files: [("train.json", two_stage_json.bytes)],
    scenario,
  )
}

// Expects the broker not to start on this file, and to give `reason`.
fn expect_refused_train(file: Str, reason: Str) {
  scenarios.run(main, autostart: false, files: [("train.json", file.bytes)], () => {
    result = run_command("--listen 127.0.0.1:8090 --train train.json")
    expect result.exit_code == 2
    expect result.stderr.contains(reason)
  })
}

test "a gear train that couldn't turn stops the broker from starting" with scenarios {
  file = two_stage_json.replace(`"shaft": "output"`, `"shaft": "input"`)
  expect_refused_train(file, "lay-pinion and bull-gear would jam")
}

test "a file with a bad value stops the broker from starting" with scenarios {
  (from, to, reason) = each(
    (`"teeth": 23`, `"teeth": 0`, ":4: teeth must be 1 to 1000000"),
    (`"teeth": 23`, `"teeth": 23.5`, ":4: teeth"),
    (`"name": "wheel"`, `"name": "big wheel"`, ":5: name: must be 1 to 64 letters"),
    (`"tolerance_percent": 0.5`, `"tolerance_percent": 100`, "tolerance_percent"),
    (`"tolerance_percent": 0.5`, `"tolerance_percent": -0.5`, "tolerance_percent"),
    (`"highest_multiple": 6`, `"highest_multiple": 0`, "highest_multiple"),
  )
  expect_refused_train(two_stage_json.replace(from, to), reason)
}

// Copy this test for a new setting in the file.
test "sidebands that aren't a whole number from 0 to 100 stop the broker from starting"
    with scenarios {
  value = each("101", "-1", "1.5", "null", "true", `"3"`, "[3]", "1e30")
  expect_refused_train(two_stage_with([("sidebands", value)]), "sidebands")
}

test "the broker starts with a line spacing from 0 to 1,000 that has up to 9 places"
    with scenarios {
  with_lines(each("0", "0.000000001", "0.732421875", "5e-1", "1000"), 0, () => publish("1800 690"))
}

test "any other line spacing stops the broker from starting" with scenarios {
  value = each(
    "-0.5",
    "1000.5",
    "0.0000000001",
    "1000.000000001",
    "0.5000000001",
    "1e30",
    "null",
    "true",
    `"0.5"`,
    "[0.5]",
  )
  expect_refused_train(two_stage_with([("line_spacing_hz", value)]), "line_spacing_hz")
}
