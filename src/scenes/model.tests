// Compares the whole broker with a plain model, which shares none of its rules' code.
import server/scenarios { close }
import ../main { with_lines }
import ./clients { receive, send, watch }
import ./summaries { cause_text, hz_or_type, without_predictions }

// The example's parts, in the broker's order. Each one's order is top / bottom, and a gear's own
// shaft's is shaft_top / bottom.
table ModelPart | label: Str   | top: Int | bottom: Int | shaft_top: Int? {
  input         | "input"      | 1        | 1           | none
  layshaft      | "layshaft"   | 1        | 3           | none
  output        | "output"     | 6        | 77          | none
  pinion        | "pinion"     | 23       | 1           | 1
  wheel         | "wheel"      | 69       | 3           | 1
  lay_pinion    | "lay-pinion" | 18       | 3           | 1
  bull_gear     | "bull-gear"  | 462      | 77          | 6
}

// The lines are a whole number of Hz apart.
type ModelSettings { sidebands: Int, line_spacing: Int }

// Returns the multiple and the sideband that explain `hz`, by trying them all. The best has the
// least key: plain multiples come first, and of each kind, those within the example's 0.5%.
fn ModelPart.cause(self, rpm: Int, hz: Int, settings: ModelSettings) -> (Int, Int)? {
  sidebands = if @shaft_top is none { 0 } else { settings.sidebands }
  var fitting = List<(Bool, Bool, Int, Int, Int, Int, Int)>()
  for m in 1..=6 {
    for k in -sidebands..=sidebands {
      predicted = (m * @top + k * (@shaft_top else 0)) * rpm.abs()
      distance = (60 * hz * @bottom - predicted).abs()
      is_in_tolerance = 200 * distance <= predicted
      is_in_half_line = 2 * distance <= 60 * settings.line_spacing * @bottom
      if hz > 0 and predicted > 0 and (is_in_tolerance or is_in_half_line) {
        fitting.push((k != 0, not is_in_tolerance, distance, predicted, k.abs(), m, k))
      }
    }
  }

  (_, _, _, _, _, multiple, k) = try fitting.min()
  (multiple, k)
}

table Speed | rpm: Int {
  normal    | 1800
  fast      | 4620
  backward  | -1800
  stopped   | 0
}

// At 1,800 rpm the first eight have from no cause to three, and the rest are near gears' multiples.
const model_frequencies = [
  690, 10, 30, 7, 180, 77, 500, 30, 1390, 680, 170, 720, 660, 1370, 681, 190,
]

type Engineer = ann | bob
type PeakCount = Int where 0 <= it <= 16

// Add a case for each new command that changes what an engineer gets.
type Action =
  | watch(Engineer, ModelPart, ModelPart)
  | unwatch(Engineer, ModelPart)
  | misspell(Engineer, ModelPart)
  | reconnect(Engineer)
  | publish(Speed, PeakCount)
  | publish_own(Engineer, Speed)

type Actions = List<Action> where it.size <= 24

// Returns the same lines for one reading, from the model.
fn owed(
  number: Int,
  rpm: Int,
  frequencies: [Int],
  watched: [ModelPart],
  settings: ModelSettings,
) -> List<Text> {
  var lines = List<Text>()
  for hz in frequencies {
    var matches = List<Text>(), rivals = List<Text>()
    for part in ModelPart.all {
      (multiple, sideband) = part.cause(rpm, hz, settings) else continue
      cause = cause_text(part.label, multiple, sideband)
      if watched.has(part) { matches.push(cause) } else { rivals.push(cause) }
    }

    if not matches.is_empty() {
      lines.push("#{number} {rpm} {hz} {matches.size + rivals.size > 1} {matches} {rivals}")
    }
  }

  for gear in ModelPart.all.filter(part => watched.has(part)) {
    lines += owed_families(gear, rpm, frequencies, settings).map(line => "#{number} {rpm} {line}")
  }

  lines
}

fn owed_families(
  gear: ModelPart,
  rpm: Int,
  frequencies: [Int],
  settings: ModelSettings,
) -> List<Text> {
  causes = frequencies.map(hz => gear.cause(rpm, hz, settings))
  var lines = List<Text>()
  for multiple in 1..=6 {
    var found = List<Int>(), unshared = List<Int>(), rivals = List<ModelPart>()
    for k in -settings.sidebands..=settings.sidebands {
      for at, hz in frequencies {
        if k == 0 or causes[at] != (multiple, k) { continue }
        others =
          ModelPart.all.filter(part => part != gear and part.cause(rpm, hz, settings) is not none)
        found.push_unique(k)
        if others.is_empty() { unshared.push_unique(k) }
        rivals += others
      }
    }

    names = ModelPart.all.filter(part => rivals.has(part)).map(part => part.label)
    if found.size >= 2 {
      lines.push("{gear.label} x{multiple} {found} {unshared} {names}")
    }
  }

  lines
}

test "what each engineer gets agrees with a plain model" (actions: Actions) with scenarios {
  set_time_limit(120s)

  // With 20 sidebands, the lay-pinion's overlap, and reach below 0 Hz.
  (sidebands, line_spacing) = each((0, 0), (3, 0), (20, 0), (0, 2), (3, 10))
  settings = ModelSettings { sidebands, line_spacing }
  with_lines("{line_spacing}", sidebands, () => {
    var watched: List<List<ModelPart>> = [[], []], number = 0

    // The last reading shows what's watched in the end.
    for action in actions + [Action.publish(:normal, 16)] {
      match action {
        :watch(who, a, b) => {
          expect hz_or_type(send(who.name, "watch {a.label} {b.label}\n")) == ["watching"]
          watched[Int(who)] += [a, b]
        }
        :unwatch(who, part) => {
          expect hz_or_type(send(who.name, "unwatch {part.label}\n")) == ["watching"]
          watched[Int(who)].retain(other => other != part)
        }
        :misspell(who, part) => {
          lines = "watch {part.label} whel\nunwatch {part.label} whel\n"
          expect hz_or_type(send(who.name, lines)) == ["error", "error"]
        }
        :reconnect(who) => {
          expect hz_or_type(send(who.name, "parts\n")) == ["parts"]  // It may not be open yet.
          close(who.name)
          watched[Int(who)] = []
        }
        :publish(speed, count) => {
          number += 1
          publish_and_compare(
            "stand",
            number,
            speed.rpm,
            model_frequencies[..count],
            watched,
            settings,
          )
        }
        :publish_own(who, speed) => {
          number += 1
          publish_and_compare(who.name, number, speed.rpm, model_frequencies, watched, settings)
        }
      }
    }
  })
}

fn publish_and_compare(
  sender: Str,
  number: Int,
  rpm: Int,
  frequencies: [Int],
  watched: [List<ModelPart>],
  settings: ModelSettings,
) {
  (receipt, after_receipt) =
    send(sender, "peaks {rpm} {frequencies.map(hz => "{hz}").join(" ")}\n").cut('\n')
  unexplained =
    frequencies.filter(hz => ModelPart.all.all(part => part.cause(rpm, hz, settings) is none))
  listed = unexplained.map(hz => "{hz}").join(",")
  expect receipt
    == `{"type":"published","reading":` + "{number}" + `,"unexplained":[` + listed + "]}"

  for who in Engineer.all {
    heard = if who.name == sender { Text(after_receipt else "") } else { receive(who.name) }
    expect without_predictions(heard) == owed(number, rpm, frequencies, watched[Int(who)], settings)
  }
}
