import ./gearboxes { chain, two_stage }
import ./layout { Layout, LineSpacing, SidebandCount, Tolerance }

fn measured(n: Size) -> Measurement { Measurement { magnitude: Fraction(n), shown: F64(n) } }

// Returns each peak's explanations, as in "wheel x2 at 1150", or "wheel x2 band -1 at 1140".
fn causes(gearbox: Train, rpm: Size, frequencies: [Size]) -> List<Text> {
  peaks = frequencies.map(hz => Peak { hz: measured(hz), amplitude: none })
  judge(Reading { rpm: measured(rpm), peaks }, gearbox).findings.map(finding => {
    finding.explanations
      .map(one => {
        band = if one.sideband == 0 { "" } else { " band {one.sideband}" }
        "{one.part} x{one.multiple}{band} at {one.predicted_hz}"
      })
      .join(", ")
  })
}

test "each peak is explained by every part that it fits" {
  expect causes(Train(two_stage()), 1800, [10, 30, 180, 181, 1386]) == [
    "layshaft x1 at 10",
    "input x1 at 30, layshaft x3 at 30",
    "input x6 at 180, lay-pinion x1 at 180, bull-gear x1 at 180",
    "",
    "pinion x2 at 1380, wheel x2 at 1380",
  ]
}

test "the same frequency has another cause at another speed" {
  gearbox = Train(two_stage())
  expect causes(gearbox, 1800, [690]) == ["pinion x1 at 690, wheel x1 at 690"]
  expect causes(gearbox, 10_350, [690]) == ["input x4 at 690"]
  expect causes(gearbox, 1500, [690]) == [""]
}

type SmallTeeth = Int where 1 <= it <= 6
type Stages = List<(SmallTeeth, SmallTeeth)> where it.size <= 4
type Turns = Int where 0 <= it <= 12

test "it names the same parts as a plain model of a chain of gears" (
  stages: Stages,
  turns_per_second: Turns,
  hz: u8,
) {
  // Each part's rate in Hz is top / bottom. The example's settings are 0.5% and 6 multiples.
  var rates: List<(Text, Int, Int)> = [], top = Int(turns_per_second), bottom = 1
  rates.push(("s0", top, bottom))
  for n, (driver, driven) in stages {
    rates.push(("driver{n}", top * driver, bottom))
    top *= driver
    bottom *= driven
    rates.push(("s{n + 1}", top, bottom))
    rates.push(("driven{n}", top * driven, bottom))
  }

  var expected = List<Text>()
  for (name, a, b) in rates {
    if a > 0 and [1, 2, 3, 4, 5, 6].any(k => 200 * (Int(hz) * b - k * a).abs() <= k * a) {
      expected.push(name)
    }
  }

  gearbox = Train(chain(stages.map(((a, b)) => (Int(a), Int(b)))))
  found = explain(Fraction(hz), Fraction(60 * turns_per_second), gearbox)
  expect found.map(one => one.part.value).sorted() == expected.sorted()
}

test "a gear's sidebands are spaced by its own shaft's rate, and a shaft has none" {
  expect causes(Train(Layout { ..two_stage(), sidebands: 3 }), 1800, [680, 660, 210, 70, 650]) == [
    "wheel x1 band -1 at 680",
    "pinion x1 band -1 at 660, wheel x1 band -3 at 660",
    "lay-pinion x1 band 3 at 210",
    "",
    "",
  ]
}

test "a plain multiple that fits is named, even when a sideband is nearer" {
  expect causes(Train(Layout { ..two_stage(), sidebands: 3 }), 1800, [2080, 2081])
    == ["pinion x3 at 2070, wheel x3 at 2070", "wheel x3 band 1 at 2080"]
}

test "turning sidebands on only adds explanations, and each of those is a sideband" (
  stages: Stages,
  turns_per_second: Turns,
  sidebands: SidebandCount,
  tolerance_percent: Tolerance,
  line_spacing: Turns,
  hz: u8,
) {
  plain = Layout {
    ..chain(stages.map(((a, b)) => (Int(a), Int(b)))),
    tolerance_percent,
    line_spacing_hz: :number(LineSpacing.units(line_spacing * 1_000_000_000)),
  }

  rpm = Fraction(60 * turns_per_second)
  found = explain(Fraction(hz), rpm, Train(Layout { ..plain, sidebands }))
  expect found.filter(one => one.sideband == 0) == explain(Fraction(hz), rpm, Train(plain))
}

test "each part is named for its own multiples, once they're rounded to the nearest line" {
  spacing: LineSpacing = each(0.5, 0.732421875, 12.5)
  gearbox =
    Train(Layout { ..two_stage(), sidebands: each(0, 3), line_spacing_hz: :number(spacing) })
  orders = [("input", 1, 1), ("layshaft", 1, 3), ("output", 6, 77), ("bull-gear", 6, 1)]
  for rpm in 30..=3000 by 30 {
    for (name, top, bottom) in orders {
      for multiple in 1..=6 {
        line = (multiple * top * rpm).mul_div(
          1_000_000_000,
          60 * bottom * spacing.units,
          :half_even,
        ) else panic("it's small")
        found = explain(Fraction(line * spacing.units, 1_000_000_000), Fraction(rpm), gearbox)
        expect found.any(one => one.part.value == name) == (line > 0)
      }
    }
  }
}

test "a part that turns too slowly for a float is predicted at 0 Hz" {
  slowest = Layout { ..chain(List.filled(128, (1, 1_000_000))), line_spacing_hz: :number(2) }
  expect causes(Train(slowest), 1, [1])[0].contains("s128 x6 at 0,")
}
