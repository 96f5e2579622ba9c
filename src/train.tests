import big { Nat }
import ./gearboxes { chain, two_stage }
import ./layout { Teeth }

fn order(of: Layout, name: Str) -> Text { Train(of).parts[name].order.text() }

// Returns the example gearbox with more gears and meshes.
fn extended(gears: [(Str, Str, Int)], meshes: [(Str, Str)]) -> Layout {
  var larger = two_stage()
  for (name, shaft, teeth) in gears { larger.gears.push(Gear { name, shaft, teeth }) }
  for (a, b) in meshes { larger.meshes.push((a, b)) }
  larger
}

test "a lone shaft is a gear train" { expect Train(chain([])).parts.keys() == ["s0"] }

test "a train has no sidebands unless its file asks for them" {
  expect Train(two_stage()).sidebands == 0
  expect Train(Layout { ..two_stage(), sidebands: 100 }).sidebands == 100
}

test "a train has no line spacing unless its file gives one, and then it keeps every place" {
  expect Train(two_stage()).allowance.line_spacing == 0
  expect Train(Layout {
    ..two_stage(),
    line_spacing_hz: :number(0.732421875),
  }).allowance.line_spacing.units == 732_421_875
}

test "an idler passes on its tooth meeting rate, and doesn't change the ratio" {
  with_idler = extended(
    [("idler", "stub", 31), ("pump-gear", "pump", 46)],
    [("idler", "pump-gear"), ("idler", "pinion")],
  )
  expect order(with_idler, "stub") == "23/31"
  expect order(with_idler, "pump-gear") == "23"
  expect order(with_idler, "pump") == "1/2"
}

test "the speed may be reported for the slow end" {
  expect order(Layout { ..two_stage(), input_shaft: "output" }, "input") == "77/6"
}

test "two paths to a shaft are accepted only if they agree exactly" {
  meshes = [("a", "b")]
  expect order(extended([("a", "input", 60), ("b", "output", 770)], meshes), "b") == "60"
  expect Train(extended([("a", "input", 60_000), ("b", "output", 770_001)], meshes)) fails :jammed(
    _, _,
  )
}

test "a train that makes no sense is refused" {
  expect Train(extended([("wheel", "output", 9)], [])) fails :repeated_name("wheel")
  expect Train(extended([("output", "input", 9)], [])) fails :repeated_name("output")
  expect Train(extended([], [("pinion", "output")])) fails :unknown_gear("output")
  expect Train(extended([("spare", "input", 9)], [])) fails :gear_without_mesh("spare")
  expect Train(extended([], [("wheel", "wheel")])) fails :mesh_on_one_shaft("wheel", "wheel")
  expect Train(extended([("a", "x", 9), ("b", "y", 9)], [("a", "b")])) fails :undriven_shaft("x")
}

test "the longest train keeps its ratio exact" {
  longest = chain(List.filled(128, (999_983, 1_000_000)))
  expect order(longest, "s128")
    == "{Nat.from_u64(999_983).pow(128)}/{Nat.from_u64(1_000_000).pow(128)}"
}

type Stages = List<(Teeth, Teeth)> where it.size <= 12

test "the last shaft's ratio is the drivers' teeth over the driven gears', in any order of meshes" (
  stages: Stages,
  is_reversed: Bool,
) {
  var stack = chain(stages.map(((a, b)) => (Int(a), Int(b))))
  if is_reversed {
    stack.meshes = stack.meshes.reversed().map(((a, b)) => (b, a))
  }

  var drivers = Nat.from_u64(1), driven = Nat.from_u64(1)
  for (a, b) in stages {
    drivers = drivers.mul(Nat.from_u64(u64(a)))
    driven = driven.mul(Nat.from_u64(u64(b)))
  }

  ratio = Train(stack).parts["s{stages.size}"].order
  expect ratio.numerator.mul(driven) == ratio.denominator.mul(drivers)
}

// With so few shafts and sizes of gear, meshes often share a gear, branch, or close a loop.
type SmallGear { shaft: Int, teeth: Int } where 0 <= shaft <= 3 and 1 <= teeth <= 3
type Meshes = List<(SmallGear, SmallGear)> where it.size <= 6

fn SmallGear.name(self) -> Text { "g{@shaft}-{@teeth}" }

// Returns each shaft's turns for 216 of the input's, or none if the train couldn't turn. No path
// has more than three stages, so these are whole numbers.
fn model_turns(meshes: Meshes) -> List<Int>? {
  var turns: List<Int> = [216, 0, 0, 0]
  for _ in 0..3 {
    for (a, b) in meshes {
      if turns[b.shaft] == 0 { turns[b.shaft] = turns[a.shaft] * a.teeth / b.teeth }
      if turns[a.shaft] == 0 { turns[a.shaft] = turns[b.shaft] * b.teeth / a.teeth }
    }
  }

  for (a, b) in meshes {
    if a.shaft == b.shaft or turns[a.shaft] == 0 { return none }
    if turns[a.shaft] * a.teeth != turns[b.shaft] * b.teeth { return none }
  }

  turns
}

fn expect_same_as_model(meshes: Meshes) {
  var file = chain([])
  for (a, b) in meshes {
    file.meshes.push((a.name(), b.name()))
    for one in [a, b] {
      file.gears.push_unique(Gear { name: one.name(), shaft: "s{one.shaft}", teeth: one.teeth })
    }
  }

  turns = model_turns(meshes) else {
    expect Train(file) fails _
    return
  }

  gearbox = Train(file)
  for shaft, count in turns {
    if count > 0 {
      expect gearbox.parts["s{shaft}"].order.equals(Fraction(count, 216))
    }
  }
}

test "a train of any shape is accepted exactly when it could turn" (meshes: Meshes) {
  expect_same_as_model(meshes)
}

test "a loop of three shafts is accepted exactly when its ratios cancel" {
  teeth = [each(1..=3), each(1..=3), each(1..=3), each(1..=3), each(1..=3), each(1..=3)]
  expect_same_as_model(
    [0, 1, 2].map(
      n => (
        SmallGear { shaft: n, teeth: teeth[2 * n] },
        SmallGear { shaft: (n + 1) % 3, teeth: teeth[2 * n + 1] },
      )
    )
  )
}
