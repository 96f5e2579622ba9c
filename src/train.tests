import big { Nat }
import ./gearboxes { chain, two_stage }
import ./layout { Teeth }

fn order(of: Layout, name: Str) -> Text { Train(of).parts[name].order.text() }

// Returns the example gearbox with more gears and meshes.
fn extended(gears: [(Str, Str, Int)], meshes: [(Str, Str)]) -> Layout {
  var larger = two_stage()
  for (name, shaft, teeth) in gears { larger.gears.push(Gear { name, shaft, teeth }) }
  for (a, b) in meshes { larger.meshes.push((a, b)) }
  larger
}

test "a lone shaft is a gear train" { expect Train(chain([])).parts.keys() == ["s0"] }

test "an idler passes on its tooth meeting rate, and doesn't change the ratio" {
  with_idler = extended(
    [("idler", "stub", 31), ("pump-gear", "pump", 46)],
    [("idler", "pump-gear"), ("idler", "pinion")],
  )
  expect order(with_idler, "stub") == "23/31"
  expect order(with_idler, "pump-gear") == "23"
  expect order(with_idler, "pump") == "1/2"
}

test "the speed may be reported for the slow end" {
  expect order(Layout { ..two_stage(), input_shaft: "output" }, "input") == "77/6"
}

test "two paths to a shaft are accepted only if they agree exactly" {
  meshes = [("a", "b")]
  expect order(extended([("a", "input", 60), ("b", "output", 770)], meshes), "b") == "60"
  expect Train(extended([("a", "input", 60_000), ("b", "output", 770_001)], meshes)) fails :jammed(
    _, _,
  )
}

test "a train that makes no sense is refused" {
  expect Train(extended([("wheel", "output", 9)], [])) fails :repeated_name("wheel")
  expect Train(extended([("output", "input", 9)], [])) fails :repeated_name("output")
  expect Train(extended([], [("pinion", "output")])) fails :unknown_gear("output")
  expect Train(extended([("spare", "input", 9)], [])) fails :gear_without_mesh("spare")
  expect Train(extended([], [("wheel", "wheel")])) fails :mesh_on_one_shaft("wheel", "wheel")
  expect Train(extended([("a", "x", 9), ("b", "y", 9)], [("a", "b")])) fails :undriven_shaft("x")
}

test "the longest train keeps its ratio exact" {
  longest = chain(List.filled(128, (999_983, 1_000_000)))
  expect order(longest, "s128")
    == "{Nat.from_u64(999_983).pow(128)}/{Nat.from_u64(1_000_000).pow(128)}"
}

type Stages = List<(Teeth, Teeth)> where it.size <= 12

test "the last shaft's ratio is the drivers' teeth over the driven gears', in any order of meshes" (
  stages: Stages,
  is_reversed: Bool,
) {
  var stack = chain(stages.map(((a, b)) => (Int(a), Int(b))))
  if is_reversed {
    stack.meshes = stack.meshes.reversed().map(((a, b)) => (b, a))
  }

  var drivers = Nat.from_u64(1), driven = Nat.from_u64(1)
  for (a, b) in stages {
    drivers = drivers.mul(Nat.from_u64(u64(a)))
    driven = driven.mul(Nat.from_u64(u64(b)))
  }

  ratio = Train(stack).parts["s{stages.size}"].order
  expect ratio.numerator.mul(driven) == ratio.denominator.mul(drivers)
}
