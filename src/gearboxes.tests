// Gear trains for the other tests.
import json
import ./layout { Gear, Layout }

pub const two_stage_json: Str = embed "../examples/two-stage.json"

pub fn two_stage() -> Layout { json.decode<Layout>(two_stage_json) }

// Stage n takes shaft s{n} to shaft s{n + 1}, by the gears driver{n} and driven{n}, which have the
// given numbers of teeth.
pub fn chain(stages: [(Int, Int)]) -> Layout {
  var layout = Layout { ..two_stage(), input_shaft: "s0", gears: [], meshes: [] }
  for n, (driver, driven) in stages {
    layout.gears.push(Gear { name: "driver{n}", shaft: "s{n}", teeth: driver })
    layout.gears.push(Gear { name: "driven{n}", shaft: "s{n + 1}", teeth: driven })
    layout.meshes.push(("driver{n}", "driven{n}"))
  }

  layout
}
