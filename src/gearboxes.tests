// Gear trains for the other tests.
import json
import ./layout { Gear, Layout }

pub const two_stage_json: Str = embed "../examples/two-stage.json"

pub fn two_stage() -> Layout { json.decode<Layout>(two_stage_json) }

// Returns the example's file with more settings, each a name and its value in JSON. They go in as
// text, so that a test can give a value that a Layout couldn't hold.
pub fn two_stage_with(settings: [(Str, Str)]) -> Text {
  unclosed = two_stage_json.trim().strip_suffix("}") else panic("the file is one object")
  unclosed + settings.map(((name, value)) => ", {json.quote(name)}: {value}").join("") + "}"
}

// Stage n takes shaft s{n} to shaft s{n + 1}, by the gears driver{n} and driven{n}, which have the
// given numbers of teeth.
pub fn chain(stages: [(Int, Int)]) -> Layout {
  var layout = Layout { ..two_stage(), input_shaft: "s0", gears: [], meshes: [] }
  for n, (driver, driven) in stages {
    layout.gears.push(Gear { name: "driver{n}", shaft: "s{n}", teeth: driver })
    layout.gears.push(Gear { name: "driven{n}", shaft: "s{n + 1}", teeth: driven })
    layout.meshes.push(("driver{n}", "driven{n}"))
  }

  layout
}
