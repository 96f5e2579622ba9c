// Works out how fast each part of a gear train vibrates, relative to the input shaft.
import json { Json }
import ./fit { Allowance }
import ./fraction { Fraction, is_same }
import ./layout { Gear, Layout, Multiple, SidebandCount, Teeth }

pub type Kind = shaft | gear

pub Kind is Json

// A report can name parts over 160,000 times, so the text is shared.
pub type PartName = Frozen<Text>

// `order` is how many times a shaft turns, or a gear's teeth meet, for each turn of the input
// shaft. Only a gear has `teeth`, and its own shaft's order is order / teeth.
pub data Part { name: PartName, order: Fraction, teeth: Teeth? = none }

pub fn Part.kind(self) -> Kind {
  claim (result == :gear) == (@teeth is not none)

  if @teeth is none { :shaft } else { :gear }
}

// Returns numerator / denominator times the part's rate, in Hz. It's only rounded at the end.
pub fn Part.predict(self, rpm: Fraction, numerator: Size, denominator: Teeth = 1) -> F64 {
  rpm.times(Fraction(numerator, 60 * denominator)).times(@order).to_float()
    else panic("a prediction is near a measured frequency, which is far below the largest float")
}

pub type Train {
  pub readonly parts: Map<Text, Part>,
  pub readonly highest_multiple: Multiple,
  pub readonly sidebands: SidebandCount,
  pub readonly allowance: Allowance,
}
  claim are_named(@parts)

pub spec fn are_named(parts: Map<Text, Part>) -> Bool {
  every name, part in parts { part.name.value == name }
}

pub type Flaw =
  | repeated_name(Text)
  | unknown_gear(Text)
  | gear_without_mesh(Text)
  | mesh_on_one_shaft(Text, Text)
  | undriven_shaft(Text)
  | jammed(Text, Text)

pub Flaw is Shown {
  fn text(self) -> LogLine {
    match self {
      :repeated_name(name) => "two parts are named {name}"
      :unknown_gear(name) => "a mesh names {name}, which isn't a gear"
      :gear_without_mesh(name) => "gear {name} isn't in any mesh"
      :mesh_on_one_shaft(a, b) => "gears {a} and {b} can't mesh, since they're on one shaft"
      :undriven_shaft(name) => "shaft {name} isn't driven by the input shaft"
      :jammed(a, b) => "gears {a} and {b} would jam, since other meshes turn them at unequal rates"
    }
  }
}

pub fn Train.new(layout: Layout) -> Train fails Flaw {
  // The parts are just the file's shafts and gears, and each is of the right kind.
  claim if succeeds {
    every name: Text {
      has_part(result.parts, name, :shaft) == names_shaft(layout, name)
        and has_part(result.parts, name, :gear) == names_gear(layout.gears, name)
    }
  }

  // No gear is hidden by another of the same name.
  claim if succeeds {
    every at, gear in layout.gears { not names_gear(layout.gears[..at], gear.name) }
  }

  // No part stands still while the input turns, which would hide all of its peaks.
  claim if succeeds { all_turn(result.parts) }

  // The input shaft turns at the reported speed.
  claim if succeeds { turns_once(result.parts, layout.input_shaft) }

  // Each of a gear's teeth meets once for each turn of its shaft.
  claim if succeeds {
    every gear in layout.gears { turns_with_shaft(result.parts, gear) }
  }

  // Gears in mesh never slip, even by a rounding error.
  claim if succeeds {
    every mesh in layout.meshes { keeps_pace(result.parts, mesh.0, mesh.1) }
  }

  claim if succeeds {
    result.highest_multiple == layout.highest_multiple
      and result.allowance.tolerance == layout.tolerance_percent
      and result.sidebands == layout.sidebands
      and layout.line_spacing_hz == :number(result.allowance.line_spacing)
  }

  var parts = shaft_parts(layout)
  for at, gear in layout.gears {
    invariant every done in layout.gears[..at] { turns_with_shaft(parts, done) }
    invariant every name: Text {
      has_part(parts, name, :shaft) == names_shaft(layout, name)
        and has_part(parts, name, :gear) == names_gear(layout.gears[..at], name)
    }

    if parts.has(gear.name) { fail Flaw.repeated_name(gear.name) }
    if not layout.meshes.any(((a, b)) => gear.name == a or gear.name == b) {
      fail Flaw.gear_without_mesh(gear.name)
    }

    order = parts[gear.shaft].order.times(Fraction(gear.teeth)).reduced()
    parts[gear.name] = Part { name: Frozen.of(gear.name), order, teeth: gear.teeth }
  }

  // Where power takes two paths to a shaft, they have to agree on its speed.
  for (a, b) in layout.meshes {
    if not parts[a].order.equals(parts[b].order) { fail Flaw.jammed(a, b) }
  }

  :number(line_spacing) = layout.line_spacing_hz
  Train {
    parts,
    highest_multiple: layout.highest_multiple,
    sidebands: layout.sidebands,
    allowance: Allowance { tolerance: layout.tolerance_percent, line_spacing },
  }
}

spec fn has_part(parts: Map<Text, Part>, name: Str, kind: Kind) -> Bool {
  parts.get(name) is some(part) and part.kind() == kind
}

spec fn names_shaft(layout: Layout, name: Str) -> Bool {
  name == layout.input_shaft or any gear in layout.gears { gear.shaft == name }
}

spec fn names_gear(gears: [Gear], name: Str) -> Bool {
  any gear in gears { gear.name == name }
}

spec fn all_turn(parts: Map<Text, Part>) -> Bool {
  every _, part in parts { part.order.top() > 0 }
}

spec fn are_shafts(parts: Map<Text, Part>, layout: Layout) -> Bool {
  every name, part in parts { part.kind() == :shaft and names_shaft(layout, name) }
}

spec fn turns_once(parts: Map<Text, Part>, shaft: Str) -> Bool {
  parts.get(shaft) is some(part) and part.order.top() == part.order.bottom()
}

spec fn turns_with_shaft(parts: Map<Text, Part>, gear: Gear) -> Bool {
  parts.get(gear.name) is some(part)
    and part.teeth == gear.teeth
    and parts.get(gear.shaft) is some(shaft)
    and part.order.top() * shaft.order.bottom()
      == gear.teeth * shaft.order.top() * part.order.bottom()
}

spec fn keeps_pace(parts: Map<Text, Part>, a: Str, b: Str) -> Bool {
  parts.get(a) is some(first)
    and parts.get(b) is some(second)
    and is_same(first.order, second.order)
}

// Follows the meshes outward from the input shaft, and returns every shaft with its speed.
fn shaft_parts(layout: Layout) -> Map<Text, Part> fails Flaw {
  claim if succeeds { turns_once(result, layout.input_shaft) and all_turn(result) }
  claim if succeeds { are_shafts(result, layout) }
  claim if succeeds {
    every gear in layout.gears { result.has(gear.shaft) }
  }

  meshes = meshed_gears(layout)
  var shafts = Map<Text, Part>(), to_follow: List<Text> = [layout.input_shaft]
  shafts[layout.input_shaft] = Part { name: Frozen.of(layout.input_shaft), order: Fraction(1) }

  while to_follow.pop() is some(shaft) {
    for (a, b) in meshes {
      invariant turns_once(shafts, layout.input_shaft)
      invariant all_turn(shafts) and are_shafts(shafts, layout)

      (driver, driven) = if a.shaft == shaft { (a, b) } else { (b, a) }
      if driver.shaft != shaft or shafts.has(driven.shaft) { continue }
      order = shafts[shaft].order.times(Fraction(driver.teeth, driven.teeth)).reduced()
      shafts[driven.shaft] = Part { name: Frozen.of(driven.shaft), order }
      to_follow.push(driven.shaft)
    }
  }

  for gear in layout.gears {
    if not shafts.has(gear.shaft) { fail Flaw.undriven_shaft(gear.shaft) }
  }

  shafts
}

// Returns the two gears of each mesh.
fn meshed_gears(layout: Layout) -> List<(Gear, Gear)> fails Flaw {
  claim if succeeds {
    every pair in result {
      names_shaft(layout, pair.0.shaft) and names_shaft(layout, pair.1.shaft)
    }
  }

  var pairs = List<(Gear, Gear)>()
  for (a, b) in layout.meshes {
    first = layout.gears.first_where(gear => gear.name == a) else fail Flaw.unknown_gear(a)
    second = layout.gears.first_where(gear => gear.name == b) else fail Flaw.unknown_gear(b)
    if first.shaft == second.shaft { fail Flaw.mesh_on_one_shaft(a, b) }
    pairs.push((first, second))
  }

  pairs
}
