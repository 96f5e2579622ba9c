import ./gearboxes { two_stage }
import ./layout { Layout }
import ./reading { Measurement, Peak, Reading, judge }

fn measured(n: Size) -> Measurement { Measurement { magnitude: Fraction(n), shown: F64(n) } }

// Returns the families on the example at 1,800 rpm, each with its peaks' positions.
fn families_at(frequencies: [Size], sidebands: Size = 3) -> List<Text> {
  peaks = frequencies.map(hz => Peak { hz: measured(hz), amplitude: none })
  gearbox = Train(Layout { ..two_stage(), sidebands })
  judge(Reading { rpm: measured(1800), peaks }, gearbox).families.map(family => {
    positions = family.members.map(member => member.peak)
    "{family.part} x{family.multiple} every {family.spacing_hz}: {positions}"
  })
}

test "a family needs two different sidebands of one multiple of one gear" {
  expect families_at([]).is_empty()
  expect families_at([680, 690]).is_empty()
  expect families_at([680, 681]).is_empty()
  expect families_at([680, 1370]).is_empty()
  expect families_at([680, 600]).is_empty()
  expect families_at([680, 670]) == ["wheel x1 every 10: [0, 1]"]
  expect families_at([680, 670], sidebands: each(0, 1)).is_empty()
}

test "a family has every peak that's named for its multiple, and no other" {
  expect families_at([681, 1380, 690, 10, 670, 680]) == ["wheel x1 every 10: [0, 2, 4, 5]"]
}

test "families come in the order of the parts, and then by multiple" {
  expect families_at([190, 170, 1370, 1390, 680, 670, 600, 630]) == [
    "pinion x1 every 30: [6, 7]",
    "wheel x1 every 10: [4, 5]",
    "wheel x2 every 10: [2, 3]",
    "lay-pinion x1 every 10: [0, 1]",
  ]
}
