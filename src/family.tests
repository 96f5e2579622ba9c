import ./gearboxes { two_stage }
import ./layout { Layout }
import ./protocol { parse_command }
import ./reading { judge }

fn example(sidebands: Size = 3) -> Train { Train(Layout { ..two_stage(), sidebands }) }

fn report_of(peaks: Str, gearbox: Train) -> Report {
  :peaks(measured) = parse_command("peaks 1800 {peaks}") else panic("that's a reading")
  judge(measured, gearbox)
}

// Returns the families on the example at 1,800 rpm, each with its peaks' positions.
fn families_at(frequencies: [Size], sidebands: Size = 3) -> List<Text> {
  report_of(frequencies.map(hz => "{hz}").join(" "), example(sidebands)).families.map(family => {
    positions = family.members.map(member => member.peak)
    "{family.part} x{family.multiple} every {family.turning_hz}: {positions}"
  })
}

test "a family needs two different sidebands of one multiple of one gear" {
  expect families_at([]).is_empty()
  expect families_at([680, 690]).is_empty()
  expect families_at([680, 681]).is_empty()
  expect families_at([680, 1370]).is_empty()
  expect families_at([680, 600]).is_empty()
  expect families_at([680, 670]) == ["wheel x1 every 10: [0, 1]"]
  expect families_at([680, 670], sidebands: each(0, 1)).is_empty()
}

test "a family has every peak that's named for its multiple, and no other" {
  expect families_at([681, 1380, 690, 10, 670, 680]) == ["wheel x1 every 10: [0, 2, 4, 5]"]
}

test "families come in the order of the parts, and then by multiple" {
  expect families_at([190, 170, 1370, 1390, 680, 670, 600, 630]) == [
    "pinion x1 every 30: [6, 7]",
    "wheel x1 every 10: [4, 5]",
    "wheel x2 every 10: [2, 3]",
    "lay-pinion x1 every 10: [0, 1]",
  ]
}

// Returns what's said of the wheel's first family.
fn told(peaks: Str) -> FamilyNotice {
  gearbox = example()
  report = report_of(peaks, gearbox)
  family = report.families.first_where(one => one.part.value == "wheel") else panic("there's none")
  family.notice(1, report, gearbox)
}

test "sidebands are listed in ascending order, once each" {
  expect told("710 680 690 681 670 710").sidebands == [-2, -1, 2]
}

test "rivals come in the order of the parts, and a rival for the plain multiple isn't one" {
  expect told("710 700 660").rivals == ["pinion", "lay-pinion", "bull-gear"]
  expect told("670 680 690").rivals.is_empty()
}

test "a sideband is unshared only if one of its peaks fits no other part" {
  expect told("680 700 710").unshared == [-1]
}

// The wheel has a sideband at 2,090 Hz, and the pinion's at 2,100 Hz reaches down to 2,089.5 Hz.
test "a sideband with a shared peak and an unshared one is unshared, and has its rival" {
  expect told("2040 2090").unshared.is_empty()
  both = told("2040 2087 2090")
  expect both.sidebands == [-3, 2] and both.unshared == [2] and both.rivals == ["pinion"]
}

test "the ratio counts the largest amplitude of the peaks that are named alike" {
  expect told("680:1 690:2 681:4 670:1 691:10 679:2 689:1").ratio == 0.5
}

test "there's no ratio without a plain multiple, or if a member has no amplitude above 0" {
  expect told("680:1 670:1").ratio is none
  expect told("680:1 670:1 1380:1").ratio is none
  member = each("681", "691", "660")
  expect told("680:1 670:1 690:4 " + member + each("", ":0", ":-0", ":-3")).ratio is none
}

test "a peak of another multiple doesn't change the ratio" {
  expect told("680:1 670:1 690:4 1370 1380:-1 1390:7 10").ratio == 0.5
}

test "the most extreme amplitudes have a finite ratio above 0" {
  (huge, tiny) = ("9".repeat(37) + "e99", "." + "1e-99".pad_start(39, '0'))
  expect told("680:{huge} 670:{huge} 690:{tiny}").ratio is some(ratio) and 1e270 < ratio < 1e271
  expect told("680:{tiny} 670:{tiny} 690:{huge}").ratio is some(ratio) and 1e-270 < ratio < 1e-269
}
