fn within(tolerance: Tolerance, line_spacing: LineSpacing = 0) -> Allowance {
  Allowance { tolerance, line_spacing }
}

// The rate is 100 Hz, and there are 5 multiples.
fn multiple_of_100(
  millihertz: Size,
  tolerance: Tolerance,
  line_spacing: LineSpacing = 0,
) -> Multiple? {
  best_multiple(
    Fraction(millihertz, 1000),
    Fraction(1500),
    Fraction(4),
    5,
    within(tolerance, line_spacing),
  )
}

test "the edges of the tolerance are inside it" {
  expect multiple_of_100(198_999, 0.5) is none
  expect multiple_of_100(199_000, 0.5) == 2
  expect multiple_of_100(201_000, 0.5) == 2
  expect multiple_of_100(201_001, 0.5) is none
}

test "only the multiples from 1 to the highest are tried" {
  expect multiple_of_100(0, 99.999999) is none
  expect multiple_of_100(99_500, 0.5) == 1
  expect multiple_of_100(502_500, 0.5) == 5
  expect multiple_of_100(600_000, 0.5) is none
  expect multiple_of_100(600_000, 20) == 5
}

test "the nearest multiple that fits is chosen, and the lower one in a tie" {
  expect multiple_of_100(350_000, 40) == 3
  expect multiple_of_100(350_001, 40) == 4
  expect multiple_of_100(145_000, 30) == 2  // 100 Hz is nearer, but only reaches 130 Hz.
}

test "with no tolerance, a third of the speed has to be met exactly" {
  expect best_multiple(Fraction(25), Fraction(1500), Fraction(1, 3), 5, within(0)) == 3
  expect best_multiple(
    Fraction(8_333_333_333, 1_000_000_000),
    Fraction(1500),
    Fraction(1, 3),
    5,
    within(0),
  ) is none
}

test "nothing fits a gearbox that's standing still" {
  expect best_multiple(
    Fraction(each(0, 1)),
    Fraction(0),
    Fraction(23),
    5,
    within(50, each(0, 1000)),
  ) is none
}

test "the edges of half a line are inside it, and it isn't added to the tolerance" {
  expect multiple_of_100(98_999, 0.5, 2) is none
  expect multiple_of_100(99_000, 0.5, 2) == 1
  expect multiple_of_100(101_000, 0.5, 2) == 1
  expect multiple_of_100(101_001, 0.5, 2) is none
  expect multiple_of_100(402_000, 0.5, 2) == 4
  expect multiple_of_100(402_001, 0.5, 2) is none
}

test "the widest lines reach the first and last multiples, but not 0 Hz" {
  expect multiple_of_100(0, 0, 1000) is none
  expect multiple_of_100(1, 0, 1000) == 1
  expect multiple_of_100(250_000, 0, 1000) == 2
  expect multiple_of_100(1_000_000, 0, 1000) == 5
  expect multiple_of_100(1_000_001, 0, 1000) is none
}

test "a multiple that's within the tolerance is still named when a nearer one is within half a line" {
  expect multiple_of_100(145_000, 30, 100) == 2
  expect multiple_of_100(145_000, 20, 100) == 1
}

test "it agrees with trying every multiple, for all small cases" {
  line_spacing = each(0, 1, 2, 5, 24)
  for percent in [0, 1, 10, 33, 50, 99] {
    allowance =
      within(Tolerance.units(percent * 1_000_000), LineSpacing.units(line_spacing * 1_000_000_000))
    for rate in 1..=12 {
      for hz in 0..=130 {
        var fitting = [1, 2, 3, 4, 5].filter(k => 100 * (hz - k * rate).abs() <= percent * k * rate)
        if fitting.is_empty() and hz > 0 {
          fitting = [1, 2, 3, 4, 5].filter(k => 2 * (hz - k * rate).abs() <= line_spacing)
        }

        found = best_multiple(Fraction(hz), Fraction(60), Fraction(rate), 5, allowance)
        expect found?.abs() == fitting.min_by(k => (hz - k * rate).abs())
      }
    }
  }
}

// The gear turns at 10 Hz. Returns the multiple and the sideband.
fn tone_of(
  millihertz: Size,
  comb: Comb,
  tolerance: Tolerance,
  line_spacing: LineSpacing = 0,
) -> (Int, Int)? {
  hz = Fraction(millihertz, 1000)
  tone =
    try best_tone(hz, Fraction(600), Fraction(comb.teeth), comb, within(tolerance, line_spacing))
  (tone.multiple, tone.sideband)
}

test "a sideband's tolerance is a share of its own frequency, with the edges inside it" {
  comb = Comb { teeth: 69, highest: 6, count: 3 }
  expect tone_of(656_699, comb, 0.5) is none
  expect tone_of(656_700, comb, 0.5) == (1, -3)
  expect tone_of(723_600, comb, 0.5) == (1, 3)
  expect tone_of(723_601, comb, 0.5) is none
}

test "ties go to the lower frequency, then the sideband nearer 0, then the lower multiple" {
  expect tone_of(2_095_000, Comb { teeth: 69, highest: 6, count: 3 }, 0.5) == (3, 2)
  expect tone_of(70_000, Comb { teeth: 4, highest: 6, count: 3 }, 0) == (2, -1)
  expect tone_of(60_000, Comb { teeth: 4, highest: 6, count: 3 }, 0) == (1, 2)
}

test "there are no sidebands at or below 0 Hz" {
  comb = Comb { teeth: 2, highest: 2, count: 3 }
  expect tone_of(0, comb, 99.999999) is none
  expect tone_of(1, comb, 99.999999) == (1, -1)
  expect tone_of(0, comb, 0, 1000) is none
  expect tone_of(1, comb, 0, 19.997) is none
  expect tone_of(1, comb, 0, 19.998) == (1, -1)
}

test "the last sideband of the largest gear is found, and nothing beyond it" {
  comb = Comb { teeth: 1_000_000, highest: 1_000_000, count: 100 }
  expect tone_of(10_000_000_001_500_000, comb, 0, 1000) == (1_000_000, 100)
  expect tone_of(10_000_000_001_500_001, comb, 0, 1000) is none
  expect tone_of(10_000_000_001_000_000, comb, 0) == (1_000_000, 100)
  expect tone_of(10_000_000_001_010_000, comb, 0) is none
}

test "it agrees with trying every tone, for all small cases" {
  comb = Comb { teeth: each(1, 2, 3, 4, 7, 10), highest: each(1, 3), count: each(0, 1, 2, 5) }
  line_spacing = each(0, 2, 5, 24)
  for percent in [0, 2, 10, 33, 99] {
    allowance =
      within(Tolerance.units(percent * 1_000_000), LineSpacing.units(line_spacing * 1_000_000_000))
    for hz in 0..=150 {
      // The gear turns at 4 Hz. The best tone has the least of these keys.
      var fitting = List<(Int, Int, Int, Int, Int, Int)>()
      for m in 1..=comb.highest {
        for k in -comb.count..=comb.count {
          at = m * 4 * comb.teeth + k * 4
          if at > 0 and 100 * (hz - at).abs() <= percent * at {
            fitting.push((0, (hz - at).abs(), at, k.abs(), m, k))
          } else if at > 0 and hz > 0 and 2 * (hz - at).abs() <= line_spacing {
            fitting.push((1, (hz - at).abs(), at, k.abs(), m, k))
          }
        }
      }

      found = best_tone(Fraction(hz), Fraction(240), Fraction(comb.teeth), comb, allowance)
      expect found == fitting.min().map(key => Tone { multiple: key.4, sideband: key.5 })
    }
  }
}
