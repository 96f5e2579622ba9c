// The rate is 100 Hz, and there are 5 multiples.
fn multiple_of_100(millihertz: Size, tolerance: Tolerance) -> Multiple? {
  best_multiple(Fraction(millihertz, 1000), Fraction(1500), Fraction(4), 5, tolerance)
}

test "the edges of the tolerance are inside it" {
  expect multiple_of_100(198_999, 0.5) is none
  expect multiple_of_100(199_000, 0.5) == 2
  expect multiple_of_100(201_000, 0.5) == 2
  expect multiple_of_100(201_001, 0.5) is none
}

test "only the multiples from 1 to the highest are tried" {
  expect multiple_of_100(0, 99.999999) is none
  expect multiple_of_100(99_500, 0.5) == 1
  expect multiple_of_100(502_500, 0.5) == 5
  expect multiple_of_100(600_000, 0.5) is none
  expect multiple_of_100(600_000, 20) == 5
}

test "the nearest multiple that fits is chosen, and the lower one in a tie" {
  expect multiple_of_100(350_000, 40) == 3
  expect multiple_of_100(350_001, 40) == 4
  expect multiple_of_100(145_000, 30) == 2  // 100 Hz is nearer, but only reaches 130 Hz.
}

test "with no tolerance, a third of the speed has to be met exactly" {
  expect best_multiple(Fraction(25), Fraction(1500), Fraction(1, 3), 5, 0) == 3
  expect best_multiple(Fraction(8_333_333_333, 1_000_000_000), Fraction(1500), Fraction(1, 3), 5, 0)
    is none
}

test "nothing fits a gearbox that's standing still" {
  expect best_multiple(Fraction(each(0, 1)), Fraction(0), Fraction(23), 5, 50) is none
}

test "it agrees with trying every multiple, for all small cases" {
  for percent in [0, 1, 10, 33, 50, 99] {
    for rate in 1..=12 {
      for hz in 0..=130 {
        fitting = [1, 2, 3, 4, 5].filter(k => 100 * (hz - k * rate).abs() <= percent * k * rate)
        tolerance = Tolerance.units(percent * 1_000_000)
        found = best_multiple(Fraction(hz), Fraction(60), Fraction(rate), 5, tolerance)
        expect found?.abs() == fitting.min_by(k => (hz - k * rate).abs())
      }
    }
  }
}
