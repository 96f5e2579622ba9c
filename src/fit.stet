// Decides whether a frequency fits a multiple of a part's rate. Nothing here is rounded.
import big { Nat }
import ./fraction { Fraction }
import ./layout { Multiple, Tolerance }

const hundred_percent = 100_000_000  // in a Tolerance's units

// Whether `hz` is within the tolerance of multiple × order × rpm / 60, with the denominators
// multiplied out. Nothing fits a gearbox that's standing still.
pub spec fn fits(
  hz: Fraction,
  rpm: Fraction,
  order: Fraction,
  multiple: Int,
  tolerance: Tolerance,
) -> Bool {
  is_near(
    60 * hz.top() * order.bottom() * rpm.bottom(),
    multiple * (order.top() * rpm.top() * hz.bottom()),
    tolerance,
  )
}

spec fn is_near(measured: Int, predicted: Int, tolerance: Tolerance) -> Bool {
  predicted > 0 and 100 * 1_000_000 * gap(measured, predicted) <= tolerance.units * predicted
}

spec fn gap(a: Int, b: Int) -> Int {
  if a < b { b - a } else { a - b }
}

// Whether multiple `a` predicts a frequency that's nearer to `hz` than `b` does, or as near and no
// higher.
pub spec fn is_preferred(hz: Fraction, rpm: Fraction, order: Fraction, a: Int, b: Int) -> Bool {
  wins(60 * hz.top() * order.bottom() * rpm.bottom(), order.top() * rpm.top() * hz.bottom(), a, b)
}

spec fn wins(measured: Int, rate: Int, a: Int, b: Int) -> Bool {
  gap(measured, a * rate) < gap(measured, b * rate)
    or (gap(measured, a * rate) == gap(measured, b * rate) and a <= b)
}

// Returns the multiple of a part's rate that explains a peak at `hz`, if there is one.
pub fn best_multiple(
  hz: Fraction,
  rpm: Fraction,
  order: Fraction,
  highest: Multiple,
  tolerance: Tolerance,
) -> Multiple? {
  claim if result is some(best) { best <= highest and fits(hz, rpm, order, best, tolerance) }
  claim if result is none {
    every k in 1..=highest { not fits(hz, rpm, order, k, tolerance) }
  }

  claim if result is some(best) {
    every k in 1..=highest {
      if fits(hz, rpm, order, k, tolerance) { is_preferred(hz, rpm, order, best, k) }
    }
  }

  // However wide the tolerance is, no part is blamed for a sensor's offset at 0 Hz, or for noise
  // while the gearbox stands still.
  claim if hz.top() == 0 or rpm.top() == 0 { result is none }

  // However narrow it is, a peak that's exactly at a turning part's rate is never missed.
  claim if hz.top() > 0
      and 60 * hz.top() * order.bottom() * rpm.bottom() == order.top() * rpm.top() * hz.bottom() {
    result == 1
  }

  measured = Nat.from_u64(60).mul(hz.numerator).mul(order.denominator).mul(rpm.denominator)
  rate = order.numerator.mul(rpm.numerator).mul(hz.denominator)
  nearest_fit(measured, rate, highest, tolerance)
}

// Returns the nearest multiple of `rate` that `measured` fits, or the lower one in a tie.
fn nearest_fit(measured: Nat, rate: Nat, highest: Multiple, tolerance: Tolerance) -> Multiple? {
  claim if result is some(best) {
    best <= highest and is_near(measured.value(), best * rate.value(), tolerance)
  }

  claim every k in 1..=highest {
    if is_near(measured.value(), k * rate.value(), tolerance) {
      result is some(best) and wins(measured.value(), rate.value(), best, k)
    }
  }

  claim if measured.value() == rate.value() and rate.value() > 0 { result == 1 }

  // If any multiple fits, so does the first one on that side of the peak. The nearer side isn't
  // always the one that fits, since the tolerance is wider at a higher multiple.
  quotient = (try measured.div_rem(rate)).quotient
  below = if quotient.to_u64() is some(n) and n < u64(highest) { Int(n) } else { Int(highest) }
  miss_below = if below >= 1 { miss(measured, rate, below, tolerance) } else { none }
  miss_above = if below < highest { miss(measured, rate, below + 1, tolerance) } else { none }
  match (miss_below, miss_above) {
    (some(low), some(high)) => if low.compare(high) <= 0 { below } else { below + 1 }
    (some(_), none) => below
    (none, some(_)) => below + 1
    (none, none) => none
  }
}

// Returns how far `measured` is from a multiple of `rate`, or none if that's outside the tolerance.
fn miss(measured: Nat, rate: Nat, multiple: Multiple, tolerance: Tolerance) -> Nat? {
  proved require rate.value() > 0
  claim (result is not none) == is_near(measured.value(), multiple * rate.value(), tolerance)
  claim if result is some(distance) {
    distance.value() == gap(measured.value(), multiple * rate.value())
  }

  predicted = rate.mul(Nat.from_u64(u64(multiple)))
  distance = measured.checked_sub(predicted)
    else predicted.checked_sub(measured)
    else panic("one is the larger")
  allowed = predicted.mul(Nat.from_u64(u64(tolerance.units)))
  if distance.mul(Nat.from_u64(hundred_percent)).compare(allowed) <= 0 { distance } else { none }
}
