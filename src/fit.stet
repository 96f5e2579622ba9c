// Decides whether a frequency fits a multiple of a part's rate, or one of a gear's sidebands.
// Nothing here is rounded. A *tone* is a multiple or a sideband, and a *line* is the analyser's.
part proofs/fit

import big { Nat }
import ./fraction { Fraction }
import ./layout { LineSpacing, Multiple, SidebandCount, Teeth, Tolerance }

const hundred_percent = 100_000_000  // in a Tolerance's units
const one_hertz = 1_000_000_000      // in a LineSpacing's units

// A peak fits a frequency if it's within the tolerance of it, or within half the analyser's line
// spacing. The two are never added.
pub data Allowance { tolerance: Tolerance, line_spacing: LineSpacing }

// Whether `hz` fits multiple × order × rpm / 60, with the denominators multiplied out. Nothing fits
// a gearbox that's standing still.
pub spec fn fits(
  hz: Fraction,
  rpm: Fraction,
  order: Fraction,
  multiple: Int,
  allowance: Allowance,
) -> Bool {
  is_near(
    60 * hz.top() * order.bottom() * rpm.bottom(),
    multiple * (order.top() * rpm.top() * hz.bottom()),
    allowance.tolerance,
    60 * allowance.line_spacing.units * hz.bottom() * order.bottom() * rpm.bottom(),
  )
}

// Here and below, `line_spacing` is in billionths of the unit that `measured` is in.
spec fn is_near(measured: Int, predicted: Int, tolerance: Tolerance, line_spacing: Int) -> Bool {
  is_in_tolerance(measured, predicted, tolerance)
    or is_in_half_line(measured, predicted, line_spacing)
}

spec fn is_in_tolerance(measured: Int, predicted: Int, tolerance: Tolerance) -> Bool {
  predicted > 0 and 100 * 1_000_000 * gap(measured, predicted) <= tolerance.units * predicted
}

spec fn is_in_half_line(measured: Int, predicted: Int, line_spacing: Int) -> Bool {
  measured > 0 and predicted > 0 and 2 * 1_000_000_000 * gap(measured, predicted) <= line_spacing
}

spec fn gap(a: Int, b: Int) -> Int {
  if a < b { b - a } else { a - b }
}

// Whether multiple `a` explains `hz` at least as well as `b` does.
pub spec fn is_preferred(
  hz: Fraction,
  rpm: Fraction,
  order: Fraction,
  a: Int,
  b: Int,
  tolerance: Tolerance,
) -> Bool {
  wins(
    60 * hz.top() * order.bottom() * rpm.bottom(),
    order.top() * rpm.top() * hz.bottom(),
    a,
    b,
    tolerance,
  )
}

// One that's within the tolerance beats one that isn't. Otherwise the nearer wins, or the lower.
spec fn wins(measured: Int, rate: Int, a: Int, b: Int, tolerance: Tolerance) -> Bool {
  is_a_in = is_in_tolerance(measured, a * rate, tolerance)
  is_b_in = is_in_tolerance(measured, b * rate, tolerance)
  if is_a_in == is_b_in { is_nearer(measured, rate, a, b) } else { is_a_in }
}

spec fn is_nearer(measured: Int, rate: Int, a: Int, b: Int) -> Bool {
  gap(measured, a * rate) < gap(measured, b * rate)
    or (gap(measured, a * rate) == gap(measured, b * rate) and a <= b)
}

// Returns the multiple of a part's rate that explains a peak at `hz`, if there is one.
pub fn best_multiple(
  hz: Fraction,
  rpm: Fraction,
  order: Fraction,
  highest: Multiple,
  allowance: Allowance,
) -> Multiple? {
  claim if result is some(best) { best <= highest and fits(hz, rpm, order, best, allowance) }
  claim if result is none {
    every k in 1..=highest { not fits(hz, rpm, order, k, allowance) }
  }

  claim if result is some(best) {
    every k in 1..=highest {
      if fits(hz, rpm, order, k, allowance) {
        is_preferred(hz, rpm, order, best, k, allowance.tolerance)
      }
    }
  }

  // However wide the allowance is, no part is blamed for a sensor's offset at 0 Hz, or for noise
  // while the gearbox stands still.
  claim if hz.top() == 0 or rpm.top() == 0 { result is none }

  // However narrow it is, a peak that's exactly at a turning part's rate is never missed.
  claim if hz.top() > 0
      and 60 * hz.top() * order.bottom() * rpm.bottom() == order.top() * rpm.top() * hz.bottom() {
    result == 1
  }

  ScaledPeak(hz, rpm, order, 1, allowance).best_up_to(highest)
}

// A gear's tones: its multiples, each with sidebands numbered from -count to count. Each lies at a
// whole multiple of the gear's turning rate, which is its *harmonic*.
pub data Comb { teeth: Teeth, highest: Multiple, count: SidebandCount }

// Sideband 0 is the plain multiple.
pub data Tone { multiple: Int, sideband: Int }

pub spec fn Comb.has(self, multiple: Int, sideband: Int) -> Bool {
  1 <= multiple <= @highest and -@count <= sideband <= @count
}

spec fn Comb.covers(self, harmonic: Int) -> Bool {
  any multiple in 1..=@highest { @has(multiple, harmonic - multiple * @teeth) }
}

// Whether `hz` fits multiple × tooth meeting rate + sideband × turning rate, where the first rate
// is `teeth` times the second. Nothing fits at or below 0 Hz.
pub spec fn fits_tone(
  hz: Fraction,
  rpm: Fraction,
  order: Fraction,
  teeth: Int,
  multiple: Int,
  sideband: Int,
  allowance: Allowance,
) -> Bool {
  is_near(
    teeth * (60 * hz.top() * order.bottom() * rpm.bottom()),
    (multiple * teeth + sideband) * (order.top() * rpm.top() * hz.bottom()),
    allowance.tolerance,
    teeth * (60 * allowance.line_spacing.units * hz.bottom() * order.bottom() * rpm.bottom()),
  )
}

// Whether `tone` explains `hz` at least as well as the other one. Ties go to the lower frequency,
// then the sideband nearer 0, then the lower multiple.
pub spec fn is_preferred_tone(
  hz: Fraction,
  rpm: Fraction,
  order: Fraction,
  teeth: Int,
  tone: Tone,
  multiple: Int,
  sideband: Int,
  tolerance: Tolerance,
) -> Bool {
  wins(
    teeth * (60 * hz.top() * order.bottom() * rpm.bottom()),
    order.top() * rpm.top() * hz.bottom(),
    tone.multiple * teeth + tone.sideband,
    multiple * teeth + sideband,
    tolerance,
  )
    and if tone.multiple * teeth + tone.sideband == multiple * teeth + sideband {
      is_plainer(tone, multiple, sideband)
    }
}

spec fn is_plainer(tone: Tone, multiple: Int, sideband: Int) -> Bool {
  gap(tone.sideband, 0) < gap(sideband, 0)
    or (gap(tone.sideband, 0) == gap(sideband, 0) and tone.multiple <= multiple)
}

// Returns the tone of a gear's comb that best explains a peak at `hz`, if there is one. It takes
// the same time however many tones there are.
pub fn best_tone(
  hz: Fraction,
  rpm: Fraction,
  order: Fraction,
  comb: Comb,
  allowance: Allowance,
) -> Tone? {
  claim if result is some(best) {
    comb.has(best.multiple, best.sideband)
      and fits_tone(hz, rpm, order, comb.teeth, best.multiple, best.sideband, allowance)
  }

  claim every m in 1..=comb.highest {
    every k in -comb.count..=comb.count {
      if fits_tone(hz, rpm, order, comb.teeth, m, k, allowance) {
        result is some(best)
          and is_preferred_tone(hz, rpm, order, comb.teeth, best, m, k, allowance.tolerance)
      }
    }
  }

  // No gear is blamed for a sensor's offset at 0 Hz, though a sideband's number may point there, or
  // for noise while the gearbox stands still.
  claim if hz.top() == 0 or rpm.top() == 0 { result is none }

  peak = ScaledPeak(hz, rpm, order, comb.teeth, allowance)
  prove every m in 1..=comb.highest {
    every k in -comb.count..=comb.count { comb.covers(m * comb.teeth + k) }
  } by {
    covers_tone(comb, m, m * comb.teeth + k)  // Every tone's harmonic is among those searched.
  }

  comb.tone_at(try peak.best_harmonic(comb))
}

// Returns whether `hz` fits either of the two sidebands that are next to a gear's multiple.
pub fn fits_first_sideband(
  hz: Fraction,
  rpm: Fraction,
  order: Fraction,
  teeth: Teeth,
  multiple: Multiple,
  allowance: Allowance,
) -> Bool {
  claim result
    == (fits_tone(hz, rpm, order, teeth, multiple, -1, allowance)
      or fits_tone(hz, rpm, order, teeth, multiple, 1, allowance))

  peak = ScaledPeak(hz, rpm, order, teeth, allowance)
  if peak.rate.is_zero() { return false }

  harmonic = multiple * teeth
  below = if harmonic > 1 { some(harmonic - 1) } else { none }
  peak.better_of(below, harmonic + 1) is not none
}

// A peak's frequency and a rate to try multiples of, with their denominators multiplied out, so
// that both are whole numbers of one unit. `line_spacing` is in billionths of that unit.
data ScaledPeak { measured: Nat, rate: Nat, tolerance: Tolerance, line_spacing: Nat }

// The rate is the part's own over `teeth`. So a gear's teeth give its turning rate, and 1 gives any
// part's own rate.
fn ScaledPeak.new(
  hz: Fraction,
  rpm: Fraction,
  order: Fraction,
  teeth: Teeth,
  allowance: Allowance,
) -> ScaledPeak {
  claim result.measured.value() == teeth * (60 * hz.top() * order.bottom() * rpm.bottom())
  claim result.rate.value() == order.top() * rpm.top() * hz.bottom()
  claim result.tolerance == allowance.tolerance
  claim result.line_spacing.value()
    == teeth * (60 * allowance.line_spacing.units * hz.bottom() * order.bottom() * rpm.bottom())

  line_spacing = if allowance.line_spacing == 0 {
    Nat.zero()
  } else {
    scale(Nat.from_u64(u64(allowance.line_spacing.units)).mul(hz.denominator), rpm, order, teeth)
  }

  ScaledPeak {
    measured: scale(hz.numerator, rpm, order, teeth),
    rate: order.numerator.mul(rpm.numerator).mul(hz.denominator),
    tolerance: allowance.tolerance,
    line_spacing,
  }
}

// Multiplies by the denominator of order × rpm / 60 / teeth.
fn scale(number: Nat, rpm: Fraction, order: Fraction, teeth: Teeth) -> Nat {
  claim result.value() == teeth * (60 * number.value() * order.bottom() * rpm.bottom())

  Nat.from_u64(u64(60 * teeth)).mul(number).mul(order.denominator).mul(rpm.denominator)
}

spec fn ScaledPeak.fits(self, multiple: Int) -> Bool {
  is_near(@measured.value(), multiple * @rate.value(), @tolerance, @line_spacing.value())
}

spec fn ScaledPeak.prefers(self, a: Int, b: Int) -> Bool {
  wins(@measured.value(), @rate.value(), a, b, @tolerance)
}

// Of the rate's multiples from 1 to `highest`, returns the one that the peak fits best.
fn ScaledPeak.best_up_to(self, highest: Multiple) -> Multiple? {
  claim if result is some(best) { best <= highest and @fits(best) }
  claim every k in 1..=highest {
    if @fits(k) { result is some(best) and @prefers(best, k) }
  }

  claim if @measured.value() == @rate.value() and @rate.value() > 0 { result == 1 }

  // If any multiple fits, so does the first one on that side of the peak. The nearer side isn't
  // always the one that fits, since the tolerance is wider at a higher multiple.
  quotient = (try @measured.div_rem(@rate)).quotient
  below = if quotient.to_u64() is some(n) and n < u64(highest) { Int(n) } else { Int(highest) }
  above = if below < highest { some(below + 1) } else { none }
  try @better_of(if below >= 1 { below } else { none }, above)
}

// Of the rate's multiples that are a tone's harmonic, returns the one that the peak fits best.
fn ScaledPeak.best_harmonic(self, comb: Comb) -> Int? {
  claim if result is some(best) { best >= 1 and comb.covers(best) and @fits(best) }
  claim every n: Int {
    if comb.covers(n) and @fits(n) { result is some(best) and @prefers(best, n) }
  }

  quotient = (try @measured.div_rem(@rate)).quotient
  last = comb.highest * comb.teeth + comb.count
  floor = if quotient.to_u64() is some(n) and n < u64(last) { Int(n) } else { last }
  below = comb.at_or_below(floor)
  above = comb.at_or_above(floor + 1)

  // If any tone fits, so does the first one on that side of the peak, and it's no further away.
  prove every n: Int {
    if comb.covers(n) and @fits(n) {
      (if n <= floor { below } else { above }) is some(first)
        and @fits(first)
        and @prefers(first, n)
    }
  } by {
    if (if n <= floor { below } else { above }) is some(first) {
      nearer_fits_too(@measured.value(), @rate.value(), first, n, @tolerance, @line_spacing.value())
    }
  }

  @better_of(below, above)
}

// Of two multiples of the rate, returns the one that the peak fits better, or `below` in a tie.
fn ScaledPeak.better_of(self, below: Int?, above: Int?) -> Int? {
  proved require @rate.value() > 0 and (below else 1) >= 1 and (above else 1) >= 1

  miss_below = if below is some(n) { @miss(n) } else { none }
  miss_above = if above is some(n) { @miss(n) } else { none }
  match (miss_below, miss_above) {
    (some(low), some(high)) => if low.is_no_worse_than(high) { below } else { above }
    (some(_), none) => below
    (none, some(_)) => above
    (none, none) => none
  }
}

// Returns how far the peak is from a multiple of the rate, or none if it doesn't fit that multiple.
fn ScaledPeak.miss(self, multiple: Size) -> Miss? {
  proved require @rate.value() > 0 and multiple >= 1
  claim (result is not none) == @fits(multiple)
  claim if result is some(found) {
    found.distance.value() == gap(@measured.value(), multiple * @rate.value())
      and found.is_in_tolerance
        == is_in_tolerance(@measured.value(), multiple * @rate.value(), @tolerance)
  }

  predicted = @rate.mul(Nat.from_u64(u64(multiple)))
  distance = @measured.checked_sub(predicted)
    else predicted.checked_sub(@measured)
    else panic("one is the larger")
  allowed = predicted.mul(Nat.from_u64(u64(@tolerance.units)))
  if distance.mul(Nat.from_u64(hundred_percent)).compare(allowed) <= 0 {
    return Miss { distance, is_in_tolerance: true }
  }

  if @line_spacing.is_zero() or @measured.is_zero() { return none }
  if distance.mul(Nat.from_u64(2 * one_hertz)).compare(@line_spacing) > 0 { return none }
  Miss { distance, is_in_tolerance: false }
}

// How far a peak is from a frequency that it fits.
data Miss { distance: Nat, is_in_tolerance: Bool }

fn Miss.is_no_worse_than(self, other: Miss) -> Bool {
  if @is_in_tolerance != other.is_in_tolerance { return @is_in_tolerance }
  @distance.compare(other.distance) <= 0
}

// Returns the last harmonic from 1 to `limit` that has a tone.
fn Comb.at_or_below(self, limit: Size) -> Int? {
  claim if result is some(found) { 1 <= found <= limit and @covers(found) }
  claim every n in 1..=limit {
    if @covers(n) { result is some(found) and n <= found }
  }

  multiple = min((limit + @count) / @teeth, @highest)
  proof if multiple >= 1 and limit >= 1 {
    covers_tone(self, multiple, min(limit, multiple * @teeth + @count))
  }

  if multiple < 1 or limit < 1 { none } else { min(limit, multiple * @teeth + @count) }
}

// Returns the first harmonic from `limit` on that has a tone.
fn Comb.at_or_above(self, limit: Size) -> Int? {
  claim if result is some(found) { limit <= found and @covers(found) }
  claim every n: Int {
    if limit <= n and @covers(n) { result is some(found) and found <= n }
  }

  multiple = max((limit - @count).ceil_div(@teeth), 1)
  proof if multiple <= @highest {
    covers_tone(self, multiple, max(limit, multiple * @teeth - @count))
  }

  if multiple > @highest { none } else { max(limit, multiple * @teeth - @count) }
}

// On a gear with few teeth, several multiples have a sideband at one harmonic. This names it after
// the nearest multiple, or the lower one in a tie.
fn Comb.tone_at(self, harmonic: Size) -> Tone {
  claim 1 <= result.multiple <= @highest and result.multiple * @teeth + result.sideband == harmonic
  claim every m in 1..=@highest { is_plainer(result, m, harmonic - m * @teeth) }

  multiple = ((harmonic + (@teeth - 1) / 2) / @teeth).clamp(1, @highest)
  Tone { multiple, sideband: harmonic - multiple * @teeth }
}
