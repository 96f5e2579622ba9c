// Lemmas on what fits: for the searches, for sidebands, and for frequencies that have been rounded.
part of fit

// A peak that fits a multiple and one of its sidebands also fits the first sideband on that side.
pub proof fn first_sideband_fits_too(
  hz: Fraction,
  rpm: Fraction,
  order: Fraction,
  teeth: Teeth,
  multiple: Int,
  sideband: Int,
  allowance: Allowance,
) {
  require fits(hz, rpm, order, multiple, allowance)
  require sideband != 0 and fits_tone(hz, rpm, order, teeth, multiple, sideband, allowance)
  claim fits_tone(hz, rpm, order, teeth, multiple, if sideband < 0 { -1 } else { 1 }, allowance)

  sideband_0_is_plain(hz, rpm, order, teeth, multiple, allowance)
  fits_between(
    teeth * (60 * hz.top() * order.bottom() * rpm.bottom()),
    order.top() * rpm.top() * hz.bottom(),
    multiple * teeth + min(sideband, 0),
    multiple * teeth + (if sideband < 0 { -1 } else { 1 }),
    multiple * teeth + max(sideband, 0),
    allowance.tolerance,
    teeth * (60 * allowance.line_spacing.units * hz.bottom() * order.bottom() * rpm.bottom()),
  )
}

proof fn fits_between(
  measured: Int,
  rate: Int,
  low: Int,
  middle: Int,
  high: Int,
  tolerance: Tolerance,
  line_spacing: Int,
) {
  require rate >= 0 and measured >= 0 and low <= middle <= high
  require is_near(measured, low * rate, tolerance, line_spacing)
  require is_near(measured, high * rate, tolerance, line_spacing)
  claim is_near(measured, middle * rate, tolerance, line_spacing)
}

proof fn nearer_fits_too(
  measured: Int,
  rate: Int,
  near: Int,
  far: Int,
  tolerance: Tolerance,
  line_spacing: Int,
) {
  require rate > 0 and measured >= 0 and is_near(measured, far * rate, tolerance, line_spacing)
  require (far <= near and near * rate <= measured) or (near <= far and measured < near * rate)
  claim is_near(measured, near * rate, tolerance, line_spacing)
    and wins(measured, rate, near, far, tolerance)
}

proof fn covers_tone(comb: Comb, multiple: Int, harmonic: Int) {
  require comb.has(multiple, harmonic - multiple * comb.teeth)
  claim comb.covers(harmonic)
}

// Sideband 0 fits just what its plain multiple does.
pub proof fn sideband_0_is_plain(
  hz: Fraction,
  rpm: Fraction,
  order: Fraction,
  teeth: Teeth,
  multiple: Int,
  allowance: Allowance,
) {
  claim fits_tone(hz, rpm, order, teeth, multiple, 0, allowance)
    == fits(hz, rpm, order, multiple, allowance)

  scales_alike(
    teeth,
    60 * hz.top() * order.bottom() * rpm.bottom(),
    multiple * (order.top() * rpm.top() * hz.bottom()),
    allowance.tolerance,
    60 * allowance.line_spacing.units * hz.bottom() * order.bottom() * rpm.bottom(),
  )
}

proof fn scales_alike(
  factor: Int,
  measured: Int,
  predicted: Int,
  tolerance: Tolerance,
  line_spacing: Int,
) {
  require factor >= 1
  claim is_near(factor * measured, factor * predicted, tolerance, factor * line_spacing)
    == is_near(measured, predicted, tolerance, line_spacing)
}

// Whether an analyser would report top / bottom Hz as `hz`: that's the line with this number, and
// neither line beside it is nearer.
pub spec fn is_rounded(
  hz: Fraction,
  number: Int,
  top: Int,
  bottom: Int,
  line_spacing: LineSpacing,
) -> Bool {
  1_000_000_000 * hz.top() == number * line_spacing.units * hz.bottom()
    and is_nearest_line(1_000_000_000 * top, number, line_spacing.units * bottom)
}

spec fn is_nearest_line(exact: Int, number: Int, line_spacing: Int) -> Bool {
  gap(exact, number * line_spacing) <= gap(exact, (number - 1) * line_spacing)
    and gap(exact, number * line_spacing) <= gap(exact, (number + 1) * line_spacing)
}

// A frequency still fits once the analyser has rounded it, unless it rounds to 0 Hz.
pub proof fn rounding_fits(
  hz: Fraction,
  number: Int,
  rpm: Fraction,
  order: Fraction,
  teeth: Teeth,
  multiple: Int,
  sideband: Int,
  allowance: Allowance,
) {
  require hz.top() > 0
    and is_rounded(
      hz,
      number,
      (multiple * teeth + sideband) * order.top() * rpm.top(),
      60 * teeth * order.bottom() * rpm.bottom(),
      allowance.line_spacing,
    )
  claim fits_tone(hz, rpm, order, teeth, multiple, sideband, allowance)

  rounding_moves_half_a_line(
    hz,
    number,
    (multiple * teeth + sideband) * order.top() * rpm.top(),
    60 * teeth * order.bottom() * rpm.bottom(),
    allowance.line_spacing,
  )
}

proof fn rounding_moves_half_a_line(
  hz: Fraction,
  number: Int,
  top: Int,
  bottom: Int,
  line_spacing: LineSpacing,
) {
  require hz.top() > 0 and bottom > 0 and is_rounded(hz, number, top, bottom, line_spacing)
  claim is_in_half_line(
    hz.top() * bottom,
    top * hz.bottom(),
    line_spacing.units * hz.bottom() * bottom,
  )

  prove 2 * gap(1_000_000_000 * top, number * (line_spacing.units * bottom))
    <= line_spacing.units * bottom
  prove 1_000_000_000 * gap(hz.top() * bottom, top * hz.bottom())
    == hz.bottom() * gap(1_000_000_000 * top, number * (line_spacing.units * bottom))
}

// With no line spacing, only the tolerance lets a peak fit. So `wins` goes by nearness alone.
pub proof fn no_line_spacing_adds_nothing(
  hz: Fraction,
  rpm: Fraction,
  order: Fraction,
  teeth: Teeth,
  multiple: Int,
  sideband: Int,
  allowance: Allowance,
) {
  require allowance.line_spacing == 0

  spec measured = 60 * hz.top() * order.bottom() * rpm.bottom()
  spec rate = order.top() * rpm.top() * hz.bottom()
  claim fits(hz, rpm, order, multiple, allowance)
    == is_in_tolerance(measured, multiple * rate, allowance.tolerance)
  claim fits_tone(hz, rpm, order, teeth, multiple, sideband, allowance)
    == is_in_tolerance(teeth * measured, (multiple * teeth + sideband) * rate, allowance.tolerance)
}
