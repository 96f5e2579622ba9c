// What `is_judged` comes to for one peak.
part of reading

// Whether the peak is within the tolerance, or half a line, of one of the named part's frequencies.
pub spec fn could_cause(name: Str, peak: Peak, reading: Reading, gearbox: Train) -> Bool {
  opaque
  gearbox.parts.get(name) is some(part)
    and not fits_nowhere(part, peak.hz.magnitude, reading.rpm.magnitude, gearbox)
}

// Whether the explanation names a part that could cause the peak, with its best frequency.
pub spec fn is_right(one: Explanation, peak: Peak, reading: Reading, gearbox: Train) -> Bool {
  opaque
  gearbox.parts.get(one.part) is some(part)
    and is_best(one, part, peak.hz.magnitude, reading.rpm.magnitude, gearbox)
}

// A judged peak's explanations are its possible causes, once each.
pub proof fn lists_each_cause(report: Report, at: Int, reading: Reading, gearbox: Train) {
  require is_judged(report, reading, gearbox) and 0 <= at < reading.peaks.size
  claim every one in report.findings[at].explanations {
    could_cause(one.part, reading.peaks[at], reading, gearbox)
      and is_right(one, reading.peaks[at], reading, gearbox)
  }

  claim every name: Text {
    report.findings[at].explanations.count(one => one.part == name)
      == (if could_cause(name, reading.peaks[at], reading, gearbox) { 1 } else { 0 })
  }
}

// Turning sidebands on never removes or changes an explanation that a peak had without them.
pub proof fn sidebands_only_add(
  plain: Report,
  report: Report,
  at: Int,
  reading: Reading,
  without: Train,
  gearbox: Train,
) {
  require is_judged(plain, reading, without) and is_judged(report, reading, gearbox)
  require without.sidebands == 0 and identical(without.parts, gearbox.parts)
  require without.highest_multiple == gearbox.highest_multiple
    and without.allowance == gearbox.allowance
  require 0 <= at < reading.peaks.size

  claim every before in plain.findings[at].explanations {
    any now in report.findings[at].explanations {
      now.part == before.part
        and now.multiple == before.multiple
        and now.sideband == before.sideband
    }
  }

  hz = reading.peaks[at].hz.magnitude
  found = report.findings[at].explanations
  prove explains(found, hz, reading.rpm.magnitude, gearbox)
  prove every before in plain.findings[at].explanations {
    found.first_where(one => one.part == before.part) is some(now)
      and now.multiple == before.multiple
      and now.sideband == before.sideband
  } by {
    part = gearbox.parts[before.part]
    prove before.sideband == 0
      and is_best_multiple(before.multiple, part, hz, reading.rpm.magnitude, gearbox)
    prove not fits_no_multiple(part, hz, reading.rpm.magnitude, gearbox)
    prove found.count(one => one.part == before.part) == 1
  }
}

// A part's multiple or sideband that's rounded to the nearest line is put down to that part, unless
// it rounds to 0 Hz. So it's never unexplained, and no other part is ever blamed for it alone.
pub proof fn rounded_peaks_name_their_part(
  name: Text,
  tone: Tone,
  line_number: Int,
  report: Report,
  at: Int,
  reading: Reading,
  gearbox: Train,
) {
  require is_judged(report, reading, gearbox) and 0 <= at < reading.peaks.size
  require gearbox.parts.has(name) and 1 <= tone.multiple <= gearbox.highest_multiple
  require tone.sideband == 0
    or (gearbox.parts[name].teeth is not none
      and -gearbox.sidebands <= tone.sideband <= gearbox.sidebands)

  spec part = gearbox.parts[name]
  spec teeth = part.teeth else 1
  spec hz = reading.peaks[at].hz.magnitude
  spec rpm = reading.rpm.magnitude

  require hz.top() > 0
    and is_rounded(
      hz,
      line_number,
      (tone.multiple * teeth + tone.sideband) * part.order.top() * rpm.top(),
      60 * teeth * part.order.bottom() * rpm.bottom(),
      gearbox.allowance.line_spacing,
    )

  claim any one in report.findings[at].explanations { one.part == name }

  fit.rounding_fits(
    hz, line_number, rpm, part.order, teeth, tone.multiple, tone.sideband, gearbox.allowance,
  )
  fit.sideband_0_is_plain(hz, rpm, part.order, teeth, tone.multiple, gearbox.allowance)
  prove not fits_nowhere(part, hz, rpm, gearbox)
  prove report.findings[at].explanations.count(one => one.part == name) == 1
}
