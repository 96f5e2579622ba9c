// Judges a reading from the stand: finds the parts that could have caused each of its peaks.
part proofs/reading

import json { Json }
import ./family { Family, are_families, find_families, knows_if_blurred }
import ./fit { Comb, Tone, fits, fits_tone, is_preferred, is_preferred_tone, is_rounded }
import ./fraction { Fraction }
import ./train { Part, PartName, Train }

// A number from the stand. Its exact size is what's judged, and the float is only passed on.
pub data Measurement { magnitude: Fraction, shown: F64 }

pub data Peak { hz: Measurement, amplitude: F64? }

// The peaks that were measured together, and the input shaft's speed at that time.
pub data Reading { rpm: Measurement, peaks: List<Peak> }

// As in a Tone, sideband 0 is the plain multiple. It's left out of the JSON.
pub data Explanation { part: PartName, multiple: Int, sideband: Int = 0, predicted_hz: F64 }

pub Explanation is Json { omits_defaults = true }

// A peak, with one explanation for each part that it fits.
pub data Finding { hz: F64, amplitude: F64?, explanations: List<Explanation> }

// A reading that has been judged.
pub data Report { rpm: F64, findings: List<Finding>, families: List<Family> = [] }

pub spec fn Report.item_count(self) -> Int { @findings.size + @families.size }

pub fn judge(reading: Reading, gearbox: Train) -> Report {
  claim is_judged(result, reading, gearbox)

  findings = reading.peaks.map(peak => Finding {
    hz: peak.hz.shown,
    amplitude: peak.amplitude,
    explanations: explain(peak.hz.magnitude, reading.rpm.magnitude, gearbox),
  })

  families = find_families(findings, reading, gearbox)
  Report { rpm: reading.rpm.shown, findings, families }
}

fn explain(hz: Fraction, rpm: Fraction, gearbox: Train) -> List<Explanation> {
  claim explains(result, hz, rpm, gearbox)

  var found = List<Explanation>()
  for _, part in gearbox.parts {
    invariant every one in found { not _rest.has(one.part) }
    invariant every done, done_part in gearbox.parts {
      _rest.has(done)
        or fits_nowhere(done_part, hz, rpm, gearbox)
        or found.count(one => one.part == done) == 1
    }

    found.push(explain_by(part, hz, rpm, gearbox) else continue)
  }

  found
}

fn explain_by(part: Part, hz: Fraction, rpm: Fraction, gearbox: Train) -> Explanation? {
  claim if result is some(one) {
    one.part == part.name and is_best(one, part, hz, rpm, gearbox)
  } else {
    fits_nowhere(part, hz, rpm, gearbox)
  }

  highest = gearbox.highest_multiple
  allowance = gearbox.allowance
  if fit.best_multiple(hz, rpm, part.order, highest, allowance) is some(multiple) {
    return Explanation { part: part.name, multiple, predicted_hz: part.predict(rpm, multiple) }
  }

  if gearbox.sidebands == 0 { return none }
  comb = Comb { teeth: try part.teeth, highest, count: gearbox.sidebands }
  Tone { multiple, sideband } = try fit.best_tone(hz, rpm, part.order, comb, allowance)
  proof fit.sideband_0_is_plain(hz, rpm, part.order, comb.teeth, multiple, allowance)
  predicted_hz = part.predict(rpm, multiple * comb.teeth + sideband, comb.teeth)
  Explanation { part: part.name, multiple, sideband, predicted_hz }
}

// Every peak is judged, and against the speed that came with it. The families are its own peaks'.
pub spec fn is_judged(report: Report, reading: Reading, gearbox: Train) -> Bool {
  identical(report.rpm, reading.rpm.shown)
    and are_families(report.families, report.findings, gearbox)
    and (every family in report.families { knows_if_blurred(family, reading, gearbox) })
    and report.findings.size == reading.peaks.size
    and every at, peak in reading.peaks {
      identical(report.findings[at].hz, peak.hz.shown)
        and identical(report.findings[at].amplitude, peak.amplitude)
        and explains(
          report.findings[at].explanations,
          peak.hz.magnitude,
          reading.rpm.magnitude,
          gearbox,
        )
    }
}

// No part is blamed for a peak that it doesn't fit, and each part that it fits is named once.
spec fn explains(found: [Explanation], hz: Fraction, rpm: Fraction, gearbox: Train) -> Bool {
  are_sound(found, hz, rpm, gearbox) and every name, part in gearbox.parts {
    fits_nowhere(part, hz, rpm, gearbox) or found.count(one => one.part == name) == 1
  }
}

spec fn are_sound(found: [Explanation], hz: Fraction, rpm: Fraction, gearbox: Train) -> Bool {
  every one in found {
    gearbox.parts.get(one.part) is some(part) and is_best(one, part, hz, rpm, gearbox)
  }
}

// A sideband is only named if none of the part's plain multiples fits.
spec fn is_best(one: Explanation, part: Part, hz: Fraction, rpm: Fraction, gearbox: Train) -> Bool {
  if one.sideband == 0 {
    is_best_multiple(one.multiple, part, hz, rpm, gearbox)
  } else {
    fits_no_multiple(part, hz, rpm, gearbox)
      and is_best_sideband(
        Tone { multiple: one.multiple, sideband: one.sideband },
        part,
        hz,
        rpm,
        gearbox,
      )
  }
}

spec fn fits_nowhere(part: Part, hz: Fraction, rpm: Fraction, gearbox: Train) -> Bool {
  fits_no_multiple(part, hz, rpm, gearbox) and fits_no_sideband(part, hz, rpm, gearbox)
}

// The multiple fits, and of all that do, it's the one that's preferred.
spec fn is_best_multiple(
  multiple: Int,
  part: Part,
  hz: Fraction,
  rpm: Fraction,
  gearbox: Train,
) -> Bool {
  1 <= multiple <= gearbox.highest_multiple
    and fits(hz, rpm, part.order, multiple, gearbox.allowance)
    and every k in 1..=gearbox.highest_multiple {
      if fits(hz, rpm, part.order, k, gearbox.allowance) {
        is_preferred(hz, rpm, part.order, multiple, k, gearbox.allowance.tolerance)
      }
    }
}

spec fn fits_no_multiple(part: Part, hz: Fraction, rpm: Fraction, gearbox: Train) -> Bool {
  every k in 1..=gearbox.highest_multiple { not fits(hz, rpm, part.order, k, gearbox.allowance) }
}

spec fn is_best_sideband(
  tone: Tone,
  part: Part,
  hz: Fraction,
  rpm: Fraction,
  gearbox: Train,
) -> Bool {
  part.teeth is some(teeth)
    and 1 <= tone.multiple <= gearbox.highest_multiple
    and -gearbox.sidebands <= tone.sideband <= gearbox.sidebands
    and fits_tone(hz, rpm, part.order, teeth, tone.multiple, tone.sideband, gearbox.allowance)
    and every m in 1..=gearbox.highest_multiple {
      every k in -gearbox.sidebands..=gearbox.sidebands {
        if k != 0 and fits_tone(hz, rpm, part.order, teeth, m, k, gearbox.allowance) {
          is_preferred_tone(hz, rpm, part.order, teeth, tone, m, k, gearbox.allowance.tolerance)
        }
      }
    }
}

// A shaft has no sidebands.
spec fn fits_no_sideband(part: Part, hz: Fraction, rpm: Fraction, gearbox: Train) -> Bool {
  if part.teeth is some(teeth) {
    every m in 1..=gearbox.highest_multiple {
      every k in -gearbox.sidebands..=gearbox.sidebands {
        k == 0 or not fits_tone(hz, rpm, part.order, teeth, m, k, gearbox.allowance)
      }
    }
  } else {
    true
  }
}
