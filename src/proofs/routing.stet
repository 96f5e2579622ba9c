// What `is_owed` and `tells` come to, in terms of the stand's own reading.
part of routing

// An engineer is owed exactly the peaks that fit their parts, at their places in the stand's order.
pub proof fn owed_peaks_fit(
  at: Int,
  report: Report,
  measured: Reading,
  gearbox: Train,
  watched: Set<Text>,
) {
  require is_judged(report, measured, gearbox) and at < measured.peaks.size
  claim is_owed(at, report, watched) == fits_watched(measured, at, gearbox, watched)

  if 0 <= at < measured.peaks.size { lists_each_cause(report, at, measured, gearbox) }
}

spec fn fits_watched(measured: Reading, at: Int, gearbox: Train, watched: Set<Text>) -> Bool {
  measured.peaks.get(at) is some(peak)
    and any name in watched { could_cause(name, peak, measured, gearbox) }
}

// A notice has the stand's own numbers, names every possible cause once and nothing else, and is
// ambiguous exactly when two different parts could be the cause.
pub proof fn notices_name_every_cause(
  told: Notice,
  report: Report,
  at: Int,
  measured: Reading,
  gearbox: Train,
  watched: Set<Text>,
) {
  require is_judged(report, measured, gearbox) and 0 <= at < measured.peaks.size
  require tells(told, told.reading, report.rpm, report.findings[at], watched)

  claim identical(told.rpm, measured.rpm.shown)
    and identical(told.hz, measured.peaks[at].hz.shown)
    and identical(told.amplitude, measured.peaks[at].amplitude)

  claim every name: Text {
    is_cause = could_cause(name, measured.peaks[at], measured, gearbox)
    told.matches.count(one => one.part == name)
        == (if is_cause and watched.has(name) { 1 } else { 0 })
      and told.rivals.count(one => one.part == name)
        == (if is_cause and not watched.has(name) { 1 } else { 0 })
  }

  claim every one in told.matches + told.rivals {
    is_right(one, measured.peaks[at], measured, gearbox)
  }

  claim told.ambiguous == any a, _ in gearbox.parts {
    any b, _ in gearbox.parts {
      a != b
        and could_cause(a, measured.peaks[at], measured, gearbox)
        and could_cause(b, measured.peaks[at], measured, gearbox)
    }
  }

  lists_each_cause(report, at, measured, gearbox)
  found = report.findings[at].explanations
  prove every name: Text {
    told.matches.count(one => one.part == name)
        == (if watched.has(name) { found.count(one => one.part == name) } else { 0 })
      and told.rivals.count(one => one.part == name)
        == (if watched.has(name) { 0 } else { found.count(one => one.part == name) })
  } by {
    splits_by_name(found, watched, name)
  }

  if found.size >= 2 {
    prove found.count(one => one.part == found[0].part) == 1
    prove found[0].part != found[1].part
    prove gearbox.parts.has(found[0].part) and gearbox.parts.has(found[1].part)
  } else {
    prove every name: Text {
      if could_cause(name, measured.peaks[at], measured, gearbox) {
        found.size == 1 and found[0].part == name
      }
    }
  }
}

proof fn splits_by_name(found: [Explanation], watched: Set<Text>, name: Text) {
  claim found.filter(one => watched.has(one.part)).count(one => one.part == name)
    == (if watched.has(name) { found.count(one => one.part == name) } else { 0 })
  claim found.filter(one => not watched.has(one.part)).count(one => one.part == name)
    == (if watched.has(name) { 0 } else { found.count(one => one.part == name) })
}
