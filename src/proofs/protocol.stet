// What `is_receipt` comes to, in terms of the stand's own reading.
part of protocol

// The stand is told exactly the peaks that fit no part, in its own order.
pub proof fn unexplained_peaks_fit_nothing(
  told: Receipt,
  report: Report,
  measured: Reading,
  gearbox: Train,
) {
  require is_judged(report, measured, gearbox)
  require is_receipt(:published(told), told.reading, report)
  claim identical(
    told.unexplained,
    measured.peaks.filter(peak => fits_nothing(peak, measured, gearbox)).map(peak => peak.hz.shown),
  )

  prove every at, peak in measured.peaks {
    report.findings[at].explanations.is_empty() == fits_nothing(peak, measured, gearbox)
  } by {
    lists_each_cause(report, at, measured, gearbox)
  }

  same_unexplained(report.findings, measured.peaks, measured, gearbox)
}

spec fn fits_nothing(peak: Peak, measured: Reading, gearbox: Train) -> Bool {
  every name, _ in gearbox.parts { not could_cause(name, peak, measured, gearbox) }
}

proof fn same_unexplained(findings: [Finding], peaks: [Peak], measured: Reading, gearbox: Train) {
  require findings.size == peaks.size
  require every at, peak in peaks {
    identical(findings[at].hz, peak.hz.shown)
      and findings[at].explanations.is_empty() == fits_nothing(peak, measured, gearbox)
  }

  claim identical(
    findings.filter(finding => finding.explanations.is_empty()).map(finding => finding.hz),
    peaks.filter(peak => fits_nothing(peak, measured, gearbox)).map(peak => peak.hz.shown),
  )

  if peaks.size > 0 {
    same_unexplained(findings[..peaks.size - 1], peaks[..peaks.size - 1], measured, gearbox)
  }
}
