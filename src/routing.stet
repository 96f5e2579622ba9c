// Decides what one engineer is told about one peak, and which of a reading's messages they're owed.
part proofs/routing

import json { Json }
import ./reading {
  Explanation, Finding, Reading, Report, could_cause, is_judged, is_right, lists_each_cause,
}
import ./train { Train }

pub data Notice is Json {
  reading: Int,
  rpm: F64,
  hz: F64,
  amplitude: F64?,
  ambiguous: Bool,
  matches: List<Explanation>,  // the parts that this engineer watches
  rivals: List<Explanation>,   // all the others that fit, whether or not anyone watches them
}

// Returns none if the peak fits none of the watched parts.
pub fn notice(reading: Int, rpm: F64, finding: Finding, watched: Set<Text>) -> Notice? {
  claim (result is not none) == concerns(finding, watched)
  claim if result is some(told) { tells(told, reading, rpm, finding, watched) }

  // A peak that looks certain has no other possible cause, and no possible cause is hidden.
  claim if result is some(told) and not told.ambiguous {
    every one in finding.explanations { one.part == told.matches[0].part }
  }

  claim if result is some(told) {
    told.matches.size + told.rivals.size == finding.explanations.size
  }

  matches = finding.explanations.filter(one => watched.has(one.part))
  if matches.is_empty() { return none }
  Notice {
    reading,
    rpm,
    hz: finding.hz,
    amplitude: finding.amplitude,
    ambiguous: finding.explanations.size > 1,
    matches,
    rivals: finding.explanations.filter(one => not watched.has(one.part)),
  }
}

spec fn concerns(finding: Finding, watched: Set<Text>) -> Bool {
  finding.explanations.any(one => watched.has(one.part))
}

pub spec fn tells(
  told: Notice,
  number: Int,
  rpm: F64,
  finding: Finding,
  watched: Set<Text>,
) -> Bool {
  told.reading == number
    and identical(told.rpm, rpm)
    and identical(told.hz, finding.hz)
    and identical(told.amplitude, finding.amplitude)
    and told.ambiguous == (finding.explanations.size >= 2)
    and identical(told.matches, finding.explanations.filter(one => watched.has(one.part)))
    and identical(told.rivals, finding.explanations.filter(one => not watched.has(one.part)))
}

// A report's *items* are its peaks and then its families. Returns the position of the first item,
// from `from` on, that an engineer is owed a notice of.
pub fn first_owed(from: Size, report: Report, watched: Set<Text>) -> Size? {
  claim if result is some(at) {
    is_first_owed(at, from, report, watched)
  } else {
    owes_none(from, report, watched)
  }

  for at in from..report.findings.size {
    if report.findings[at].explanations.any(one => watched.has(one.part)) { return at }
  }

  for at in max(from, report.findings.size)..report.findings.size + report.families.size {
    if watched.has(report.families[at - report.findings.size].part) { return at }
  }

  none
}

pub spec fn is_owed(at: Int, report: Report, watched: Set<Text>) -> Bool {
  (report.findings.get(at) is some(finding) and concerns(finding, watched))
    or (report.families.get(at - report.findings.size) is some(family) and watched.has(family.part))
}

pub spec fn is_first_owed(at: Int, from: Int, report: Report, watched: Set<Text>) -> Bool {
  from <= at
    and is_owed(at, report, watched)
    and every earlier in from..at { not is_owed(earlier, report, watched) }
}

pub spec fn owes_none(from: Int, report: Report, watched: Set<Text>) -> Bool {
  every at in from..report.item_count() { not is_owed(at, report, watched) }
}
