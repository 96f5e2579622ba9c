// Decides what one engineer is told about one peak.
import json { Json }
import ./reading { Explanation, Finding }

pub data Notice is Json {
  reading: Int,
  rpm: F64,
  hz: F64,
  amplitude: F64?,
  ambiguous: Bool,
  matches: List<Explanation>,  // the parts that this engineer watches
  rivals: List<Explanation>,   // all the others that fit, whether or not anyone watches them
}

// Returns none if the peak fits none of the watched parts.
pub fn notice(reading: Int, rpm: F64, finding: Finding, watched: Set<Text>) -> Notice? {
  claim (result is not none) == finding.explanations.any(one => watched.has(one.part))
  claim if result is some(told) {
    told.reading == reading
      and identical(told.rpm, rpm)
      and identical(told.hz, finding.hz)
      and identical(told.amplitude, finding.amplitude)
      and told.ambiguous == (finding.explanations.size >= 2)
      and identical(told.matches, finding.explanations.filter(one => watched.has(one.part)))
      and identical(told.rivals, finding.explanations.filter(one => not watched.has(one.part)))
  }

  // A peak that looks certain has no other possible cause, and no possible cause is hidden.
  claim if result is some(told) and not told.ambiguous {
    every one in finding.explanations { one.part == told.matches[0].part }
  }

  claim if result is some(told) {
    told.matches.size + told.rivals.size == finding.explanations.size
  }

  matches = finding.explanations.filter(one => watched.has(one.part))
  if matches.is_empty() { return none }
  Notice {
    reading,
    rpm,
    hz: finding.hz,
    amplitude: finding.amplitude,
    ambiguous: finding.explanations.size > 1,
    matches,
    rivals: finding.explanations.filter(one => not watched.has(one.part)),
  }
}
