// Returns the matches, the rivals and whether it's ambiguous, for a peak that fits `parts`.
fn told(parts: [Str], watched: [Text]) -> (Text, Text, Bool)? {
  explanations =
    parts.map(part => Explanation { part: Frozen.of(Text(part)), multiple: 1, predicted_hz: 30.0 })
  finding = Finding { hz: 30.0, amplitude: none, explanations }
  sent = try notice(1, 1800.0, finding, Set.of(watched))
  (names(sent.matches), names(sent.rivals), sent.ambiguous)
}

fn names(explanations: [Explanation]) -> Text { explanations.map(one => one.part.value).join(" ") }

expect told(["a"], ["a", "b"]) == ("a", "", false)
expect told(["a", "b", "c"], ["b"]) == ("b", "a c", true)
expect told(["a", "b"], ["a", "b"]) == ("a b", "", true)
expect told(["a", "b"], ["c"]) is none
expect told([], ["a"]) is none
