fn exactly(word: Str) -> Text? { parse_measurement(word)?.magnitude.reduced().text() }

test "a number keeps every digit" {
  expect exactly("0.1") == "1/10"
  expect exactly("-1500") == "1500"
  expect exactly("+001.50E+3") == "1500"
  expect exactly(".5e-2") == "1/200"
  expect exactly("7.") == "7"
  expect exactly("1.000000000000000000001") == "1000000000000000000001/1000000000000000000000"
}

test "a number's exact value and its float agree" (digits: u32, places: u16, exponent: i8) {
  word = "{digits}.{places}e{exponent}"
  number = parse_measurement(word)
  expect (number is none) == (Int(exponent).abs() > 99)
  if number is some(parsed) { expect parsed.magnitude.to_float() == parsed.shown }
}

test "a reading has a speed, and peaks whose amplitudes are optional" {
  :peaks(parsed) = parse_command("  peaks\t1500.5 25 575.25:-3.5 ") else panic("that's a reading")
  expect parsed.rpm.shown == 1500.5
  expect parsed.peaks.map(peak => (peak.hz.shown, peak.amplitude))
    == [(25.0, none), (575.25, some(-3.5))]
}

test "a reading with one bad number is refused whole" {
  bad = each(
    "NaN",
    "inf",
    "-25",
    "25:",
    ":1",
    "25:1:1",
    "25:inf",
    "1,5",
    "1e100",
    "1e-100",
    "1e99999999999999999999",
    "0x10",
  )
  expect parse_command("peaks 1500 25 {bad}") fails Refusal { code: :bad_arguments, .. }
}

test "a command with the wrong arguments is refused" {
  line = each("peaks", "peaks fast 25", "peaks 1500:1 25", "parts all", "watch", "unwatch")
  expect parse_command(line) fails Refusal { code: :bad_arguments, .. }
}

test "the largest reading fits in a line, and a larger one is refused" {
  number = "9".repeat(40)
  largest = "peaks {number}" + " {number}:{number}".repeat(256)
  expect largest.size <= max_line_size
  expect parse_command(largest) is :peaks(_)
  expect parse_command(largest + "9") fails Refusal { code: :bad_arguments, .. }
  expect parse_command(largest + " 1") fails Refusal { code: :bad_arguments, .. }
}

test "no word makes the parser panic" (word: Text) {
  _ = parse_command("peaks {word} {word}") catch _ { return }
}
