// What goes over a connection. A client sends lines of words, and the broker sends lines of JSON.
part proofs/protocol

import big { Nat }
import decimal
import json { Json }
import ./family { FamilyNotice }
import ./fraction { Fraction }
import ./reading {
  Finding, Measurement, Peak, Reading, Report, could_cause, is_judged, lists_each_cause,
}
import ./routing { Notice }
import ./train { Kind, Train }

pub const max_line_size = 32 << 10
const max_peaks = 256  // in one reading
const max_number_size = 40
const max_exponent = 99

pub type Command = parts | watch(List<Text>) | unwatch(List<Text>) | peaks(Reading)

pub table Problem | ends_connection: Bool {
  unknown_command | true  // The client may be speaking some other protocol.
  bad_arguments   | false
  unknown_part    | false
  out_of_memory   | false
  line_too_long   | true
  unfinished_line | true
  server_full     | true
  shutting_down   | true
}

pub data Refusal { code: Problem, message: Text }

pub data ListedPart { name: Text, kind: Kind, order: Text }
pub data PartList { parts: List<ListedPart> }

// `unexplained` has the frequencies that fit no part.
pub data Receipt { reading: Int, unexplained: List<F64> }

pub data WatchList { parts: List<Text> }

// The readings that a client was too slow to get.
pub data Gap { first_reading: Int, last_reading: Int }

pub type Message =
  | parts(PartList)
  | watching(WatchList)
  | published(Receipt)
  | error(Refusal)
  | peak(Notice)
  | family(FamilyNotice)
  | missed(Gap)

pub Message is Json { tag = :member("type") }

pub fn Message.line(self) -> Text { json.encode(self) + "\n" }

pub fn list_parts(gearbox: Train) -> Message {
  parts = gearbox.parts.map((name, part) => ListedPart {
    name,
    kind: part.kind(),
    order: part.order.text(),
  })

  :parts(PartList { parts })
}

pub fn receipt(number: Int, report: Report) -> Message {
  claim is_receipt(result, number, report)

  unexplained = report.findings.filter(finding => finding.explanations.is_empty())
  :published(Receipt { reading: number, unexplained: unexplained.map(finding => finding.hz) })
}

pub spec fn is_receipt(message: Message, number: Int, report: Report) -> Bool {
  message is :published(told)
    and told.reading == number
    and identical(
      told.unexplained,
      report.findings.filter(finding => finding.explanations.is_empty()).map(finding => finding.hz),
    )
}

pub fn parse_command(line: Str) -> Command fails Refusal {
  words = line.words().list()
  match words {
    ["parts"] => :parts
    ["parts", ..] => fail bad_arguments("parts takes no arguments")
    ["watch", ..] => :watch(parse_names(words[1..]))
    ["unwatch", ..] => :unwatch(parse_names(words[1..]))
    ["peaks", ..] => :peaks(parse_reading(words[1..]))
    else => fail Refusal {
      code: :unknown_command,
      message: "the commands are parts, watch, unwatch and peaks",
    }
  }
}

fn bad_arguments(take message: Text) -> Refusal { Refusal { code: :bad_arguments, message } }

fn parse_names(words: [Str]) -> List<Text> fails Refusal {
  if words.is_empty() { fail bad_arguments("name at least one part") }
  words.map(word => Text(word))
}

fn parse_reading(words: [Str]) -> Reading fails Refusal {
  speed = words.first() else fail bad_arguments("write peaks RPM HZ[:AMPLITUDE] ...")
  rpm = parse_measurement(speed) else fail bad_arguments("{speed} isn't a speed in rpm")
  if words.size - 1 > max_peaks {
    fail bad_arguments("a reading has at most {max_peaks} peaks")
  }

  peaks = words[1..].map(
    word => parse_peak(word) else fail bad_arguments("{word} isn't HZ or HZ:AMPLITUDE")
  )
  Reading { rpm, peaks }
}

fn parse_peak(word: Str) -> Peak? {
  (frequency, after_colon) = word.cut(':')
  hz = try parse_measurement(frequency)
  if hz.shown < 0.0 { return none }
  amplitude = after_colon else return Peak { hz, amplitude: none }
  Peak { hz, amplitude: (try parse_measurement(amplitude)).shown }
}

// Reads a number such as -1500, 574.25 or 1.2e-5, and keeps every digit.
fn parse_measurement(word: Str) -> Measurement? {
  written = try decimal.split(word)
  if word.size > max_number_size or written.exponent.abs() > max_exponent { return none }

  digits = try Nat.parse_decimal(written.digits())
  scale = written.scale()
  ten = Nat.from_u64(10)
  magnitude = Fraction {
    numerator: digits.mul(ten.pow(max(scale, 0))),
    denominator: ten.pow(max(-scale, 0)),
  }

  Measurement { magnitude, shown: try word.to_float() }
}
