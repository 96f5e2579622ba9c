// Each of these shortens the messages that a client got to the part that a test is about.
import json
import ../protocol { Message }

// Shortens each peak's message to its reading's number and its frequency, as in "#1 690", and each
// other message to its type.
pub fn hz_or_type(text: Str) -> List<Text> {
  text.lines().map(line => {
    message = json.parse(line)
    kind = message.at("type").text()
    if kind == "peak" {
      "#{message.at("reading").int()} {message.at("hz").float()}"
    } else {
      Text(kind)
    }
  })
}

// Shortens each peak's message to its first match, as in "680 is x1 band -1 at 680", and leaves the
// other messages whole.
pub fn match_or_line(text: Str) -> List<Text> {
  text.lines().map(line => {
    :peak(told) = json.decode<Message>(line) else return Text(line)
    one = told.matches[0]
    band = if one.sideband == 0 { "" } else { " band {one.sideband}" }
    "{told.hz} is x{one.multiple}{band} at {one.predicted_hz}"
  })
}

// Shortens each peak's message to its rivals, as in "input x6, wheel x1 band -1", and leaves the
// others out. It expects a peak to be ambiguous just if it has a rival.
pub fn rivals_of_peaks(text: Str) -> List<Text> {
  text.lines().filter_map(line => {
    :peak(told) = json.decode<Message>(line) else return none
    expect told.ambiguous == not told.rivals.is_empty()
    some(told.rivals.map(one => cause_text(one.part, one.multiple, one.sideband)).join(", "))
  })
}

// Shortens each family's message to its gear, multiple, sidebands, unshared sidebands and rivals,
// as in "wheel x1 [-1, 1] [-1] lay-pinion", and leaves the others out.
pub fn sidebands_of_families(text: Str) -> List<Text> {
  text.lines().filter_map(line => {
    :family(told) = json.decode<Message>(line) else return none
    some("{told.part} x{told.multiple} {told.sidebands} {told.unshared} {told.rivals.join(" ")}")
  })
}

// Shortens each message to all that it says, except for its predictions and its turning rate.
pub fn without_predictions(text: Str) -> List<Text> {
  text.lines().map(line => match json.decode<Message>(line) {
    :peak(told) => {
      matches = told.matches.map(one => cause_text(one.part, one.multiple, one.sideband))
      rivals = told.rivals.map(one => cause_text(one.part, one.multiple, one.sideband))
      "#{told.reading} {told.rpm} {told.hz} {told.ambiguous} {matches} {rivals}"
    }
    :family(told) => "#{told.reading} {told.rpm} {told.part} x{told.multiple} "
      + "{told.sidebands} {told.unshared} {told.rivals}"
    else => Text(line)
  })
}

pub fn cause_text(part: Str, multiple: Int, sideband: Int) -> Text {
  if sideband == 0 { "{part} x{multiple}" } else { "{part} x{multiple} band {sideband}" }
}

pub fn receipts_in(text: Str) -> Int { text.count(`"type":"published"`) }
