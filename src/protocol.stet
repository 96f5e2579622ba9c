// What goes over a connection. A client sends lines of words, and the broker sends lines of JSON.
import json { Json }
import ./train { Kind, Train }

pub const max_line_size = 32 << 10

pub type Command = parts

pub table Problem | ends_connection: Bool {
  unknown_command | true  // The client may be speaking some other protocol.
  line_too_long   | true
  server_full     | true
}

pub data Refusal { code: Problem, message: Text }

pub data ListedPart { name: Text, kind: Kind, order: Text }
pub data PartList { parts: List<ListedPart> }

pub type Message = parts(PartList) | error(Refusal)

pub Message is Json { tag = :member("type") }

pub fn Message.line(self) -> Text { json.encode(self) + "\n" }

pub fn list_parts(gearbox: Train) -> Message {
  parts = gearbox.parts.map((name, part) => ListedPart {
    name,
    kind: part.kind,
    order: part.order.text(),
  })

  :parts(PartList { parts })
}

pub fn parse_command(line: Str) -> Command fails Refusal {
  match line.words().list() {
    ["parts"] => :parts
    else => fail Refusal { code: :unknown_command, message: "the only command is parts" }
  }
}
