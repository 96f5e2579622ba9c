// The gear train as its file describes it.
import json { Json }

const max_gears = 256

// Commands separate names by spaces, so a name is one plain word.
pub type Name = Text where is_name(it), "must be 1 to 64 letters, digits, '-', '_' or '.'"

fn is_name(text: Str) -> Bool {
  1 <= text.size <= 64
    and text.bytes.all(byte => byte.is_letter() or byte.is_digit() or byte is '-' | '_' | '.')
}

pub type Teeth = Int where 1 <= it <= 1_000_000
pub type Multiple = Int where 1 <= it <= 1_000_000
pub type SidebandCount = Int where 0 <= it <= 100

pub type Percent = Decimal(6)

// At 100%, every prediction would reach down to 0 Hz.
pub type Tolerance = Percent where 0 <= it < 100

pub type Hertz = Decimal(9)
pub type LineSpacing = Hertz where 0 <= it <= 1000

// A bare Decimal would be read from a string too, and the spacing has to be a number.
pub type UnquotedSpacing = number(LineSpacing)

pub UnquotedSpacing is Json { tag = :untagged }

pub data Gear is Json { name: Name, shaft: Name, teeth: Teeth }

type Gears = List<Gear> where it.size <= max_gears, "must have at most 256 gears"

pub data Layout is Json {
  input_shaft: Name,  // the shaft whose speed the stand reports
  gears: Gears,
  meshes: List<(Name, Name)>,  // the pairs of gears whose teeth meet
  highest_multiple: Multiple,
  tolerance_percent: Tolerance,
  sidebands: SidebandCount = 0,                   // on each side of each multiple of a gear
  line_spacing_hz: UnquotedSpacing = :number(0),  // between the analyser's lines
}
