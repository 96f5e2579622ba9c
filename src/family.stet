// Finds a reading's families: two or more different sidebands of one multiple of a gear.
import ./fraction { Fraction }
import ./reading { Finding }
import ./train { Train }

// What a peak is named as for one part. `peak` is its position in the reading.
pub data Member { peak: Size, multiple: Int, sideband: Int? }

// The members are all the peaks that are named for this gear and multiple, including the plain one.
// The rivals aren't kept, since one reading can have 32,768 families with 511 rivals each.
pub data Family { part: Text, multiple: Int, spacing_hz: F64, members: List<Member> }

// Returns the families in the order of the parts, and then by ascending multiple.
pub fn find_families(findings: [Finding], rpm: Fraction, gearbox: Train) -> List<Family> {
  var families = List<Family>()
  if gearbox.sidebands == 0 { return families }

  named = members_by_part(findings)
  for name, part in gearbox.parts {
    teeth = part.teeth else continue
    candidates = named.get(name) else continue
    for multiple in ascending(candidates.map(member => member.multiple)) {
      members = candidates.filter(member => member.multiple == multiple)
      if sidebands_of(members).size < 2 { continue }
      spacing_hz = part.predict(rpm, 1, teeth)
      families.push(Family { part: name, multiple, spacing_hz, members })
    }
  }

  families
}

fn members_by_part(findings: [Finding]) -> Map<Str, List<Member>> {
  var named = Map<Str, List<Member>>()
  for peak, finding in findings {
    for one in finding.explanations {
      member = Member { peak, multiple: one.multiple, sideband: one.sideband }
      named.get_or_insert(one.part, []).push(member)
    }
  }

  named
}

// Returns the members' sideband numbers, ascending and once each.
pub fn sidebands_of(members: [Member]) -> List<Int> {
  ascending(members.filter_map(member => member.sideband))
}

fn ascending(take numbers: List<Int>) -> List<Int> {
  numbers.sort()
  numbers.dedup()
  numbers
}
