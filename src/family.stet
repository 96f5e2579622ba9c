// Finds and describes a reading's families: two or more different sidebands of one multiple of a
// gear.
import json { Json }
import ./fraction { Fraction }
import ./reading { Finding, Report }
import ./train { PartName, Train }

// What a peak is named as for one part. `peak` is its position in the reading.
pub data Member { peak: Size, multiple: Int, sideband: Int? }

// The members are all the peaks that are named for this gear and multiple, including the plain one.
// The rivals aren't kept, since one reading can have 32,768 families with 511 rivals each.
pub data Family { part: PartName, multiple: Int, spacing_hz: F64, members: List<Member> }

// Returns the families in the order of the parts, and then by ascending multiple.
pub fn find_families(findings: [Finding], rpm: Fraction, gearbox: Train) -> List<Family> {
  var families = List<Family>()
  if gearbox.sidebands == 0 { return families }

  named = members_by_part(findings)
  for name, part in gearbox.parts {
    teeth = part.teeth else continue
    candidates = named.get(name) else continue
    for multiple in ascending(candidates.map(member => member.multiple)) {
      members = candidates.filter(member => member.multiple == multiple)
      if sidebands_of(members).size < 2 { continue }
      spacing_hz = part.predict(rpm, 1, teeth)
      families.push(Family { part: part.name, multiple, spacing_hz, members })
    }
  }

  families
}

fn members_by_part(findings: [Finding]) -> Map<Str, List<Member>> {
  var named = Map<Str, List<Member>>()
  for peak, finding in findings {
    for one in finding.explanations {
      member = Member { peak, multiple: one.multiple, sideband: one.sideband }
      named.get_or_insert(one.part, []).push(member)
    }
  }

  named
}

// Returns the members' sideband numbers, ascending and once each.
fn sidebands_of(members: [Member]) -> List<Int> {
  claim lists_sidebands(result, members)

  ascending(members.filter_map(member => member.sideband))
}

fn ascending(take numbers: List<Int>) -> List<Int> {
  claim is_ascending(result)
  claim every number: Int { result.has(number) == (old numbers).has(number) }

  numbers.sort()
  numbers.dedup()
  numbers
}

// What the engineers who watch a family's gear are told.
pub data FamilyNotice is Json {
  reading: Int,
  rpm: F64,
  part: Text,
  multiple: Int,
  spacing_hz: F64,
  sidebands: List<Int>,
  unshared: List<Int>,  // the sidebands with a peak that fits no other part
  rivals: List<Text>,   // every other part that fits one of the sidebands' peaks
  ratio: F64?,
}

pub fn Family.notice(self, reading: Int, report: Report, gearbox: Train) -> FamilyNotice {
  claim describes(result, reading, self, report, gearbox)

  alone = @members.filter(member => report.findings[member.peak].explanations.size == 1)
  FamilyNotice {
    reading,
    rpm: report.rpm,
    part: @part,
    multiple: @multiple,
    spacing_hz: @spacing_hz,
    sidebands: sidebands_of(@members),
    unshared: sidebands_of(alone),
    rivals: @rivals(report.findings, gearbox),
    ratio: @ratio(report.findings),
  }
}

// It says all that's in a notice, except for the ratio.
pub spec fn describes(
  told: FamilyNotice,
  number: Int,
  family: Family,
  report: Report,
  gearbox: Train,
) -> Bool {
  opaque
  told.reading == number
    and identical(told.rpm, report.rpm)
    and told.part == family.part
    and told.multiple == family.multiple
    and identical(told.spacing_hz, family.spacing_hz)
    and lists_sidebands(told.sidebands, family.members)
    and lists_sidebands(told.unshared, family.members.filter(member => is_alone(member, report)))
    and told.rivals == gearbox.parts.keys().filter(name => is_rival(name, family, report.findings))
}

spec fn lists_sidebands(numbers: [Int], members: [Member]) -> Bool {
  is_ascending(numbers) and every number: Int {
    numbers.has(number) == any member in members { member.sideband == number }
  }
}

spec fn is_ascending(numbers: [Int]) -> Bool {
  every later in 0..numbers.size {
    every earlier in 0..later { numbers[earlier] < numbers[later] }
  }
}

spec fn is_alone(member: Member, report: Report) -> Bool {
  report.findings.get(member.peak) is some(finding) and finding.explanations.size == 1
}

spec fn is_rival(name: Str, family: Family, findings: [Finding]) -> Bool {
  name != family.part and any member in family.members { shares_sideband(name, member, findings) }
}

spec fn shares_sideband(name: Str, member: Member, findings: [Finding]) -> Bool {
  member.sideband is not none
    and findings.get(member.peak) is some(finding)
    and any one in finding.explanations { one.part == name }
}

fn Family.rivals(self, findings: [Finding], gearbox: Train) -> List<Text> {
  claim result == gearbox.parts.keys().filter(name => is_rival(name, self, findings))

  var causes = Set<Str>()
  for at, member in @members {
    invariant every name: Text {
      causes.has(name) == any done in @members[..at] { shares_sideband(name, done, findings) }
    }

    if member.sideband is none { continue }
    for one in findings[member.peak].explanations { causes.add(one.part) }
  }

  gearbox.parts.keys().filter(name => name != @part.value and causes.has(name))
}

// Returns the sum of the sidebands' amplitudes over the plain multiple's, or none if there's no
// plain multiple or a member has no amplitude above 0.
fn Family.ratio(self, findings: [Finding]) -> F64? {
  var largest = Map<Int?, F64>()
  for member in @members {
    amplitude = try findings[member.peak].amplitude
    if amplitude <= 0.0 { return none }
    edit kept = largest.get_or_insert(member.sideband, amplitude)
    if amplitude > kept { kept = amplitude }
  }

  // They're added in ascending order, so that the stand's order can't change the rounding.
  plain = try largest.get(none)
  sidebands_of(@members).sum(sideband => largest[sideband]) / plain
}
