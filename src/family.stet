// Finds and describes a reading's families: two or more different sidebands of one multiple of a
// gear.
part proofs/family

import json { Json }
import ./fit
import ./layout { Teeth }
import ./reading { Finding, Reading, Report, could_cause, is_judged, lists_each_cause }
import ./train { Part, PartName, Train }

// What a peak is named as for one part. `peak` is its position in the reading, and sideband 0
// is the plain multiple.
pub data Member { peak: Size, multiple: Int, sideband: Int }

// The members are all the peaks that are named for this gear and multiple, including the plain one.
// The rivals aren't kept, since one reading can have 32,768 families with 511 rivals each.
pub data Family {
  part: PartName,
  multiple: Int,
  turning_hz: F64,  // the gear's turning rate, which is how far apart its sidebands are
  members: List<Member>,
  is_blurred: Bool,  // whether a peak that's named as the plain multiple could be a sideband of it
}

// The sidebands next to the multiple are enough, as `ratios_are_not_against_sidebands` shows.
pub spec fn knows_if_blurred(family: Family, measured: Reading, gearbox: Train) -> Bool {
  opaque
  family.is_blurred == any member in family.members {
    member.sideband == 0
      and (fits_sideband(member, -1, family.part.value, measured, gearbox)
        or fits_sideband(member, 1, family.part.value, measured, gearbox))
  }
}

// Whether the member's peak fits this sideband of the member's own multiple.
spec fn fits_sideband(
  member: Member,
  sideband: Int,
  name: Str,
  measured: Reading,
  gearbox: Train,
) -> Bool {
  gearbox.parts.get(name) is some(gear)
    and gear.teeth is some(teeth)
    and measured.peaks.get(member.peak) is some(peak)
    and fit.fits_tone(
      peak.hz.magnitude, measured.rpm.magnitude, gear.order, teeth, member.multiple, sideband,
      gearbox.allowance,
    )
}

// Whether the peak is named as the member says, for this part.
pub spec fn is_named(member: Member, name: Str, findings: [Finding]) -> Bool {
  findings.get(member.peak) is some(finding) and any one in finding.explanations {
    one.part.value == name and one.multiple == member.multiple and one.sideband == member.sideband
  }
}

// Whether the peaks are named as two different sidebands of this multiple of a part.
pub spec fn is_family(name: Str, multiple: Int, findings: [Finding]) -> Bool {
  opaque
  any a: Member {
    any b: Member {
      is_named(a, name, findings) and is_named(b, name, findings) and are_pair(a, b, multiple)
    }
  }
}

spec fn are_pair(a: Member, b: Member, multiple: Int) -> Bool {
  a.multiple == multiple
    and b.multiple == multiple
    and a.sideband != 0
    and b.sideband != 0
    and a.sideband != b.sideband
}

// Whether it's a real family, with all the peaks that are named for its multiple and no others.
pub spec fn is_whole(family: Family, findings: [Finding]) -> Bool {
  opaque
  is_family(family.part.value, family.multiple, findings) and every member: Member {
    family.members.has(member)
      == (member.multiple == family.multiple and is_named(member, family.part.value, findings))
  }
}

pub spec fn includes(families: [Family], name: Str, multiple: Int) -> Bool {
  any family in families { family.part.value == name and family.multiple == multiple }
}

// Whether they're in the order of the names and then by ascending multiple, so with no repeats.
pub spec fn are_in_order(families: [Family], names: [Text]) -> Bool {
  every later in 0..families.size {
    every earlier in 0..later { precedes(families[earlier], families[later], names) }
  }
}

spec fn precedes(a: Family, b: Family, names: [Text]) -> Bool {
  names.find(a.part.value) is some(first)
    and names.find(b.part.value) is some(second)
    and (first < second or (first == second and a.multiple < b.multiple))
}

pub spec fn are_families(families: [Family], findings: [Finding], gearbox: Train) -> Bool {
  opaque
  are_in_order(families, gearbox.parts.keys())
    and (every family in families { is_whole(family, findings) })
    and every name, part in gearbox.parts {
      every multiple: Int {
        if gearbox.sidebands > 0
            and part.teeth is not none
            and is_family(name, multiple, findings) {
          includes(families, name, multiple)
        }
      }
    }
}

// Returns the families in the order of the parts, and then by ascending multiple.
pub fn find_families(findings: [Finding], measured: Reading, gearbox: Train) -> List<Family> {
  claim are_families(result, findings, gearbox)
  claim every family in result { knows_if_blurred(family, measured, gearbox) }

  var families = List<Family>()
  if gearbox.sidebands == 0 { return families }

  named = members_by_part(findings)
  names = gearbox.parts.keys()
  for at, name in names {
    invariant every family in families { is_whole(family, findings) }
    invariant every family in families { knows_if_blurred(family, measured, gearbox) }
    invariant every family in families {
      names.find(family.part.value) is some(place) and place < at
    }

    invariant are_in_order(families, names)
    invariant every done in names[..at] {
      every multiple: Int {
        if gearbox.parts[done].teeth is not none and is_family(done, multiple, findings) {
          includes(families, done, multiple)
        }
      }
    }

    part = gearbox.parts[name]
    teeth = part.teeth else continue
    candidates = named.get(name) else continue
    prove names.find(name) == at
    families.append(gear_families(part, teeth, candidates, findings, measured, gearbox))
  }

  families
}

fn gear_families(
  gear: Part,
  teeth: Teeth,
  candidates: [Member],
  findings: [Finding],
  measured: Reading,
  gearbox: Train,
) -> List<Family> {
  proved require gearbox.parts.get(gear.name.value) is some(part)
    and identical(part, gear)
    and gear.teeth == teeth
  proved require every member: Member {
    candidates.has(member) == is_named(member, gear.name.value, findings)
  }

  claim every family in result {
    family.part.value == gear.name.value and is_whole(family, findings)
  }

  claim every family in result { knows_if_blurred(family, measured, gearbox) }
  claim is_ascending(result.map(family => family.multiple))
  claim every multiple: Int {
    if is_family(gear.name.value, multiple, findings) {
      includes(result, gear.name.value, multiple)
    }
  }

  rpm = measured.rpm.magnitude
  var families = List<Family>()
  multiples = ascending(candidates.map(member => member.multiple))
  for at, multiple in multiples {
    invariant every family in families {
      every later in multiples[at..] { family.multiple < later }
    }

    invariant every done in multiples[..at] {
      if is_family(gear.name.value, done, findings) { includes(families, gear.name.value, done) }
    }

    members = candidates.filter(member => member.multiple == multiple)

    sidebands = sidebands_of(members)
    proof two_make_a_family(sidebands, members, gear.name.value, multiple, findings)
    if sidebands.size < 2 { continue }
    turning_hz = gear.predict(rpm, 1, teeth)
    is_blurred = members.any(member => {
      hz = measured.peaks[member.peak].hz.magnitude
      member.sideband == 0
        and fit.fits_first_sideband(hz, rpm, gear.order, teeth, multiple, gearbox.allowance)
    })

    families.push(Family { part: gear.name, multiple, turning_hz, members, is_blurred })
  }

  families
}

fn members_by_part(findings: [Finding]) -> Map<Str, List<Member>> {
  claim every name: Text {
    every member: Member {
      holds(result, name, member) == is_named(member, name, findings)
    }
  }

  var named = Map<Str, List<Member>>()
  for peak, finding in findings {
    for at, one in finding.explanations {
      invariant every name: Text {
        every member: Member {
          holds(named, name, member)
            == ((member.peak < peak and is_named(member, name, findings))
              or (member.peak == peak and any done in finding.explanations[..at] {
                done.part.value == name
                  and done.multiple == member.multiple
                  and done.sideband == member.sideband
              }))
        }
      }

      member = Member { peak, multiple: one.multiple, sideband: one.sideband }
      named.get_or_insert(one.part, []).push(member)
    }
  }

  named
}

spec fn holds(named: Map<Str, List<Member>>, name: Str, member: Member) -> Bool {
  named.get(name) is some(members) and members.has(member)
}

// Returns the members' sideband numbers, ascending and once each.
fn sidebands_of(members: [Member]) -> List<Int> {
  claim lists_sidebands(result, members)

  ascending(members.filter_map(member => if member.sideband == 0 {
    none
  } else {
    some(member.sideband)
  }))
}

fn ascending(take numbers: List<Int>) -> List<Int> {
  claim is_ascending(result)
  claim every number: Int { result.has(number) == (old numbers).has(number) }

  numbers.sort()
  numbers.dedup()
  numbers
}

// What the engineers who watch a family's gear are told.
pub data FamilyNotice {
  reading: Int,
  rpm: F64,
  part: Text,
  multiple: Int,
  turning_hz: F64,
  sidebands: List<Int>,
  unshared: List<Int>,  // the sidebands with a peak that fits no other part
  rivals: List<Text>,   // every other part that fits one of the sidebands' peaks
  ratio: F64?,
}

pub FamilyNotice is Json { turning_hz as "spacing_hz" }

pub fn Family.notice(self, reading: Int, report: Report, gearbox: Train) -> FamilyNotice {
  claim describes(result, reading, self, report, gearbox)

  alone = @members.filter(member => report.findings[member.peak].explanations.size == 1)
  FamilyNotice {
    reading,
    rpm: report.rpm,
    part: @part,
    multiple: @multiple,
    turning_hz: @turning_hz,
    sidebands: sidebands_of(@members),
    unshared: sidebands_of(alone),
    rivals: @rivals(report.findings, gearbox),
    ratio: @ratio(report.findings),
  }
}

// It says all that's in a notice, except for the ratio's value and its other reasons to be left
// out.
pub spec fn describes(
  told: FamilyNotice,
  number: Int,
  family: Family,
  report: Report,
  gearbox: Train,
) -> Bool {
  opaque
  told.reading == number
    and identical(told.rpm, report.rpm)
    and told.part == family.part
    and told.multiple == family.multiple
    and identical(told.turning_hz, family.turning_hz)
    and (if family.is_blurred { told.ratio is none })
    and lists_sidebands(told.sidebands, family.members)
    and lists_sidebands(told.unshared, family.members.filter(member => is_alone(member, report)))
    and told.rivals == gearbox.parts.keys().filter(name => is_rival(name, family, report.findings))
}

spec fn lists_sidebands(numbers: [Int], members: [Member]) -> Bool {
  is_ascending(numbers) and every number: Int {
    numbers.has(number) == (number != 0 and any member in members { member.sideband == number })
  }
}

spec fn is_ascending(numbers: [Int]) -> Bool {
  every later in 0..numbers.size {
    every earlier in 0..later { numbers[earlier] < numbers[later] }
  }
}

spec fn is_alone(member: Member, report: Report) -> Bool {
  report.findings.get(member.peak) is some(finding) and finding.explanations.size == 1
}

spec fn is_rival(name: Str, family: Family, findings: [Finding]) -> Bool {
  name != family.part and any member in family.members { shares_sideband(name, member, findings) }
}

spec fn shares_sideband(name: Str, member: Member, findings: [Finding]) -> Bool {
  member.sideband != 0
    and findings.get(member.peak) is some(finding)
    and any one in finding.explanations { one.part == name }
}

fn Family.rivals(self, findings: [Finding], gearbox: Train) -> List<Text> {
  claim result == gearbox.parts.keys().filter(name => is_rival(name, self, findings))

  var causes = Set<Str>()
  for at, member in @members {
    invariant every name: Text {
      causes.has(name) == any done in @members[..at] { shares_sideband(name, done, findings) }
    }

    if member.sideband == 0 { continue }
    for one in findings[member.peak].explanations { causes.add(one.part) }
  }

  gearbox.parts.keys().filter(name => name != @part.value and causes.has(name))
}

// Returns the sum of the sidebands' amplitudes over the plain multiple's, or none if there's no
// plain multiple, it could be a sideband, or a member has no amplitude above 0.
fn Family.ratio(self, findings: [Finding]) -> F64? {
  if @is_blurred { return none }

  var largest = Map<Int, F64>()
  for member in @members {
    amplitude = try findings[member.peak].amplitude
    if amplitude <= 0.0 { return none }
    edit kept = largest.get_or_insert(member.sideband, amplitude)
    if amplitude > kept { kept = amplitude }
  }

  // They're added in ascending order, so that the stand's order can't change the rounding.
  plain = try largest.get(0)
  sidebands_of(@members).sum(sideband => largest[sideband]) / plain
}
