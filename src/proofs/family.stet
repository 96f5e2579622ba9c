// What `are_families` and `describes` come to for a judged reading.
part of family

// A report has each family that its peaks make, once, and no other.
pub proof fn each_family_is_listed_once(
  name: Text,
  multiple: Int,
  report: Report,
  measured: Reading,
  gearbox: Train,
) {
  require is_judged(report, measured, gearbox)
  claim includes(report.families, name, multiple) == is_family(name, multiple, report.findings)
  claim every at, family in report.families {
    not includes(report.families[..at], family.part.value, family.multiple)
  }
}

// A notice has just the sidebands that its reading's peaks are named as. One is unshared exactly
// when it has a peak that no other part could cause, and the rivals are all the other parts that
// could cause any of those peaks.
pub proof fn notices_agree_with_peaks(
  told: FamilyNotice,
  report: Report,
  at: Int,
  measured: Reading,
  gearbox: Train,
) {
  require is_judged(report, measured, gearbox) and 0 <= at < report.families.size
  require describes(told, told.reading, report.families[at], report, gearbox)

  claim identical(told.rpm, measured.rpm.shown)
  claim every number: Int {
    told.sidebands.has(number) == any member: Member {
      is_sideband(member, told, report) and member.sideband == number
    }
  }

  claim every number: Int {
    told.unshared.has(number) == any member: Member {
      is_sideband(member, told, report)
        and member.sideband == number
        and every name: Text { not is_other_cause(name, member, told, measured, gearbox) }
    }
  }

  claim every name: Text {
    told.rivals.has(name) == any member: Member {
      is_sideband(member, told, report) and is_other_cause(name, member, told, measured, gearbox)
    }
  }

  family = report.families[at]
  prove every member: Member {
    is_sideband(member, told, report) == (family.members.has(member) and member.sideband != 0)
  }

  prove every member in family.members {
    is_alone(member, report)
      == every name: Text { not is_other_cause(name, member, told, measured, gearbox) }
  } by {
    other_causes(member, told, report, measured, gearbox)
  }

  prove every member in family.members {
    every name: Text {
      (member.sideband != 0 and is_other_cause(name, member, told, measured, gearbox))
        == (gearbox.parts.has(name)
          and name != told.part
          and shares_sideband(name, member, report.findings))
    }
  }

  prove every name: Text {
    told.rivals.has(name) == (gearbox.parts.has(name) and is_rival(name, family, report.findings))
  }
}

// A ratio is never measured against a peak that could be one of its own sidebands.
pub proof fn ratios_are_not_against_sidebands(
  told: FamilyNotice,
  report: Report,
  at: Int,
  plain: Member,
  sideband: Int,
  measured: Reading,
  gearbox: Train,
) {
  require is_judged(report, measured, gearbox) and 0 <= at < report.families.size
  require describes(told, told.reading, report.families[at], report, gearbox)
  require told.ratio is not none
  require is_named(plain, told.part, report.findings)
  require plain.multiple == told.multiple and plain.sideband == 0
  require sideband != 0 and -gearbox.sidebands <= sideband <= gearbox.sidebands

  claim not fits_sideband(plain, sideband, told.part, measured, gearbox)

  prove report.families[at].members.has(plain)

  if fits_sideband(plain, sideband, told.part, measured, gearbox) {
    gear = gearbox.parts[told.part]
    hz = measured.peaks[plain.peak].hz.magnitude
    rpm = measured.rpm.magnitude
    fit.first_sideband_fits_too(
      hz,
      rpm,
      gear.order,
      gear.teeth else 1,
      plain.multiple,
      sideband,
      gearbox.allowance,
    )
  }
}

spec fn is_sideband(member: Member, told: FamilyNotice, report: Report) -> Bool {
  is_named(member, told.part, report.findings)
    and member.multiple == told.multiple
    and member.sideband != 0
}

spec fn is_other_cause(
  name: Str,
  member: Member,
  told: FamilyNotice,
  measured: Reading,
  gearbox: Train,
) -> Bool {
  name != told.part
    and measured.peaks.get(member.peak) is some(peak)
    and could_cause(name, peak, measured, gearbox)
}

proof fn other_causes(
  member: Member,
  told: FamilyNotice,
  report: Report,
  measured: Reading,
  gearbox: Train,
) {
  require is_judged(report, measured, gearbox) and is_named(member, told.part, report.findings)
  claim is_alone(member, report)
    == every name: Text { not is_other_cause(name, member, told, measured, gearbox) }
  claim every name: Text {
    (member.sideband != 0 and is_other_cause(name, member, told, measured, gearbox))
      == (gearbox.parts.has(name)
        and name != told.part
        and shares_sideband(name, member, report.findings))
  }

  lists_each_cause(report, member.peak, measured, gearbox)
}

proof fn two_make_a_family(
  sidebands: [Int],
  members: [Member],
  name: Str,
  multiple: Int,
  findings: [Finding],
) {
  require lists_sidebands(sidebands, members)
  require every member: Member {
    members.has(member) == (member.multiple == multiple and is_named(member, name, findings))
  }

  claim (sidebands.size >= 2) == is_family(name, multiple, findings)

  if sidebands.size >= 2 {
    // The pair is a member of each of the first two sidebands.
    prove sidebands.has(sidebands[0]) and sidebands.has(sidebands[1])

    // These are the two members that `is_family` asks for.
    if members.first_where(member => member.sideband == sidebands[0]) is some(a)
        and members.first_where(member => member.sideband == sidebands[1]) is some(b) {
      prove is_named(a, name, findings) and is_named(b, name, findings) and are_pair(a, b, multiple)
    }
  } else {
    prove every a: Member {
      if is_named(a, name, findings) and a.multiple == multiple and a.sideband != 0 {
        sidebands.size == 1 and sidebands[0] == a.sideband
      }
    } by {
      prove sidebands.has(a.sideband)
    }
  }
}
