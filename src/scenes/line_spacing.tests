// Peaks that the analyser has rounded to its nearest line.
import server/scenarios
import ../gearboxes { two_stage_json, two_stage_with }
import ../main { with_lines, with_train }
import ./clients { publish, receive, unexplained_in, watch }
import ./summaries { hz_or_type, match_or_line, rivals_of_peaks, sidebands_of_families }

test "a peak within half a line of a part's frequency reaches its engineer" with scenarios {
  with_lines("0.5", 0, () => {
    watch("ann", "output")
    watch("bob", "layshaft")
    watch("cat", "wheel")

    expect unexplained_in("1800 2.5:0.4 3 4.5 7") == [3.0]
    slow = receive("ann")
    expect match_or_line(slow)
      == ["2.5 is x1 at {180.0 / 77.0}", "4.5 is x2 at {360.0 / 77.0}", "7 is x3 at {540.0 / 77.0}"]
    expect rivals_of_peaks(slow) == ["", "", ""]
    expect slow.lines()[0].contains(`"hz":2.5,"amplitude":0.4,`)

    expect unexplained_in("1800 9.7499999 9.75 10.25 10.2500001") == [9.7499999, 10.2500001]
    edges = receive("bob")
    expect hz_or_type(edges) == ["#2 9.75", "#2 10.25"]
    expect edges.lines()[0]
      == `{"type":"peak","reading":2,"rpm":1800,"hz":9.75,"ambiguous":false,`
        + `"matches":[{"part":"layshaft","multiple":1,"predicted_hz":10}],"rivals":[]}`

    // Half a line isn't added to the tolerance.
    expect unexplained_in("1800 693.45 693.5") == [693.5]
    expect match_or_line(receive("cat")) == ["693.45 is x1 at 690"]

    expect unexplained_in("-60 23.25").is_empty()
    backward = receive("cat")
    expect match_or_line(backward) == ["23.25 is x1 at 23"]
    expect rivals_of_peaks(backward) == ["pinion x1"]

    expect unexplained_in("90 2.25 0") == [0.0]
    expect match_or_line(receive("bob")) == ["2.25 is x4 at 2"]
    expect unexplained_in("0 0.25") == [0.25]
    for engineer in ["ann", "bob", "cat"] { expect receive(engineer) == "" }
  })
}

test "sidebands within half a line make a family" with scenarios {
  with_lines("0.5", 3, () => {
    watch("ann", "bull-gear")
    expect unexplained_in("300 29:1 30:4 31:1").is_empty()

    heard = receive("ann")
    expect match_or_line(heard)[..3] == [
      "29 is x1 band -3 at {2220.0 / 77.0}",
      "30 is x1 at 30",
      "31 is x1 band 3 at {2400.0 / 77.0}",
    ]
    expect heard.lines().size == 4
    expect heard.ends_with(`"sidebands":[-3,3],"unshared":[-3,3],"rivals":[],"ratio":0.5}` + "\n")
  })
}

test "with no line spacing, a slow shaft's rounded peaks are unexplained" with scenarios {
  with_train(each(Text(two_stage_json), two_stage_with([("line_spacing_hz", "0")])), () => {
    expect unexplained_in("1800 2.5:0.4 3 4.5 7") == [2.5, 3.0, 4.5]
  })
}

test "a shortened number can defeat half a line, unless the spacing is rounded up" with scenarios {
  (spacing, unexplained) = each(("0.732421875", "[2.2]"), ("0.75", "[]"))
  with_lines(spacing, 0, () => {
    expect "{unexplained_in("1410 2.197265625 2.20")}" == unexplained
  })
}

// The layshaft turns at 2.667 Hz, and the output shaft's fourth multiple is at 2.494 Hz.
test "a part isn't blamed alone for another's peak that was rounded onto its frequency"
    with scenarios {
  with_lines("0.5", 0, () => {
    watch("ann", "output")
    watch("bob", "layshaft")
    publish("480 2.5")
    expect rivals_of_peaks(receive("ann")) == ["layshaft x1"]
    expect rivals_of_peaks(receive("bob")) == ["output x4"]
  })
}

// The bull-gear's teeth meet at 6.24 Hz, and its sideband -3 is at 5.997 Hz.
test "a sideband within the tolerance displaces no multiple that's within half a line"
    with scenarios {
  with_lines("0.5", each(0, 3), () => {
    watch("ann", "bull-gear")
    publish("62.4 6")
    heard = receive("ann")
    expect match_or_line(heard) == ["6 is x1 at 6.24"]
    expect rivals_of_peaks(heard) == ["input x6, lay-pinion x1"]
  })
}

// The wheel's sidebands -3 and -2 are at 66 Hz and 67 Hz, and the pinion's -1 is at 66 Hz.
test "a sideband isn't unshared when another part is within half a line of it" with scenarios {
  with_lines("2", 3, () => {
    watch("ann", "wheel")
    publish("180 66 67")
    expect sidebands_of_families(receive("ann")) == ["wheel x1 [-3, -2] [] pinion"]
  })
}
