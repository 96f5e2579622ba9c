// Sidebands, the families that they make, and a family's ratio.
import json
import server/scenarios
import ../gearboxes { two_stage_json, two_stage_with }
import ../layout { Gear, Layout, Multiple, Teeth }
import ../main { with_lines, with_sidebands, with_train }
import ../protocol { Message }
import ./clients { publish, receive, send, unexplained_in, watch }
import ./summaries { hz_or_type, match_or_line, sidebands_of_families }

// At 1,800 rpm the pinion and the wheel meet at 690 Hz, and turn at 30 Hz and 10 Hz.
const chipped_wheel = "1800 660:0.25 670:0.5 680:1 690:2 700:1 710:0.5 720:0.25"

test "with no sidebands, a chipped wheel's peaks are unexplained" with scenarios {
  with_train(each(Text(two_stage_json), two_stage_with([("sidebands", "0")])), () => {
    watch("ann", "wheel")
    expect unexplained_in(chipped_wheel) == [660.0, 670.0, 680.0, 700.0, 710.0]
    expect hz_or_type(receive("ann")) == ["#1 690"]
  })
}

test "a peak is named as a plain multiple if one fits, or else as the nearest sideband"
    with scenarios {
  with_sidebands(3, () => {
    watch("ann", "wheel")
    watch("bob", "pinion")
    expect unexplained_in("1800 703.5 703.51 730 2080 2095") == [703.51]

    heard = receive("ann")
    expect match_or_line(heard)
      == ["703.5 is x1 band 1 at 700", "2080 is x3 at 2070", "2095 is x3 band 2 at 2090"]
    expect heard.contains(`"matches":[{"part":"wheel","multiple":3,"predicted_hz":2070}]`)
    expect match_or_line(receive("bob")) == ["2080 is x3 at 2070", "2095 is x3 band 1 at 2100"]
  })
}

test "one sideband makes no family, however often it's seen, and a standstill has none"
    with scenarios {
  with_sidebands(3, () => {
    watch("ann", "wheel")
    publish("1800 700 701")
    expect match_or_line(receive("ann")) == ["700 is x1 band 1 at 700", "701 is x1 band 1 at 700"]
    publish("1800 680")
    expect match_or_line(receive("ann")) == ["680 is x1 band -1 at 680"]
    expect unexplained_in("0 680 700") == [680.0, 700.0]
    expect receive("ann") == ""
  })
}

test "a chipped wheel is told from its pinion by the sidebands that it doesn't share"
    with scenarios {
  with_sidebands(3, () => {
    watch("ann", "wheel")
    watch("bob", "pinion")
    expect unexplained_in(chipped_wheel).is_empty()

    heard = receive("ann")
    expect match_or_line(heard) == [
      "660 is x1 band -3 at 660",
      "670 is x1 band -2 at 670",
      "680 is x1 band -1 at 680",
      "690 is x1 at 690",
      "700 is x1 band 1 at 700",
      "710 is x1 band 2 at 710",
      "720 is x1 band 3 at 720",
      `{"type":"family","reading":1,"rpm":1800,"part":"wheel","multiple":1,"spacing_hz":10,`
        + `"sidebands":[-3,-2,-1,1,2,3],"unshared":[-2,-1],`
        + `"rivals":["pinion","lay-pinion","bull-gear"],"ratio":1.75}`,
    ]
    expect heard.lines()[..7].map(line => line.contains(`"ambiguous":true`))
      == [true, false, false, true, true, true, true]
    expect heard.lines()[2]
      == `{"type":"peak","reading":1,"rpm":1800,"hz":680,"amplitude":1,"ambiguous":false,`
        + `"matches":[{"part":"wheel","multiple":1,"sideband":-1,"predicted_hz":680}],"rivals":[]}`

    other = receive("bob")
    expect match_or_line(other) == [
      "660 is x1 band -1 at 660",
      "690 is x1 at 690",
      "720 is x1 band 1 at 720",
      `{"type":"family","reading":1,"rpm":1800,"part":"pinion","multiple":1,"spacing_hz":30,`
        + `"sidebands":[-1,1],"unshared":[],"rivals":["wheel","lay-pinion","bull-gear"],`
        + `"ratio":0.25}`,
    ]
    expect other.count(`"ambiguous":true`) == 3
  })
}

test "a family in reverse has a positive spacing, and a ratio only with every amplitude"
    with scenarios {
  (peaks, count, ratio) = each(
    ("680:1 700:1 701:3 690:8", 4, `,"ratio":0.5`),
    ("680:1 700:1 701 690:8", 4, ""),
    ("680:1 700:1 701:3", 3, ""),
  )
  with_sidebands(3, () => {
    watch("ann", "wheel")
    publish("-1800 {peaks}")
    expect receive("ann").lines()[count..] == [
      `{"type":"family","reading":1,"rpm":-1800,"part":"wheel","multiple":1,"spacing_hz":10,`
        + `"sidebands":[-1,1],"unshared":[-1],"rivals":["lay-pinion"]`
        + ratio
        + "}",
    ]
  })
}

test "families follow their reading's peaks, in the order of the parts and then by multiple"
    with scenarios {
  with_sidebands(3, () => {
    watch("cat", "bull-gear wheel")
    _ = send("stand", "peaks 1800 1370 1390 177.66 182.34 680 700\npeaks 1800 690\n")

    heard = receive("cat")
    expect hz_or_type(heard).join(", ")
      == "#1 1370, #1 1390, #1 177.66, #1 182.34, #1 680, #1 700, family, family, family, #2 690"
    expect sidebands_of_families(heard) == [
      "wheel x1 [-1, 1] [-1] lay-pinion",
      "wheel x2 [-1, 1] [-1, 1] ",
      "bull-gear x1 [-1, 1] [-1, 1] ",
    ]
    expect not heard.contains("ratio")
    expect json.parse(heard.lines()[8]).at("spacing_hz").float() == 180.0 / 77.0
  })
}

// A worm on the input shaft drives a wheel of 40 teeth, with 3 sidebands and a tolerance of 1%.
fn worm_drive(teeth: Teeth, highest_multiple: Multiple) -> Text {
  json.encode(Layout {
    input_shaft: "in",
    gears: [
      Gear { name: "worm", shaft: "in", teeth },
      Gear { name: "wheel", shaft: "out", teeth: 40 },
    ],
    meshes: [("worm", "wheel")],
    highest_multiple,
    tolerance_percent: 1,
    sidebands: 3,
  })
}

test "a worm's sidebands overlap its other multiples, and stop above 0 Hz" with scenarios {
  with_train(worm_drive(teeth: 2, highest_multiple: 2), () => {
    watch("ann", "worm")
    expect unexplained_in("600 0 10 30 50 60 70 80") == [0.0, 80.0]

    heard = receive("ann")
    expect match_or_line(heard)[..5] == [
      "10 is x1 band -1 at 10",
      "30 is x1 band 1 at 30",
      "50 is x2 band 1 at 50",
      "60 is x2 band 2 at 60",
      "70 is x2 band 3 at 70",
    ]
    expect heard.lines().size == 7
    expect sidebands_of_families(heard)
      == ["worm x1 [-1, 1] [1] in", "worm x2 [1, 2, 3] [1, 2, 3] "]
  })
}

test "a worm with one tooth has a ratio, though its first lower sideband would be at 0 Hz"
    with scenarios {
  with_train(worm_drive(teeth: 1, highest_multiple: 1), () => {
    watch("ann", "worm")
    publish("600 10:4 20:1 30:1")
    heard = receive("ann")
    expect hz_or_type(heard) == ["#1 10", "#1 20", "#1 30", "family"]
    expect heard.lines()[3]
      == `{"type":"family","reading":1,"rpm":600,"part":"worm","multiple":1,"spacing_hz":10,`
        + `"sidebands":[1,2],"unshared":[1,2],"rivals":[],"ratio":0.5}`
  })
}

test "an engineer gets a gear's families from a watch until an unwatch" with scenarios {
  with_sidebands(3, () => {
    watch("shaft", "layshaft")
    publish("1800 670 680 10")
    expect hz_or_type(send("ann", "watch wheel\n")) == ["watching"]
    expect hz_or_type(send("ann", "peaks 1800 670 680\nunwatch wheel\n"))
      == ["published", "#2 670", "#2 680", "family", "watching"]
    publish("1800 670 680")
    expect receive("ann") == ""
    expect hz_or_type(receive("shaft")) == ["#1 10"]
  })
}

// Publishes a reading, and returns the ratio of its last family for ann.
fn ratio_for(reading: Str) -> F64? {
  publish(reading)
  last = receive("ann").lines().map(line => json.decode<Message>(line)).last()
  some(:family(told)) = last else panic("there's no family")
  told.ratio
}

// The wheel's third multiple is at 2,070 Hz, and the tolerance reaches its sidebands 10 Hz away.
test "a family has no ratio if its multiple can't be told from its sidebands" with scenarios {
  with_sidebands(3, () => {
    watch("ann", "wheel")
    publish("1800 2050:1 2060:4 2070:1 2080:4 2090:1")
    expect match_or_line(receive("ann")) == [
      "2050 is x3 band -2 at 2050",
      "2060 is x3 at 2070",
      "2070 is x3 at 2070",
      "2080 is x3 at 2070",
      "2090 is x3 band 2 at 2090",
      `{"type":"family","reading":1,"rpm":1800,"part":"wheel","multiple":3,"spacing_hz":10,`
        + `"sidebands":[-2,2],"unshared":[],"rivals":["pinion"]}`,
    ]
    expect ratio_for("1800 2050:1 2060:4 2090:1") is none
    expect ratio_for("1800 670:1 680:4 690:1 700:4 710:1") == 10.0
  })
}

test "a multiple's peak loses its ratio just where it begins to fit a sideband" with scenarios {
  with_sidebands(3, () => {
    watch("ann", "wheel")
    expect ratio_for("1800 1360:1 1383.05:4 1400:1") is none
    expect ratio_for("1800 1360:1 1383.04:4 1400:1") == 0.5
    expect ratio_for("-1800 1360:1 1376.85:4 1400:1") is none
    expect ratio_for("-1800 1360:1 1376.86:4 1400:1") == 0.5

    // It needn't be the peak whose amplitude would count.
    expect ratio_for("1800 1360:1 1380:4 1383.05:1 1400:1") is none
  })
}

test "a multiple's peak that's within half a line of a sideband has no ratio" with scenarios {
  with_lines("0.5", 3, () => {
    watch("ann", "bull-gear")
    expect ratio_for("300 29:1 30:4 31:1") == 0.5
    expect ratio_for("300 29:1 30.2:4 31:1") is none
  })
}
