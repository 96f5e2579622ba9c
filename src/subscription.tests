import ./family { Family }
import ./feed { Feed, SharedFeed }
import ./gearboxes { two_stage }
import ./reading { Explanation, Finding }
import ./train { PartName }

fn gear(is_wheel: Bool) -> PartName {
  Frozen.of(Text(if is_wheel { "wheel" } else { "pinion" }))
}

// Each peak's frequency is its position, and so is each family's multiple. Each is the wheel's or
// else the pinion's.
fn report_of(peaks: [Bool], families: [Bool]) -> Frozen<Report> {
  findings = List.filled_by(peaks.size, at => {
    one = Explanation { part: gear(peaks[at]), multiple: 1, predicted_hz: F64(at) }
    Finding { hz: F64(at), amplitude: none, explanations: [one] }
  })

  Frozen.of(Report {
    rpm: 1800.0,
    findings,
    families: List.filled_by(families.size, at => Family {
      part: gear(families[at]),
      multiple: at,
      turning_hz: 10.0,
      members: [],
      is_blurred: false,
    }),
  })
}

type Items = List<Bool> where it.size <= 8
type Count = Int where 1 <= it <= 16

test "a reading that leaves the feed partway is missed only if some of its items weren't sent" (
  peaks: Items,
  families: Items,
  sent_before_drop: Count,
) with Published = SharedFeed { feed: Feed(100) } {
  _ = Published.append(report_of(peaks, families))
  var position = start_of(1), heard = List<Text>()
  while position.reading < 2 {
    step = next_step(position, 2, Set.of([Text("wheel")]), Train(two_stage()))
    match step.message {
      some(:peak(told)) => heard.push("{told.hz}")
      some(:family(told)) => heard.push("family {told.multiple}")
      some(other) => heard.push(other.line())
      none => {}
    }

    position = step.next
    if heard.size == sent_before_drop { _ = Published.drop_oldest() }
  }

  var expected = List<Text>()
  for at, is_wheel in peaks {
    if is_wheel { expected.push("{at}") }
  }

  for at, is_wheel in families {
    if is_wheel { expected.push("family {at}") }
  }

  if expected.size > sent_before_drop {
    expected.truncate(sent_before_drop)
    expected.push(`{"type":"missed","first_reading":1,"last_reading":1}` + "\n")
  }

  expect heard == expected
}
