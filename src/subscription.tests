import ./feed { Feed, SharedFeed }
import ./reading { Explanation, Finding, Report }

// Each peak's frequency is its position, and it fits the wheel or else the pinion.
fn report_of(fits_wheel: [Bool]) -> Frozen<Report> {
  findings = List.filled_by(fits_wheel.size, at => {
    part = if fits_wheel[at] { "wheel" } else { "pinion" }
    explanations: List<Explanation> = [Explanation { part, multiple: 1, predicted_hz: F64(at) }]
    Finding { hz: F64(at), amplitude: none, explanations }
  })

  Frozen.of(Report { rpm: 1800.0, findings })
}

type Peaks = List<Bool> where it.size <= 8
type Count = Int where 1 <= it <= 8

test "a reading that leaves the feed partway is missed only if some of its peaks weren't sent" (
  fits_wheel: Peaks,
  sent_before_drop: Count,
) with Published = SharedFeed { feed: Feed(100) } {
  _ = Published.append(report_of(fits_wheel))
  var position = start_of(1), heard = List<Text>()
  while position.reading < 2 {
    step = next_step(position, 2, Set.of([Text("wheel")]))
    match step.message {
      some(:peak(told)) => heard.push("{told.hz}")
      some(other) => heard.push(other.line())
      none => {}
    }

    position = step.next
    if heard.size == sent_before_drop { _ = Published.drop_oldest() }
  }

  var expected = List<Text>()
  for at, is_wheel in fits_wheel {
    if is_wheel { expected.push("{at}") }
  }

  if expected.size > sent_before_drop {
    expected.truncate(sent_before_drop)
    expected.push(`{"type":"missed","first_reading":1,"last_reading":1}` + "\n")
  }

  expect heard == expected
}
