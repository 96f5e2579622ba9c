import ./reading { Finding }

// Its weight is one more than its number of peaks.
fn report_at(rpm: Int, peak_count: Size) -> Frozen<Report> {
  findings = List.filled(peak_count, Finding { hz: 1.0, amplitude: none, explanations: [] })
  Frozen.of(Report { rpm: F64(rpm), findings })
}

type PeakCount = Int where 0 <= it <= 12

test "it keeps as many of the latest reports as fit, and always the newest" (
  counts: List<PeakCount>,
) {
  var feed = Feed(10)
  for at, count in counts { expect feed.append(report_at(at, count)) == at + 1 }

  expect feed.look_up(counts.size + 1) is :not_yet
  for at in 0..counts.size {
    if at == counts.size - 1 or counts[at..].sum(count => count + 1) <= 10 {
      expect feed.look_up(at + 1) is :kept(report) and report.rpm == F64(at)
    } else {
      :dropped(oldest) = feed.look_up(at + 1) else panic("it was kept")
      expect feed.look_up(oldest) is :kept(_) and feed.look_up(oldest - 1) is :dropped(_)
    }
  }
}

test "dropping the oldest reports frees their room, and the numbers carry on" {
  var feed = Feed(10)
  for rpm in 0..2 { _ = feed.append(report_at(rpm, 4)) }

  expect feed.drop_oldest()
  expect feed.look_up(1) is :dropped(2) and feed.look_up(2) is :kept(_)
  expect feed.drop_oldest() and not feed.drop_oldest()
  expect feed.look_up(2) is :dropped(3) and feed.look_up(3) is :not_yet

  expect feed.append(report_at(2, 4)) == 3 and feed.append(report_at(3, 4)) == 4
  expect feed.look_up(3) is :kept(_)
}
