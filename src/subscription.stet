// The parts that one connection watches, and how far it has read the feed.
import server/listener
import ./feed { Published }
import ./protocol { Gap, Message, Refusal, WatchList }
import ./reading { Report }
import ./routing
import ./train { Train }

// Call `catch_up` just before changing what's watched, so that the change only applies to readings
// that come after it.
pub type Subscription { watched: Set<Text> = Set(), next_reading: Int = 1 }

pub fn Subscription.new() -> Subscription { Subscription {} }

pub fn Subscription.watch(edit self, parts: [Text], gearbox: Train) fails Refusal {
  claim fails == parts.any(part => not gearbox.parts.has(part))
  claim every part: Text {
    @watched.has(part) == ((old @watched).has(part) or (succeeds and parts.has(part)))
  }

  check_known(parts, gearbox)
  @watched.extend(parts)
}

pub fn Subscription.unwatch(edit self, parts: [Text], gearbox: Train) fails Refusal {
  claim fails == parts.any(part => not gearbox.parts.has(part))
  claim every part: Text {
    @watched.has(part) == ((old @watched).has(part) and not (succeeds and parts.has(part)))
  }

  check_known(parts, gearbox)
  @watched.retain(part => not parts.has(part))
}

fn check_known(parts: [Text], gearbox: Train) fails Refusal {
  if parts.first_where(part => not gearbox.parts.has(part)) is some(unknown) {
    fail Refusal { code: :unknown_part, message: "no part is named {unknown}" }
  }
}

pub fn Subscription.watch_list(self) -> Message { :watching(WatchList { parts: @watched.keys() }) }

pub fn Subscription.is_behind(self) -> Bool {
  not @watched.is_empty() and @next_reading < Published.next_number()
}

// Sends the watched peaks of the readings that have been published so far. It leaves those that
// arrive meanwhile for the next call, so that a busy stand can't keep a command waiting.
pub fn Subscription.catch_up(edit self, edit connection: listener.Connection) {
  end = Published.next_number()
  if @watched.is_empty() { @next_reading = end }
  while @next_reading < end {
    match Published.look_up(@next_reading) {
      :kept(report) => {
        @send_notices(edit connection, report.value)
        @next_reading += 1
      }
      :dropped(oldest_kept) => {
        gap = Gap { first_reading: @next_reading, last_reading: min(oldest_kept, end) - 1 }
        connection.send(Message.missed(gap).line())
        @next_reading = gap.last_reading + 1
      }
      :not_yet => panic("every reading before the end has been published")
    }
  }
}

fn Subscription.send_notices(self, edit connection: listener.Connection, report: Report) {
  for finding in report.findings {
    notice = routing.notice(@next_reading, report.rpm, finding, @watched) else continue
    connection.send(Message.peak(notice).line())
  }
}
