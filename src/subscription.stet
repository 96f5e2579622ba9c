// The parts that one connection watches, and how far it has read the feed.
import server/listener
import ./feed { Lookup, Published }
import ./protocol { Gap, Message, Refusal, WatchList }
import ./routing { owed, tells }
import ./train { Train }

// `catch_up` has to come just before a change to what's watched, so that the change only applies to
// readings that come after it. talk.stet claims that it does.
pub type Subscription { watched: Set<Text> = Set(), next_reading: Int = 1 }

pub fn Subscription.new() -> Subscription {
  claim result.watched.is_empty()

  Subscription {}
}

pub fn Subscription.watch(edit self, parts: [Text], gearbox: Train) fails Refusal {
  claim @next_reading == old @next_reading
  claim fails == parts.any(part => not gearbox.parts.has(part))
  claim every part: Text {
    @watched.has(part) == ((old @watched).has(part) or (succeeds and parts.has(part)))
  }

  check_known(parts, gearbox)
  @watched.extend(parts)
}

pub fn Subscription.unwatch(edit self, parts: [Text], gearbox: Train) fails Refusal {
  claim @next_reading == old @next_reading
  claim fails == parts.any(part => not gearbox.parts.has(part))
  claim every part: Text {
    @watched.has(part) == ((old @watched).has(part) and not (succeeds and parts.has(part)))
  }

  check_known(parts, gearbox)
  @watched.retain(part => not parts.has(part))
}

fn check_known(parts: [Text], gearbox: Train) fails Refusal {
  if parts.first_where(part => not gearbox.parts.has(part)) is some(unknown) {
    fail Refusal { code: :unknown_part, message: "no part is named {unknown}" }
  }
}

pub fn Subscription.watch_list(self) -> Message { :watching(WatchList { parts: @watched.keys() }) }

pub fn Subscription.is_behind(self) -> Bool {
  claim result
    == (not @watched.is_empty()
      and any Published.next_number() returned end { @next_reading < end })
  claim @watched.is_empty() or Published.next_number called

  not @watched.is_empty() and @next_reading < Published.next_number()
}

// Sends the watched peaks of the readings that have been published so far. It leaves those that
// arrive meanwhile for the next call, so that a busy stand can't keep a command waiting.
pub fn Subscription.catch_up(edit self, edit connection: listener.Connection) {
  claim identical(@watched, old @watched)
  claim Published.next_number.calls.size <= 1

  // It carries on from where it stopped, and neither skips a reading nor goes back to one.
  claim before deliver(_, number, end, watched) {
    last Published.next_number returned end
      and number < end
      and identical(watched, old @watched)
      and not watched.is_empty()
      and if deliver called { last deliver returned number } else { number == old @next_reading }
  }

  claim never uses protocol.send except [deliver]

  // It gets to the end, and only jumps there if nothing is watched. The end never really moves
  // back, as Feed's claims show, but a proof doesn't know that of a port's answers.
  claim if succeeds {
    last Published.next_number returned end and (@next_reading == end or end < old @next_reading)
  }

  claim if succeeds and not @watched.is_empty() {
    if deliver called {
      last deliver returned next and next == @next_reading
    } else {
      @next_reading == old @next_reading
    }
  }

  end = Published.next_number()
  if @watched.is_empty() { @next_reading = end }
  while @next_reading < end {
    @next_reading = deliver(edit connection, @next_reading, end, @watched)
  }
}

// Sends the watched peaks of one reading, or else says which readings before `end` are gone,
// starting with that one. Returns the number of the next reading to deliver.
fn deliver(edit connection: listener.Connection, number: Int, end: Int, watched: Set<Text>) -> Int {
  proved require number < end
  claim before Published.look_up(asked) { asked == number and not Published.look_up called }

  // A send can wait for as long as the client likes. Nothing is sent from a report that was kept
  // through such a wait, so a slow client can't keep one in memory after it has left the feed.
  claim before protocol.send(_, _) {
    after protocol.send returned _ { Published.look_up called }
  }

  // Each message is the next one that's due, and none is left out.
  claim before protocol.send(_, message) {
    last Published.look_up returned found
      and is_due(message, protocol.send.calls.size, found, number, end, watched)
  }

  claim if succeeds {
    protocol.send never failed
      and last Published.look_up returned found
      and protocol.send.calls.size == count_due(found, watched)
      and result
        == (if found is :dropped(oldest_kept) { min(oldest_kept, end) } else { number + 1 })
  }

  claim if succeeds { number < result <= end }

  match Published.look_up(number) {
    :kept(report) => {
      for at, finding in report.findings {
        invariant protocol.send.calls.size == routing.owed_before(at, report.value, watched).size

        proof routing.owed_in_order(at, report.value, watched)
        notice = routing.notice(number, report.rpm, finding, watched) else continue
        protocol.send(edit connection, :peak(notice))
      }

      number + 1
    }
    :dropped(oldest_kept) => {
      gap = Gap { first_reading: number, last_reading: min(oldest_kept, end) - 1 }
      protocol.send(edit connection, :missed(gap))
      gap.last_reading + 1
    }
    :not_yet => panic("every reading before the end has been published")
  }
}

spec fn count_due(found: Lookup, watched: Set<Text>) -> Int {
  if found is :kept(report) { owed(report.value, watched).size } else { 1 }
}

// Whether `message` is the one that follows the first `sent` for this reading.
spec fn is_due(
  message: Message,
  sent: Int,
  found: Lookup,
  number: Int,
  end: Int,
  watched: Set<Text>,
) -> Bool {
  match found {
    :kept(report) => message is :peak(told)
      and owed(report.value, watched).get(sent) is some(at)
      and report.findings.get(at) is some(finding)
      and tells(told, number, report.rpm, finding, watched)
    :dropped(oldest_kept) => message is :missed(gap)
      and sent == 0
      and gap.first_reading == number
      and gap.last_reading + 1 == min(oldest_kept, end)
    :not_yet => false
  }
}
