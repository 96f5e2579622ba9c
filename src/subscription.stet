// The parts that one connection watches, and how far it has read the feed. A subscription keeps the
// pacer told of both.
import server/listener
import ./feed { Lookup, Published }
import ./family { describes }
import ./outlet
import ./pace { Client, Pace }
import ./protocol { Gap, Message, Refusal, WatchList }
import ./reading { Report }
import ./routing { is_first_owed, is_owed, owes_none, tells }
import ./train { Train }

// `catch_up` has to come just before a change to what's watched, so that the change only applies to
// readings that come after it. talk.stet claims that it does.
pub type Subscription {
  pub readonly client: Client,
  watched: Set<Text> = Set(),
  next_reading: Int = 1,
}

pub fn Subscription.new(client: Client) -> Subscription {
  claim result.watched.is_empty()

  Subscription { client }
}

// A watcher's messages go straight to its socket. So before a client becomes one, this sends any
// replies that the listener is holding back, and skips the readings that are published meanwhile.
pub fn Subscription.prepare_to_watch(edit self, edit connection: listener.Connection) {
  claim identical(@watched, old @watched)
  claim if not @watched.is_empty() { @next_reading == old @next_reading }
  claim if succeeds and @watched.is_empty() {
    last Published.next_number returned end and @next_reading == end
  }

  if not @watched.is_empty() { return }
  connection.flush()
  @next_reading = Published.next_number()
}

pub fn Subscription.watch(edit self, parts: [Text], gearbox: Train) fails Refusal {
  claim @next_reading == old @next_reading
  claim fails == parts.any(part => not gearbox.parts.has(part))
  claim every part: Text {
    @watched.has(part) == ((old @watched).has(part) or (succeeds and parts.has(part)))
  }

  check_known(parts, gearbox)
  @watched.extend(parts)
  if not @watched.is_empty() { Pace.add_watcher(@client) }
}

pub fn Subscription.unwatch(edit self, parts: [Text], gearbox: Train) fails Refusal {
  claim @next_reading == old @next_reading
  claim fails == parts.any(part => not gearbox.parts.has(part))
  claim every part: Text {
    @watched.has(part) == ((old @watched).has(part) and not (succeeds and parts.has(part)))
  }

  check_known(parts, gearbox)
  @watched.retain(part => not parts.has(part))
  if @watched.is_empty() { Pace.forget_watcher(@client) }
}

fn check_known(parts: [Text], gearbox: Train) fails Refusal {
  if parts.first_where(part => not gearbox.parts.has(part)) is some(unknown) {
    fail Refusal { code: :unknown_part, message: "no part is named {unknown}" }
  }
}

pub fn Subscription.watch_list(self) -> Message { :watching(WatchList { parts: @watched.keys() }) }

pub fn Subscription.is_behind(self) -> Bool {
  claim result
    == (not @watched.is_empty()
      and any Published.next_number() returned end { @next_reading < end })
  claim @watched.is_empty() or Published.next_number called

  not @watched.is_empty() and @next_reading < Published.next_number()
}

// Sends the watched peaks and families of the readings that have been published so far. It leaves
// those that arrive meanwhile for the next call, so that a busy stand can't keep a command waiting.
pub fn Subscription.catch_up(edit self, edit connection: listener.Connection, gearbox: Train) {
  claim identical(@watched, old @watched)
  claim Published.next_number.calls.size <= 1

  // It carries on from where it stopped, and neither skips an item nor goes back to one.
  claim before deliver(_, _, from, end, watched, used) {
    last Published.next_number returned end
      and from.reading < end
      and identical(watched, old @watched)
      and identical(used, gearbox)
      and not watched.is_empty()
      and if deliver called {
        last deliver returned from
      } else {
        from == start_of(old @next_reading)
      }
  }

  claim never uses outlet.send except [deliver]

  // It gets to the end, and only jumps there if nothing is watched. The end never really moves
  // back, as Feed's claims show, but a proof doesn't know that of a port's answers.
  claim if succeeds {
    last Published.next_number returned end and (@next_reading == end or end < old @next_reading)
  }

  claim if succeeds and not @watched.is_empty() {
    if deliver called {
      last deliver returned next and next == start_of(@next_reading)
    } else {
      @next_reading == old @next_reading
    }
  }

  end = Published.next_number()
  if @watched.is_empty() { @next_reading = end }
  var position = start_of(@next_reading)
  while position.reading < end {
    next = deliver(edit connection, @client, position, end, @watched, gearbox)
    finished = next.reading - position.reading
    if finished > 0 { Pace.note_sent(@client, finished, next.reading - 1) }
    position = next
  }

  @next_reading = position.reading
}

// A reading's number, and how many of its items (its peaks and then its families) have been dealt
// with.
type Position { reading: Int, item: Size }

fn start_of(reading: Int) -> Position { Position { reading, item: 0 } }

// The message that's due at a position, if there is one, and where to carry on after it.
type Step { message: Message?, next: Position }

// Sends the message that's due at `from`, if there is one, and returns where to carry on.
fn deliver(
  edit connection: listener.Connection,
  client: Client,
  from: Position,
  end: Int,
  watched: Set<Text>,
  gearbox: Train,
) -> Position {
  proved require from.reading < end
  claim before Published.look_up(asked) { asked == from.reading and not Published.look_up called }

  // It sends the message that's due, once, and no other.
  claim before outlet.send(_, _, message) {
    last Published.look_up returned found
      and is_due(message, found, from, end, watched, gearbox)
      and not outlet.send called
  }

  claim if succeeds {
    outlet.send never failed
      and last Published.look_up returned found
      and (outlet.send called) == has_message(found, from, watched)
      and follows(result, found, from, end, watched)
  }

  claim if succeeds { result.reading < end or result == start_of(end) }

  step = next_step(from, end, watched, gearbox)
  if step.message is some(message) { outlet.send(edit connection, client, message) }
  step.next
}

// The step owns its message, and mustn't hold the report, since it's kept while the client is slow.
fn next_step(from: Position, end: Int, watched: Set<Text>, gearbox: Train) -> Step uses Published {
  proved require from.reading < end
  claim before Published.look_up(asked) { asked == from.reading and not Published.look_up called }
  claim last Published.look_up returned found
    and (result.message is not none) == has_message(found, from, watched)
    and (if result.message is some(message) { is_due(message, found, from, end, watched, gearbox) })
    and follows(result.next, found, from, end, watched)
  claim result.next.reading < end or result.next == start_of(end)

  number = from.reading
  match Published.look_up(number) {
    :kept(report) => {
      at = routing.first_owed(from.item, report.value, watched)
        else return Step { message: none, next: start_of(number + 1) }

      // Looking ahead means that a reading that was sent in full is never reported as missed.
      next = match routing.first_owed(at + 1, report.value, watched) {
        some(item) => Position { reading: number, item }
        none => start_of(number + 1)
      }

      Step { message: message_at(at, number, report.value, watched, gearbox), next }
    }
    :dropped(oldest_kept) => {
      gap = Gap { first_reading: number, last_reading: min(oldest_kept, end) - 1 }
      Step { message: :missed(gap), next: start_of(gap.last_reading + 1) }
    }
    :not_yet => panic("every reading before the end has been published")
  }
}

fn message_at(
  at: Size,
  number: Int,
  report: Report,
  watched: Set<Text>,
  gearbox: Train,
) -> Message {
  claim tells_item(result, at, number, report, watched, gearbox)

  if at >= report.findings.size {
    return :family(report.families[at - report.findings.size].notice(number, report, gearbox))
  }

  notice = routing.notice(number, report.rpm, report.findings[at], watched)
    else panic("a peak that's owed fits a watched part")
  :peak(notice)
}

spec fn tells_item(
  message: Message,
  at: Int,
  number: Int,
  report: Report,
  watched: Set<Text>,
  gearbox: Train,
) -> Bool {
  if report.findings.get(at) is some(finding) {
    message is :peak(told) and tells(told, number, report.rpm, finding, watched)
  } else {
    message is :family(told)
      and report.families.get(at - report.findings.size) is some(one)
      and describes(told, number, one, report, gearbox)
  }
}

spec fn has_message(found: Lookup, from: Position, watched: Set<Text>) -> Bool {
  if found is :kept(report) { not owes_none(from.item, report.value, watched) } else { true }
}

// Whether `message` tells of the first item that's owed from `from` on, or of the readings before
// `end` that are gone.
spec fn is_due(
  message: Message,
  found: Lookup,
  from: Position,
  end: Int,
  watched: Set<Text>,
  gearbox: Train,
) -> Bool {
  match found {
    :kept(report) => any at in 0..report.item_count() {
      is_first_owed(at, from.item, report.value, watched)
        and tells_item(message, at, from.reading, report.value, watched, gearbox)
    }
    :dropped(oldest_kept) => message is :missed(gap)
      and gap.first_reading == from.reading
      and gap.last_reading + 1 == min(oldest_kept, end)
    :not_yet => false
  }
}

// Whether `next` is the second item that's owed from `from` on, or else the start of the next
// reading that hasn't been dealt with.
spec fn follows(
  next: Position,
  found: Lookup,
  from: Position,
  end: Int,
  watched: Set<Text>,
) -> Bool {
  match found {
    :kept(report) => if next.reading == from.reading {
      any at in 0..report.item_count() {
        is_first_owed(at, from.item, report.value, watched)
          and is_first_owed(next.item, at + 1, report.value, watched)
      }
    } else {
      next == start_of(from.reading + 1) and every at in from.item..report.item_count() {
        if is_owed(at, report.value, watched) { owes_none(at + 1, report.value, watched) }
      }
    }
    :dropped(oldest_kept) => next == start_of(min(oldest_kept, end))
    :not_yet => false
  }
}
