// The latest reports, numbered from 1 in the order that they were published. Publishing only adds
// to the feed, and each connection reads it at its own pace, so nobody waits for a slow client.
must only panic explicitly  // A panic while the feed is edited would end the broker.

import ./reading { Report }

// Twice the weight of the largest report, and thousands of ordinary ones.
pub const default_capacity = 270_000

// It's written out, and not made from Feed's methods, so that callers can rely on its claim.
pub port Published {
  append(take report: Frozen<Report>) -> Int
  drop_oldest() -> Bool
  next_number() readonly -> Int
  look_up(number: Int) readonly -> Lookup
    claim if result is :dropped(oldest_kept) { number < oldest_kept }
}

pub shared type SharedFeed { pub feed: Feed }

pub SharedFeed is Published {
  fn append(edit self, take report: Frozen<Report>) -> Int { @feed.append(report) }
  fn drop_oldest(edit self) -> Bool { @feed.drop_oldest() }
  fn next_number(self) -> Int { @feed.next_number() }
  fn look_up(self, number: Int) -> Lookup { @feed.look_up(number) }
}

type Entry { report: Frozen<Report>, weight: Size }

pub type Feed { capacity: Size, entries: Deque<Entry>, oldest: Size, weight: Int }
  claim @oldest >= 1
  claim every entry in @entries { entry.weight == items_in(entry.report.value) }
  claim @weight == @entries.map(entry => Int(entry.weight)).sum()
  // Its memory is bounded, however much is published and however slow the clients are.
  claim @weight <= @capacity or @entries.size == 1

pub type Lookup = kept(Frozen<Report>) | dropped(oldest_kept: Int) | not_yet

pub fn Feed.new(capacity: Size) -> Feed {
  claim result.next_number() == 1

  Feed { capacity, entries: Deque(), oldest: 1, weight: 0 }
}

pub fn Feed.next_number(self) -> Int { @oldest + @entries.size }

// Adds a report and returns its number. The oldest reports are dropped if it needs their room.
pub fn Feed.append(edit self, take report: Frozen<Report>) -> Int {
  claim result == (old self).next_number() and @next_number() == result + 1
  claim identical(@look_up(result), :kept(report))

  // A number never comes to stand for another report.
  claim every number in @oldest..result { identical(@look_up(number), (old self).look_up(number)) }

  // It drops no more than it has to: the newest report that it dropped wouldn't have fitted.
  claim old @oldest <= @oldest <= result
  claim if @oldest > old @oldest {
    @weight + (old @entries)[@oldest - old @oldest - 1].weight > @capacity
  }

  number = @next_number()
  weight = weigh(report.value)
  while @weight + weight > @capacity {
    if not @drop_oldest() { break }
  }

  @entries.push_back(Entry { report, weight })
  @weight += weight
  number
}

// Gives up the oldest report to free its memory. Returns false if there's none left.
pub fn Feed.drop_oldest(edit self) -> Bool {
  claim result == (old @entries.size > 0)
  claim @oldest == old @oldest + (if result { 1 } else { 0 })
  claim @next_number() == (old self).next_number()
  claim every number in @oldest..@next_number() {
    identical(@look_up(number), (old self).look_up(number))
  }

  dropped = @entries.pop_front() else return false
  @weight -= dropped.weight
  @oldest += 1
  true
}

pub fn Feed.look_up(self, number: Int) -> Lookup {
  claim (result is :not_yet) == (number >= @next_number())
  claim if result is :dropped(oldest_kept) { number < oldest_kept and oldest_kept == @oldest }

  if number < @oldest { return :dropped(@oldest) }
  entry = @entries.get(number - @oldest) else return :not_yet
  :kept(entry.report)
}

spec fn items_in(report: Report) -> Int {
  1 + report.findings.size + report.findings.sum(finding => finding.explanations.size)
}

// Counts the report, its peaks and their explanations, which each take a similar amount of memory.
// Families aren't counted, since there's at most one for every two explanations.
fn weigh(report: Report) -> Size {
  claim result == items_in(report)

  var weight: Size = 1
  for finding in report.findings {
    weight =
      Size.of(weight + 1 + finding.explanations.size) else panic("what's counted is in memory")
  }

  weight
}
