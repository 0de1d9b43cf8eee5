// Tucked spans may overlap, so a row that's sorted by their starts has their ends in any order.
// This indexes those ends, so that the spans that are still running are counted without visiting
// each.

import ./entry { Entry, reach_at }

// How many tucked spans end after some time. `next_end` is the earliest of their ends, or the last
// time of all if there are none.
pub data Running { count: Size = 0, next_end: Int = Int.max_value() }

// The latest end of an entry and those before it, and how many of them are tucked.
type Totals { reach: Int, tucked: Size }

const fan_out = 32

// The ends of the tucked spans among some entries, in order. batches[i] stops before entry
// (i + 1) * fan_out, and its length is the greatest power of `fan_out` that divides that. So any
// range is made of a few batches of each length, and a few single entries.
type Batch { from: Size, ends: List<Int> }

pub type Ends { totals: List<Totals>, batches: List<Batch> }

pub fn Ends.new(entries: [Entry]) -> Ends {
  claim result.are_of(entries)

  var totals = List<Totals>(), reach = Int.min_value(), tucked = 0
  totals.reserve(entries.size)
  for entry in entries {
    reach = max(reach, entry.end)
    tucked += Int(entry.is_tucked)
    totals.push(Totals { reach, tucked })
  }

  batches = List.filled_by(entries.size / fan_out, at => Batch.new(entries, (at + 1) * fan_out))
  Ends { totals, batches }
}

pub fn Ends.reach(self, at: Size) -> Int { @totals[at].reach }

pub fn Ends.tucked_before(self, at: Size) -> Size {
  if at == 0 { 0 } else { @totals[at - 1].tucked }
}

// Finds the tucked spans among the entries from..to that end after a time.
pub fn Ends.running_at(self, time: Int, entries: [Entry], from: Size, to: Size) -> Running {
  proved require @are_of(entries) and from <= to <= entries.size
  claim result.is_of(entries[from..to], time)

  var running = Running {}, at = to
  while at > from and @reach(at - 1) > time {
    invariant from <= at <= to and running.is_of(entries[at..to], time)

    if at % fan_out == 0 and @batches[at / fan_out - 1].from >= from {
      batch = @batches[at / fan_out - 1]
      proof batch_stands_in(batch, entries, at, to, time)
      running.add_after(time, batch.ends)
      at = batch.from
    } else {
      at -= 1
      if entries[at].is_tucked { running.add_after(time, [entries[at].end]) }
    }
  }

  running
}

fn Batch.new(entries: [Entry], to: Size) -> Batch {
  proved require 0 < to <= entries.size
  claim result.is_of(entries, to)

  var length = 1
  while to % (length * fan_out) == 0 { length *= fan_out }

  var ends =
    entries[to - length..to].filter_map(entry => if entry.is_tucked { entry.end } else { none })
  ends.sort_by_int(end => end)
  Batch { from: to - length, ends }
}

fn Running.add_after(edit self, time: Int, ends: [Int]) {
  proved require ends.is_sorted()
  proved require @count + ends.size <= 1 << 56  // `count` is a Size, and this is the greatest.
  claim @count == old @count + ends.count(end => end > time)
  claim @next_end == old @next_end or time < @next_end < old @next_end
  claim every end in ends { end <= time or @next_end <= end }

  // Most batches are long over, and need no search.
  if ends.last() is some(last) and last > time {
    ended = ends.partition_point(end => end <= time)
    @count += ends.size - ended
    @next_end = min(@next_end, ends[ended])
  }
}

// The claims above are written in these terms.

pub spec fn count_running(entries: [Entry], time: Int) -> Int {
  entries.count(entry => entry.is_tucked and entry.end > time)
}

pub spec fn Running.is_of(self, entries: [Entry], time: Int) -> Bool {
  @count == count_running(entries, time)
    and (@next_end > time or @next_end == Int.max_value())
    and every entry in entries {
      if entry.is_tucked and entry.end > time { @next_end <= entry.end }
    }
}

pub spec fn Ends.are_of(self, entries: [Entry]) -> Bool {
  @totals.size == entries.size
    and @batches.size == entries.size / fan_out
    and (every at, totals in @totals { totals.are_of(entries, at) })
    and every at, batch in @batches { batch.is_of(entries, (at + 1) * fan_out) }
}

spec fn Totals.are_of(self, entries: [Entry], at: Int) -> Bool {
  0 <= at < entries.size
    and @reach == reach_at(entries, at)
    and @tucked == entries[..at + 1].count(entry => entry.is_tucked)
}

spec fn Batch.is_of(self, entries: [Entry], to: Int) -> Bool {
  @from < to <= entries.size
    and @ends.is_sorted()
    and is_permutation(
      @ends,
      entries[@from..to].filter(entry => entry.is_tucked).map(entry => entry.end),
    )
}

// A batch's ends give the same answers as its entries would.
proof fn batch_stands_in(batch: Batch, entries: [Entry], at: Int, to: Int, time: Int) {
  require batch.is_of(entries, at), at <= to <= entries.size

  claim count_running(entries[batch.from..to], time)
    == batch.ends.count(end => end > time) + count_running(entries[at..to], time)
  claim batch.ends.size <= at - batch.from
  claim every i in batch.from..at {
    if entries[i].is_tucked { batch.ends.has(entries[i].end) }
  }
}
