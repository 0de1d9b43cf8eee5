// Tucked spans may overlap, so a row that's sorted by their starts has their ends in any order.
// This indexes those ends, so that the spans that are still running are counted without visiting
// each.

import ./entry { Entry, reach_at }

// How many tucked spans have ended by some time, and how many end later. `next_end` is the earliest
// of those later ends, or the last time of all if there are none.
pub data Tally { ended: Size = 0, running: Size = 0, next_end: Int = Int.max_value() }

const fan_out = 32

// The ends of the tucked spans among some entries, in order. batches[i] stops before entry
// (i + 1) * fan_out, and its length is the greatest power of `fan_out` that divides that. So any
// range is made of a few batches of each length, and a few single entries.
type Batch { from: Size, ends: List<Int> }

pub type Ends { pub readonly reaches: List<Int>, batches: List<Batch> }

pub fn Ends.new(entries: [Entry]) -> Ends {
  claim result.are_of(entries)

  var reaches = entries.map(entry => entry.end)
  for at in 1..entries.size { reaches[at] = max(reaches[at - 1], entries[at].end) }

  batches = List.filled_by(entries.size / fan_out, at => Batch.new(entries, (at + 1) * fan_out))
  Ends { reaches, batches }
}

// Tallies the tucked spans among the entries from..to.
pub fn Ends.tally(self, entries: [Entry], from: Size, to: Size, time: Int) -> Tally {
  proved require @are_of(entries) and from <= to <= entries.size
  claim result.is_of(entries[from..to], time)

  var tally = Tally {}, at = to
  while at > from {
    invariant from <= at <= to and tally.is_of(entries[at..to], time)

    if at % fan_out == 0 and @batches[at / fan_out - 1].from >= from {
      batch = @batches[at / fan_out - 1]
      tally.add(batch.ends, time)
      at = batch.from
    } else {
      at -= 1
      if entries[at].is_tucked { tally.add([entries[at].end], time) }
    }
  }

  tally
}

fn Batch.new(entries: [Entry], to: Size) -> Batch {
  proved require 0 < to <= entries.size
  claim result.is_of(entries, to)

  var length = 1
  while to % (length * fan_out) == 0 { length *= fan_out }

  var ends =
    entries[to - length..to].filter_map(entry => if entry.is_tucked { entry.end } else { none })
  ends.sort_by_int(end => end)
  Batch { from: to - length, ends }
}

fn Tally.add(edit self, ends: [Int], time: Int) {
  proved require ends.is_sorted()

  // Most batches are long over, and need no search.
  ended = if ends.last() is some(last) and last <= time {
    ends.size
  } else {
    ends.partition_point(end => end <= time)
  }

  @ended += ended
  @running += ends.size - ended
  if ends.get(ended) is some(end) { @next_end = min(@next_end, end) }
}

// The claims above are written in these terms.

pub spec fn Tally.is_of(self, entries: [Entry], time: Int) -> Bool {
  @ended == entries.count(entry => entry.is_tucked and entry.end <= time)
    and @running == entries.count(entry => entry.is_tucked and entry.end > time)
    and (@next_end > time or @next_end == Int.max_value())
    and every entry in entries {
      if entry.is_tucked and entry.end > time { @next_end <= entry.end }
    }
}

pub spec fn Ends.are_of(self, entries: [Entry]) -> Bool {
  @reaches.size == entries.size
    and @batches.size == entries.size / fan_out
    and (every at, reach in @reaches { reach == reach_at(entries, at) })
    and every at, batch in @batches { batch.is_of(entries, (at + 1) * fan_out) }
}

spec fn Batch.is_of(self, entries: [Entry], to: Int) -> Bool {
  @from < to <= entries.size
    and @ends.is_sorted()
    and is_permutation(
      @ends,
      entries[@from..to].filter(entry => entry.is_tucked).map(entry => entry.end),
    )
}
