// The spans of one row, indexed so that a run of slivers is counted without visiting each of them.
// Here a tucked span counts as a sliver, however long it is.

part proofs/row

import ./ends { Ends, Running, count_running }
import ./entry { Entry, reach_at }
import ./view { Scale, Width, time_between }

// The entries from..to of a row: either one that's wide enough to see, or slivers that are merged.
pub data Run { from: Size, to: Size, is_bar: Bool } where from < to

// An entry's spread is its length unless it's tucked, or the gap before it if that's longer. A run
// of slivers stops at the first spread that's wide enough to see. To find it quickly, `peaks` is a
// Fenwick tree: peaks[i] is the greatest spread among the stride(i) entries that begin at i. Only a
// row that has tucked spans needs `ends`.
pub type Row { pub readonly entries: List<Entry>, peaks: List<u64>, ends: Box<Ends>? }
  claim is_in_order(@entries) and is_indexed(@entries, @ends)
  claim @peaks.size == @entries.size and every at, peak in @peaks { is_peak(@entries, at, peak) }

pub fn Row.new(take entries: List<Entry>) -> Row {
  proved require are_apart(entries)
  claim is_permutation(result.entries, old entries)
  claim result.entries.all_distinct(entry => entry.span)

  entries.sort_by(entry => (entry.start, entry.end))
  ends = if entries.any(entry => entry.is_tucked) { some(Box.of(Ends.new(entries))) } else { none }
  peaks = peaks_of(entries, ends)
  Row { entries, peaks, ends }
}

pub fn Row.has_tucked(self) -> Bool { @ends is not none }

// Returns the latest end of an entry and those before it.
pub fn Row.reach(self, at: Size) -> Int {
  proved require at < @entries.size
  claim result == reach_at(@entries, at)

  reach_of(@entries, @ends, at)
}

// Returns when the last of its spans ends, or none if it has none.
pub fn Row.end(self) -> Int? {
  if @entries.is_empty() { none } else { @reach(@entries.size - 1) }
}

// Finds the tucked spans among the entries from..to that end after a time.
pub fn Row.running_at(self, time: Int, from: Size, to: Size) -> Running {
  proved require from <= to <= @entries.size
  claim result.is_of(@entries[from..to], time) and result.count <= to - from

  if @ends is some(ends) { ends.running_at(time, @entries, from, to) } else { Running {} }
}

// Returns the latest end among the entries from..to. This visits each, if the row has tucked spans.
pub fn Row.latest_end(self, from: Size, to: Size) -> Int {
  proved require from < to <= @entries.size
  claim every at in from..to { @entries[at].end <= result }
  claim any at in from..to { @entries[at].end == result }

  var latest = @entries[to - 1].end
  if @ends is not none {
    for at in from..to { latest = max(latest, @entries[at].end) }
  }

  latest
}

// Counts those of the entries from..to that are too early for a window that starts at this time.
// The first of them mustn't be. Any that are then overlap it, and so are tucked.
pub fn Row.count_too_early(self, from: Size, to: Size, time: Int) -> Size {
  proved require from < to <= @entries.size and not @entries[from].is_too_early_for(time)
  claim result == @entries[from..to].count(entry => entry.is_too_early_for(time))

  if @entries[from].start >= time { return 0 }
  begun = @entries[from..to].partition_point(entry => entry.start < time)
  proof only_tucked_are_too_early(@entries, from, from + begun, to, time)
  @count_tucked(from, from + begun) - @running_at(time, from, from + begun).count
}

pub fn Row.count_tucked(self, from: Size, to: Size) -> Size {
  proved require from <= to <= @entries.size
  claim result == @entries[from..to].count(entry => entry.is_tucked)

  if @ends is some(ends) { ends.tucked_before(to) - ends.tucked_before(from) } else { 0 }
}

// Splits the entries that are in the window into runs, from left to right.
pub fn Row.runs(self, scale: Scale, min_bar_width: Width) -> List<Run> {
  // Every span in the window is in exactly one run.
  claim every at, entry in @entries {
    if entry.is_in_window(scale) { runs_holding(result, at) == 1 }
  }

  // The only other spans in a run are those that ended before the window, while its first went on.
  claim every run in result { keeps_to_window(run, @entries, scale) }

  // A span that's wide enough to see is never merged, and a sliver is never a bar.
  claim every run in result { is_right_kind(run, @entries, scale, min_bar_width) }

  // The runs follow each other, and slivers merge unless a bar or a visible gap is between them.
  claim every at in 1..result.size { result[at - 1].to == result[at].from }
  claim every at in 1..result.size { is_clear(@entries, result[at].from) }
  claim every run in result {
    run.is_bar or is_longest_run(run, @entries, scale, min_bar_width)
  }

  // However many spans there are, there are few runs.
  claim result.size <= 2 * (scale.width / min_bar_width) + 3

  visible_time = scale.time_for(min_bar_width)
  (first, limit) = @window(scale)
  var runs = List<Run>(), from = first
  while from < limit {
    invariant every at in 0..@entries.size { runs_holding(runs, at) == Int(first <= at < from) }
    invariant from == (runs.last()?.to else first) and first <= from
    invariant every run in runs { is_right_kind(run, @entries, scale, min_bar_width) }
    invariant every run in runs {
      run.is_bar or is_longest_run(run, @entries, scale, min_bar_width)
    }

    is_bar = bar_length(@entries[from]) >= visible_time
    to = if is_bar { from + 1 } else { @end_of_slivers(from + 1, limit, visible_time) }
    runs.push(Run { from, to, is_bar })
    from = to
  }

  proof few_runs(runs, @entries, limit, scale, visible_time, min_bar_width)
  runs
}

// Returns the range from the first entry that's in the window to the last.
fn Row.window(self, scale: Scale) -> (Size, Size) {
  claim result.1 <= @entries.size
  claim every at, entry in @entries {
    entry.is_in_window(scale)
      == (result.0 <= at < result.1 and not entry.is_too_early_for(scale.start))
  }

  claim if result.0 < result.1 { starts_run(@entries, result.0, scale) }

  first = @entries.size.partition_point(
    at => @reach(at) <= scale.start and @entries[at].start < scale.start
  )
  limit = @entries.partition_point(entry => not entry.is_too_late_for(scale.end))
  (first, limit)
}

// Returns the first entry in from..limit whose spread is wide enough to see, or else `limit`.
fn Row.end_of_slivers(self, from: Size, limit: Size, visible_time: i128) -> Size {
  require from <= limit <= @entries.size
  proved require from > 0
  claim from <= result <= limit
  claim every at in from..result { spread_at(@entries, at) < visible_time }
  claim result == limit or spread_at(@entries, result) >= visible_time

  var at = from
  spec var within = 0, passes = 0
  while at < limit and spread(@entries, @ends, at) < visible_time {
    // Once a stride is known to hold a wide spread, the search never leaves it.
    invariant if at < limit { is_closing_in(@entries, at, within, visible_time) }

    invariant if at < limit { passes <= most_steps(at, within) }

    spec passes += 1
    proof strides_close_in(@entries, at, within, @peaks[at], visible_time)
    require_few_passes(proof_only(passes))
    spec within = if @peaks[at] < visible_time { within } else { at }
    at = min(limit, at + if @peaks[at] < visible_time { stride(at) } else { 1 })
  }

  at
}

// A position is a Size, which is at most 2^56, so a stride is one of the powers from 2^0 to 2^56.
const stride_lengths = 57

// A search's strides double until it steps inside one, and there they're all shorter. So however
// many slivers there are, it steps inside each length once at most, and between those steps it
// takes each length once at most.
fn require_few_passes(passes: ProofOnly<Int>) {
  proved require passes <= stride_lengths * stride_lengths
}

fn peaks_of(entries: [Entry], ends: Box<Ends>?) -> List<u64> {
  proved require is_indexed(entries, ends)
  claim result.size == entries.size and every at, peak in result { is_peak(entries, at, peak) }

  var peaks = List.filled(entries.size, u64(0))
  for at in reverse 0..entries.size {
    invariant every done in at..entries.size { is_peak(entries, done, peaks[done]) }

    var peak = spread(entries, ends, at), next = at + 1
    while next < min(at + stride(at), entries.size) {
      invariant every i in at..min(next, entries.size) { spread_at(entries, i) <= peak }
      invariant any i in at..min(at + stride(at), entries.size) { spread_at(entries, i) == peak }

      proof strides_nest(at, next)
      peak = max(peak, peaks[next])
      next += stride(next)
    }

    peaks[at] = peak
  }

  peaks
}

fn spread(entries: [Entry], ends: Box<Ends>?, at: Size) -> u64 {
  proved require at < entries.size and is_indexed(entries, ends)
  claim result == spread_at(entries, at)

  start = entries[at].start
  covered_to = if at == 0 { start } else { reach_of(entries, ends, at - 1) }
  gap = if covered_to < start { time_between(covered_to, start) } else { 0 }
  max(gap, bar_length(entries[at]))
}

// The time that decides whether an entry is a bar. A tucked span never is.
fn bar_length(entry: Entry) -> u64 {
  if entry.is_tucked { 0 } else { time_between(entry.start, entry.end) }
}

fn reach_of(entries: [Entry], ends: Box<Ends>?, at: Size) -> Int {
  proved require at < entries.size and is_indexed(entries, ends)
  claim result == reach_at(entries, at)

  if ends is some(index) { index.reach(at) } else { entries[at].end }
}

// The greatest power of two that divides `at`. No search starts at 0, so 1 will do there.
fn stride(at: Size) -> Int { max(at & -at, 1) }

// The claims above are written in these terms.

spec fn can_share_row(a: Entry, b: Entry) -> Bool {
  a.span < b.span and (a.end <= b.start or b.end <= a.start or (a.is_tucked and b.is_tucked))
}

pub spec fn are_apart(entries: [Entry]) -> Bool {
  every later in 0..entries.size {
    every earlier in 0..later { can_share_row(entries[earlier], entries[later]) }
  }
}

spec fn is_in_order(entries: [Entry]) -> Bool {
  every later in 0..entries.size {
    every earlier in 0..later { can_follow(entries[earlier], entries[later]) }
  }
}

spec fn can_follow(a: Entry, b: Entry) -> Bool {
  (a.start, a.end, a.span) < (b.start, b.end, b.span)
    and (a.end <= b.start or (a.is_tucked and b.is_tucked))
}

spec fn is_indexed(entries: [Entry], ends: Box<Ends>?) -> Bool {
  if ends is some(index) {
    index.are_of(entries)
  } else {
    is_in_order(entries) and every entry in entries { not entry.is_tucked }
  }
}

pub spec fn spread_at(entries: [Entry], at: Int) -> Int {
  require 0 <= at < entries.size

  length = if entries[at].is_tucked { 0 } else { entries[at].end - entries[at].start }
  if at == 0 { length } else { max(length, entries[at].start - reach_at(entries, at - 1)) }
}

spec fn is_peak(entries: [Entry], at: Size, peak: Int) -> Bool {
  end = min(at + stride(at), entries.size)
  (every i in at..end { spread_at(entries, i) <= peak })
    and any i in at..end { spread_at(entries, i) == peak }
}

pub spec fn is_wide(time: Int, scale: Scale, pixels: Int) -> Bool {
  time * scale.width >= pixels * (scale.end - scale.start)
}

pub spec fn runs_holding(runs: [Run], at: Int) -> Int { runs.count(run => run.from <= at < run.to) }

// True if an entry overlaps no earlier one.
spec fn is_clear(entries: [Entry], at: Int) -> Bool {
  0 < at < entries.size and reach_at(entries, at - 1) <= entries[at].start
}

// True if an entry is in the window, and overlaps no earlier one there.
spec fn starts_run(entries: [Entry], at: Int, scale: Scale) -> Bool {
  0 <= at < entries.size
    and entries[at].is_in_window(scale)
    and (at == 0 or reach_at(entries, at - 1) <= max(entries[at].start, scale.start))
}

pub spec fn keeps_to_window(run: Run, entries: [Entry], scale: Scale) -> Bool {
  run.to <= entries.size and starts_run(entries, run.from, scale) and every at in run.from..run.to {
    entries[at].is_in_window(scale) or entries[at].is_too_early_for(scale.start)
  }
}

pub spec fn is_right_kind(run: Run, entries: [Entry], scale: Scale, min_bar_width: Int) -> Bool {
  run.to <= entries.size
    and (not run.is_bar or run.to == run.from + 1)
    and every at in run.from..run.to {
      run.is_bar
        == (not entries[at].is_tucked
          and is_wide(entries[at].end - entries[at].start, scale, min_bar_width))
    }
}

// True if a run of slivers has no visible gap in it, and couldn't take in the next entry.
pub spec fn is_longest_run(run: Run, entries: [Entry], scale: Scale, min_bar_width: Int) -> Bool {
  run.to <= entries.size
    and (every at in run.from + 1..run.to {
      not is_wide(spread_at(entries, at), scale, min_bar_width)
    })
    and (run.to == entries.size
      or (scale.end <= entries[run.to].start and not entries[run.to].is_in_window(scale))
      or is_wide(spread_at(entries, run.to), scale, min_bar_width))
}
