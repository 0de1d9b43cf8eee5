// Why a row has few runs, and why each is found in few steps.

part of row

spec fn ends_visibly(run: Run, entries: [Entry], limit: Int, visible_time: Int) -> Bool {
  run.to <= limit <= entries.size
    and if run.is_bar {
      not entries[run.from].is_tucked
        and entries[run.from].end - entries[run.from].start >= visible_time
    } else {
      run.to == limit or spread_at(entries, run.to) >= visible_time
    }
}

spec fn are_spaced(runs: [Run], entries: [Entry], limit: Int, visible_time: Int) -> Bool {
  is_in_order(entries)
    and visible_time >= 1
    and (every at in 1..runs.size { runs[at - 1].to == runs[at].from })
    and every run in runs { ends_visibly(run, entries, limit, visible_time) }
}

// Any two runs that follow each other take up a time that's wide enough to see.
proof fn runs_take_time(runs: [Run], entries: [Entry], limit: Int, visible_time: Int, pairs: Int) {
  require are_spaced(runs, entries, limit, visible_time), 0 <= pairs, 2 * pairs + 1 < runs.size
  decreases pairs
  claim entries[runs[2 * pairs + 1].from].start >= entries[runs[0].from].end + pairs * visible_time

  if pairs > 0 {
    runs_take_time(runs, entries, limit, visible_time, pairs - 1)
  }
}

proof fn few_runs(
  runs: [Run],
  entries: [Entry],
  limit: Int,
  scale: Scale,
  visible_time: Int,
  min_bar_width: Int,
) {
  require are_spaced(runs, entries, limit, visible_time)
  require every run in runs { entries[run.from].is_in_window(scale) }
  require min_bar_width >= 1, is_wide(visible_time, scale, min_bar_width)
  claim runs.size <= 2 * (scale.width / min_bar_width) + 3

  if runs.size >= 2 {
    spec pairs = (runs.size - 2) / 2
    runs_take_time(runs, entries, limit, visible_time, pairs)

    // Only the first run and the last can reach outside the window.
    prove pairs * visible_time <= scale.end - scale.start
    few_fit(pairs, visible_time, scale.end - scale.start, scale.width, min_bar_width)
  }
}

proof fn few_fit(count: Int, time: Int, window: Int, width: Int, pixels: Int) {
  require count >= 0, window >= 1, width >= 1, pixels >= 1
  require count * time <= window, time * width >= pixels * window
  claim count <= width / pixels

  prove count * time * width <= window * width
}

// A search's strides double until one holds a wide spread. It then steps inside that one, where the
// strides double again, but can't get as long. `within` is where the last such stride began, or 0.
// Here and below, 2^56 is the greatest Size, which a proof's lists and Ints could otherwise exceed.
spec fn is_closing_in(entries: [Entry], at: Int, within: Int, visible_time: Int) -> Bool {
  0 <= within < at < entries.size <= 1 << 56
    and (within == 0 or any wide in at..min(within + stride(within), entries.size) {
      spread_at(entries, wide) >= visible_time
    })
}

spec fn most_steps(at: Int, within: Int) -> Int {
  opaque

  require 0 <= within <= 1 << 56, 0 <= at <= 1 << 56
  claim if within == 0 { result >= 0 }

  ceiling = if within == 0 { stride_lengths } else { log2(stride(within)) }
  stride_lengths * (stride_lengths - ceiling) + log2(stride(at))
}

spec fn log2(n: Int) -> Int {
  decreases n
  claim result >= 0

  if n <= 1 { 0 } else { 1 + log2(n / 2) }
}

proof fn log2_grows(small: Int, large: Int) {
  require small >= 1, 2 * small <= large
  decreases small
  claim log2(small) < log2(large)

  if small > 1 { log2_grows(small / 2, large / 2) }
}

proof fn log2_is_small(n: Int, bits: Int) {
  require bits >= 0, n <= 1 << bits
  decreases bits
  claim log2(n) <= bits

  if n > 1 { log2_is_small(n / 2, bits - 1) }
}

proof fn strides_nest(outer: Size, inner: Size) {
  claim if outer < inner < outer + stride(outer) {
    2 * stride(inner) <= stride(outer) and inner + stride(inner) <= outer + stride(outer)
  } by bits
}

proof fn strides_close_in(entries: [Entry], at: Size, within: Int, peak: Int, visible_time: Int) {
  spec next = at + stride(at)

  require is_closing_in(entries, at, within, visible_time), is_peak(entries, at, peak)
  require spread_at(entries, at) < visible_time

  claim most_steps(at, within) < stride_lengths * stride_lengths
  claim if peak < visible_time and next < entries.size {
    is_closing_in(entries, next, within, visible_time)
      and most_steps(at, within) < most_steps(next, within)
  }

  claim if peak >= visible_time {
    is_closing_in(entries, at + 1, at, visible_time)
      and most_steps(at, within) < most_steps(at + 1, at)
  }

  log2_is_small(stride(at), 56)
  if within > 0 {
    strides_nest(Size(within), at)
    log2_grows(stride(at), stride(within))
  }

  if next < entries.size { log2_grows(stride(at), stride(next)) }
}

// The entries from..begun start before a time, and the first of them lasts past it. So any that
// have ended by then overlap it.
proof fn only_tucked_are_too_early(entries: [Entry], from: Int, begun: Int, to: Int, time: Int) {
  require is_in_order(entries), 0 <= from < begun <= to <= entries.size, entries[from].end > time
  require every at in from..to { (at < begun) == (entries[at].start < time) }
  claim entries[from..to].count(entry => entry.is_too_early_for(time))
    == entries[from..begun].count(entry => entry.is_tucked)
      - count_running(entries[from..begun], time)

  // The rest start too late to be before it.
  prove entries[begun..to].count(entry => entry.is_too_early_for(time)) == 0
}
