// Why a row has few runs: any two in a row take up a time that's wide enough to see.

part of row

spec fn ends_visibly(run: Run, entries: [Entry], limit: Int, visible_time: Int) -> Bool {
  run.to <= limit <= entries.size
    and if run.is_bar {
      entries[run.from].end - entries[run.from].start >= visible_time
    } else {
      run.to == limit or spread_at(entries, run.to) >= visible_time
    }
}

spec fn are_spaced(runs: [Run], entries: [Entry], limit: Int, visible_time: Int) -> Bool {
  is_in_order(entries)
    and (every at in 1..runs.size { runs[at - 1].to == runs[at].from })
    and every run in runs { ends_visibly(run, entries, limit, visible_time) }
}

proof fn runs_take_time(runs: [Run], entries: [Entry], limit: Int, visible_time: Int, pairs: Int) {
  require are_spaced(runs, entries, limit, visible_time), 0 <= pairs, 2 * pairs + 1 < runs.size
  decreases pairs
  claim entries[runs[2 * pairs + 1].from].start >= entries[runs[0].from].end + pairs * visible_time

  if pairs > 0 {
    runs_take_time(runs, entries, limit, visible_time, pairs - 1)
    prove entries[runs[2 * pairs + 1].from].start
        >= entries[runs[2 * pairs - 1].from].start + visible_time by {
      prove runs[2 * pairs - 1].to == runs[2 * pairs].from
        and runs[2 * pairs].to == runs[2 * pairs + 1].from
    }
  }
}

proof fn few_runs(
  runs: [Run],
  entries: [Entry],
  limit: Int,
  scale: Scale,
  visible_time: Int,
  min_bar_width: Int,
) {
  require are_spaced(runs, entries, limit, visible_time)
  require every run in runs { entries[run.from].is_in_window(scale) }
  require min_bar_width >= 1, is_wide(visible_time, scale, min_bar_width)
  claim runs.size <= 2 * (scale.width / min_bar_width) + 3

  if runs.size >= 2 {
    spec pairs = (runs.size - 2) / 2
    runs_take_time(runs, entries, limit, visible_time, pairs)
    prove pairs * visible_time <= scale.end - scale.start
    few_fit(pairs, visible_time, scale.end - scale.start, scale.width, min_bar_width)
  }
}

proof fn few_fit(count: Int, time: Int, window: Int, width: Int, pixels: Int) {
  require count >= 0, window >= 1, width >= 1, pixels >= 1
  require count * time <= window, time * width >= pixels * window
  claim count <= width / pixels

  prove count * time * width <= window * width
  prove count * pixels * window <= count * time * width
  prove count * pixels <= width
}
