import random

test "the counts for any range are what looking at each entry gives" (seed: u8) {
  // These have no batch, batches of one length, and batches of two.
  count = each(0, fan_out - 1, 3 * fan_out, 2 * fan_out * fan_out + 40)
  var rng = random.new(seed)
  entries = List.filled_by(count, at => {
    Entry { span: at, start: at, end: at + rng.below(count), is_tucked: rng.chance(0.8) }
  })

  ends = Ends.new(entries)
  for _ in 0..20 {
    to = rng.below(count + 1)
    from = if rng.chance(0.3) { 0 } else { rng.below(to + 1) }
    time = rng.below(2 * count + 1)
    tucked = entries[from..to].filter(entry => entry.is_tucked).map(entry => entry.end)
    later = tucked.filter(end => end > time)
    expect ends.tucked_before(to) - ends.tucked_before(from) == tucked.size
    expect ends.running_at(time, entries, from, to)
      == Running { count: later.size, next_end: later.min() else Int.max_value() }
  }
}

test "an entry's reach is the latest end so far" {
  entries = [5, 3, 8, 8, 6].map(end => Entry { span: 0, start: 0, end, is_tucked: true })
  ends = Ends.new(entries)
  expect List.filled_by(5, at => ends.reach(at)) == [5, 5, 8, 8, 8]
}
