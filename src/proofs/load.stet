// Why a pixel's load is right, and which pixels after it have the same one.

part of load

proof fn load_has_two_parts(entries: [Entry], scale: Scale, x: Int, from: Int, to: Int, time: Int) {
  require 0 <= from <= to <= entries.size
  require every at in 0..from {
    adds_to_load(entries[at], x, scale) == (entries[at].is_tucked and entries[at].end > time)
  }

  require every at in from..to { adds_to_load(entries[at], x, scale) == entries[at].is_tucked }
  require every at in to..entries.size { not adds_to_load(entries[at], x, scale) }
  claim load_at(x, entries, scale)
    == count_running(entries[..from], time) + entries[from..to].count(entry => entry.is_tucked)
}

// The load stays the same up to the pixel in which the next span starts or ends.
proof fn load_is_level(entries: [Entry], scale: Scale, x: Int, next_change: Int) {
  spec view = scale.view()
  spec next = view.first_pixel(next_change)

  require every entry in entries {
    if entry.is_tucked and entry.start < next_change {
      view.pixel_of(entry.start) < x and (view.pixel_of(entry.end) <= x or entry.end >= next_change)
    }
  }

  claim every pixel in x..next { load_at(pixel, entries, scale) == load_at(x, entries, scale) } by {
    later_is_further_right(view, next_change)
  }
}
