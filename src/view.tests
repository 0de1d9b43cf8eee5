const view = View { start: 1000, end: 2000, width: 100 }

test "a span is cut off at the window's edges" {
  scale = Scale.new(view)
  expect scale.pixels(1200, 1509) == Pixels { x: 20, width: 30 }
  expect scale.pixels(0, 1500) == Pixels { x: 0, width: 50 }
  expect scale.pixels(1900, 9000) == Pixels { x: 90, width: 10 }
}

test "an instant gets one pixel, even at the window's end" {
  expect Scale.new(view).pixels(1000, 1000) == Pixels { x: 0, width: 1 }
  expect Scale.new(view).pixels(2000, 2000) == Pixels { x: 99, width: 1 }
}

test "a time that's a fraction short of a pixel doesn't count as one" {
  expect Scale.new(view).time_for(2) == 20
  expect Scale.new(View { ..view, end: 2001 }).time_for(2) == 21
  expect Scale.new(View { ..view, end: 1001 }).time_for(2) == 1
}

test "nanoseconds since 1970 lose no precision" {
  now = 1_800_000_000_000_000_001
  scale = Scale.new(View { start: now, end: now + 10, width: 100 })
  expect scale.pixels(now + 3, now + 4) == Pixels { x: 30, width: 10 }
}

test "a window can be all of time, at any width" {
  most = Int.max_value()
  scale = Scale.new(View { start: Int.min_value(), end: most, width: most })
  expect scale.pixels(0, most) == Pixels { x: most / 2, width: most / 2 + 1 }
  expect scale.time_for(most) == u64.max_value()
}

test "a label is padded, and left out if it has too little room" {
  expect label_within(Pixels { x: 10, width: 24 }, view) == Pixels { x: 14, width: 16 }
  expect label_within(Pixels { x: 10, width: 23 }, view) is none
}

test "a view needs some time and some width" {
  expect Scale.new(View { ..view, end: each(999, 1000) }) fails :empty_window
  expect Scale.new(View { ..view, width: each(-1, 0) }) fails :no_width
}
