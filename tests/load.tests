// How many tucked spans cover each pixel.

import spanstack { View }

import ./helpers { layout_of, loads_of, unfolded, whole }

test "the load changes wherever a tucked span starts or ends" {
  expect loads_of(unfolded().folded(indexes: [0]), whole) == [
    "row 1: 1 at 10+10", "row 1: 2 at 20+5", "row 1: 3 at 25+5", "row 1: 2 at 30+10",
    "row 1: 1 at 40+20", "row 1: 1 at 80+40",
  ]
}

test "spans that ended before the window add no load" {
  expect loads_of(unfolded().folded(indexes: [0]), View { start: 40, end: 90, width: 50 })
    == ["row 1: 1 at 0+20", "row 1: 1 at 40+10"]
}

test "from afar each span still adds to a pixel, in just the rows that are asked for" {
  (layout, view) = (unfolded().folded(indexes: [0]), View { ..whole, width: 10 })
  expect loads_of(layout, view)
    == ["row 1: 1 at 0+1", "row 1: 3 at 1+1", "row 1: 1 at 2+1", "row 1: 1 at 4+2"]
  expect loads_of(layout, View { ..view, first_row: 2 }).is_empty()
}

test "load counts spans and not time, so from afar short spans can outweigh long ones" {
  short = List.filled_by(10, at => (100 * at, 100 * at + 1))
  layout = layout_of(short + [(1000, 2000), (1000, 2000)]).folded([0])
  view = View { start: 0, end: 2000, width: 20 }
  expect loads_of(layout, view) == ["row 0: 1 at 0+10", "row 0: 2 at 10+10"]
  expect loads_of(layout, View { ..view, width: 2 }) == ["row 0: 10 at 0+1", "row 0: 2 at 1+1"]
}

test "a load is refused as its drawing is" {
  layout = unfolded().folded(indexes: [0])
  expect layout.load(View { start: 5, end: 5, width: each(0, 200) }) fails :empty_window
  expect layout.load(View { ..whole, width: 0 }) fails :no_width
}
