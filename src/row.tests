import ./view { View }

// Describes the runs in the window 0..1000, where it takes 10 to be seen. `tucked` has indexes.
fn runs_of(times: [(Int, Int)], tucked: [Int] = []) -> Text {
  row = Row.new(List.filled_by(times.size, at => Entry {
    span: at,
    start: times[at].0,
    end: times[at].1,
    is_tucked: tucked.has(at),
  }))

  runs = row.runs(Scale.new(View { start: 0, end: 1000, width: 200 }), 2)
  runs.map(run => if run.is_bar { "bar {run.from}" } else { "{run.from}..{run.to}" }).join(", ")
}

test "a span that's just wide enough splits a run of slivers" {
  expect runs_of([(0, 1), (1, 2), (2, 11), (12, 13)]) == "0..4"
  expect runs_of([(0, 1), (1, 2), (2, 12), (12, 13)]) == "0..2, bar 2, 3..4"
}

test "so does a gap that's just wide enough" {
  expect runs_of([(0, 1), (10, 11), (21, 22)]) == "0..2, 2..3"
}

test "at the window's edge an instant is in, and a span that only touches it is out" {
  expect runs_of([(-1, 0), (0, 0), (1000, 1000), (1000, 1001)]) == "1..2, 2..3"
}

test "a wide span stays a bar when only a sliver of it shows" {
  expect runs_of([(-50, 1), (1, 2), (999, 1050)]) == "bar 0, 1..2, bar 2"
}

test "a window may hold nothing" {
  expect runs_of([]) == "" and runs_of([(-9, -5), (2000, 3000)]) == ""
}

test "one wide span or gap is found wherever it is among many slivers" {
  odd = each(1..129)
  shifted = List.filled_by(130, at => if at < odd { (at, at + 1) } else { (at + 10, at + 11) })
  expect runs_of(shifted) == "0..{odd}, {odd}..130"

  var stretched = copy shifted
  stretched[odd] = (odd, odd + 11)
  expect runs_of(stretched) == "0..{odd}, bar {odd}, {odd + 1}..130"
}

test "a tucked span merges with the slivers beside it, however long it is" {
  expect runs_of([(0, 1), (2, 500), (501, 502), (502, 600), (600, 900)], tucked: [1, 4])
    == "0..3, bar 3, 4..5"
}

test "a gap is only time that no span covers" {
  expect runs_of([(0, 500), (1, 2), (400, 401), (509, 510), (520, 521)], tucked: [0, 1, 2])
    == "0..4, 4..5"
}

test "the first run starts at the first tucked span that lasts into the window" {
  expect runs_of([(-9, 0), (-8, 5), (-7, -6), (-5, 0), (14, 15)], tucked: [0, 1, 2, 3]) == "1..5"
}
