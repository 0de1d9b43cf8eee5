import ./samples { Sketch, trace_of }

fn root(start: Int, end: Int, track: Int = 0) -> Span {
  Span { start, end, place: :on_track(track) }
}

fn child(start: Int, end: Int, parent: Int) -> Span { Span { start, end, place: :under(parent) } }

fn rows(spans: [Span]) -> List<Size> { pack(spans).row_by_span }

test "calls that follow each other share a row, as in a flame chart" {
  expect rows([root(0, 9), child(0, 4, 0), child(4, 9, 0), child(5, 6, 2)]) == [0, 1, 1, 2]
}

test "a concurrent family goes below the whole of an earlier one, whose rows are then reused" {
  expect rows([root(0, 10), child(0, 1, 0), root(5, 20), child(6, 7, 2), root(10, 12)])
    == [0, 1, 2, 3, 0]
}

test "a family passes over a gap that's too short for it" {
  expect rows([root(0, 2), root(1, 9), root(3, 9), child(4, 5, 2), root(4, 9)]) == [0, 1, 2, 3, 0]
}

test "a child that runs outside its parent's time doesn't end up under a stranger" {
  expect rows([root(0, 2), child(1, 9, 0), root(4, 6)]) == [0, 1, 2]
  expect rows([root(7, 9), child(1, 8, 0), root(4, 6)]) == [0, 1, 2]
}

test "an instant shares a row with the ends of a span, but not with its middle" {
  expect rows([root(2, 6), root(2, 2), root(2, 2), root(6, 6), root(4, 4)]) == [0, 0, 0, 0, 1]
}

test "tracks are stacked in the order of their ids" {
  packing = pack([root(0, 1, track: 8), root(5, 6, track: -3), child(5, 6, 1)])
  expect packing.row_by_span == [2, 0, 1] and packing.row_count == 3
  expect packing.tracks
    == [Track { id: -3, first_row: 0, row_count: 2 }, Track { id: 8, first_row: 2, row_count: 1 }]
}

test "a child is below its parent" (sketches: List<Sketch>, seed: u8) {
  spans = trace_of(sketches, seed)
  row = rows(spans)
  for index, span in spans {
    if span.place is :under(parent) { expect row[index] > row[parent] }
  }
}

test "spans in a row never overlap" (sketches: List<Sketch>, seed: u8) {
  spans = trace_of(sketches, seed)
  row = rows(spans)
  for i, a in spans {
    for j, b in spans[..i] {
      expect row[i] != row[j] or a.end <= b.start or b.end <= a.start
    }
  }
}

// Returns the indexes of a span and of its descendants.
fn family_of(spans: [Span], head: Int) -> List<Int> {
  var family: List<Int> = [head]
  for index, span in spans {
    if span.place == :under(head) { family.append(family_of(spans, index)) }
  }

  family
}

test "no stranger comes inside a family's box" (sketches: List<Sketch>, seed: u8) {
  spans = trace_of(sketches, seed)
  row = rows(spans)
  for head in 0..spans.size {
    family = family_of(spans, head)
    for index, span in spans {
      shares_rows = row[head] <= row[index] and family.any(member => row[index] <= row[member])
      shares_time = family.any(member => spans[member].start < span.end)
        and family.any(member => span.start < spans[member].end)

      if shares_rows and shares_time { expect family.has(index) }
    }
  }
}

test "a track holds its own families, and no row is empty" (sketches: List<Sketch>, seed: u8) {
  spans = trace_of(sketches, seed)
  packing = pack(spans)
  var next_row = 0
  for track in packing.tracks {
    var used = Set<Int>()
    for index, span in spans {
      if span.place != :on_track(track.id) { continue }
      for member in family_of(spans, index) { used.add(packing.row_by_span[member]) }
    }

    expect track.first_row == next_row
    expect used.keys().sorted() == List.filled_by(track.row_count, offset => next_row + offset)
    next_row += track.row_count
  }

  expect packing.row_count == next_row
}
