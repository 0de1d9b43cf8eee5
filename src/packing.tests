import ./samples { Folds, Picks, Sketch, folds_of, trace_of }
import ./span { Place }

fn root(start: Int, end: Int, track: Int = 0) -> Span {
  Span { start, end, place: :on_track(track) }
}

fn child(start: Int, end: Int, parent: Int) -> Span { Span { start, end, place: :under(parent) } }

fn rows(spans: [Span]) -> List<Size> { pack(spans).row_by_span }

test "calls that follow each other share a row, as in a flame chart" {
  expect rows([root(0, 9), child(0, 4, 0), child(4, 9, 0), child(5, 6, 2)]) == [0, 1, 1, 2]
}

test "a concurrent family goes below the whole of an earlier one, whose rows are then reused" {
  expect rows([root(0, 10), child(0, 1, 0), root(5, 20), child(6, 7, 2), root(10, 12)])
    == [0, 1, 2, 3, 0]
}

test "a family passes over a gap that's too short for it" {
  expect rows([root(0, 2), root(1, 9), root(3, 9), child(4, 5, 2), root(4, 9)]) == [0, 1, 2, 3, 0]
}

test "a child that runs outside its parent's time doesn't end up under a stranger" {
  expect rows([root(0, 2), child(1, 9, 0), root(4, 6)]) == [0, 1, 2]
  expect rows([root(7, 9), child(1, 8, 0), root(4, 6)]) == [0, 1, 2]
}

test "an instant shares a row with the ends of a span, but not with its middle" {
  expect rows([root(2, 6), root(2, 2), root(2, 2), root(6, 6), root(4, 4)]) == [0, 0, 0, 0, 1]
}

test "siblings that tie are placed in the order that they're listed" {
  // A sort may treat a long list differently from a short one.
  count = each(2, 3, 100)
  expect rows(List.filled(count, root(0, 5))) == List.filled_by(count, at => at)
  expect rows([root(0, 5)] + List.filled(count, child(1, 4, 0)))
    == List.filled_by(count + 1, at => at)
}

test "of siblings that start together, the one that ends first is placed first" {
  expect rows([root(0, 9), root(0, 5), root(0, 7)]) == [2, 0, 1]
}

test "tracks are stacked in the order of their ids" {
  packing = pack([root(0, 1, track: 8), root(5, 6, track: -3), child(5, 6, 1)])
  expect packing.row_by_span == [2, 0, 1] and packing.row_count == 3
  expect packing.tracks
    == [Track { id: -3, first_row: 0, row_count: 2 }, Track { id: 8, first_row: 2, row_count: 1 }]
}

test "a folded family is two rows tall, and keeps its whole time" {
  spans = [root(0, 4), child(1, 3, 0), child(2, 9, 1), child(2, 3, 0), root(6, 7), root(9, 10)]
  expect rows(spans) == [0, 1, 2, 3, 4, 0]
  expect pack(spans, indexes: [0]).row_by_span == [0, 1, 1, 1, 2, 0]
}

test "a folded track takes one row, and the tracks below it move up" {
  packing = pack([root(0, 9), child(1, 3, 0), root(2, 5), root(0, 9, track: 4)], track_ids: [0])
  expect packing.row_by_span == [0, 0, 0, 1] and packing.row_count == 2
  expect packing.tracks
    == [Track { id: 0, first_row: 0, row_count: 1 }, Track { id: 4, first_row: 1, row_count: 1 }]
}

test "spans in a row overlap only if the same fold tucks both" (
  sketches: List<Sketch>,
  seed: u8,
  picks: Picks,
) {
  spans = trace_of(sketches, seed)
  folds = folds_of(spans, picks)
  row = pack(spans, folds.track_ids, folds.indexes).row_by_span
  for i, a in spans {
    for j, b in spans[..i] {
      if row[i] == row[j] and a.start < b.end and b.start < a.end {
        expect folds.that_tucks(i, spans) is some(fold) and folds.that_tucks(j, spans) == fold
      }
    }
  }
}

test "a child is below its parent" (sketches: List<Sketch>, seed: u8) {
  spans = trace_of(sketches, seed)
  row = rows(spans)
  for index, span in spans {
    if span.place is :under(parent) { expect row[index] > row[parent] }
  }
}

test "spans in a row never overlap" (sketches: List<Sketch>, seed: u8) {
  spans = trace_of(sketches, seed)
  row = rows(spans)
  for i, a in spans {
    for j, b in spans[..i] {
      expect row[i] != row[j] or a.end <= b.start or b.end <= a.start
    }
  }
}

// Returns the indexes of a span and of its descendants.
fn family_of(spans: [Span], head: Int) -> List<Int> {
  var family: List<Int> = [head]
  for index, span in spans {
    if span.place == :under(head) { family.append(family_of(spans, index)) }
  }

  family
}

test "no stranger comes inside a family's box" (sketches: List<Sketch>, seed: u8) {
  spans = trace_of(sketches, seed)
  row = rows(spans)
  for head in 0..spans.size {
    family = family_of(spans, head)
    for index, span in spans {
      shares_rows = row[head] <= row[index] and family.any(member => row[index] <= row[member])
      shares_time = family.any(member => spans[member].start < span.end)
        and family.any(member => span.start < spans[member].end)

      if shares_rows and shares_time { expect family.has(index) }
    }
  }
}

test "a track holds its own families, and no row is empty" (sketches: List<Sketch>, seed: u8) {
  spans = trace_of(sketches, seed)
  packing = pack(spans)
  var next_row = 0
  for track in packing.tracks {
    var used = Set<Int>()
    for index, span in spans {
      if span.place != :on_track(track.id) { continue }
      for member in family_of(spans, index) { used.add(packing.row_by_span[member]) }
    }

    expect track.first_row == next_row
    expect used.keys().sorted() == List.filled_by(track.row_count, offset => next_row + offset)
    next_row += track.row_count
  }

  expect packing.row_count == next_row
}

// The model, which follows NOTES.md, and tries each row in turn.

// A family's times, and its members, each with its row counted from the head's.
data Family { start: Int, end: Int, members: List<(Int, Int)> }

fn Family.height(self) -> Int { 1 + (@members.map(member => member.1).max() else 0) }

fn model_family(spans: [Span], head: Int, folds: Folds) -> Family {
  times = family_of(spans, head).flat_map(member => [spans[member].start, spans[member].end])
  below = model_stack(spans, :under(head), folds).map(((member, row)) => (member, row + 1))
  Family { start: times.min() else 0, end: times.max() else 0, members: below + [(head, 0)] }
}

// Stacks the families whose heads have one place, and returns their members with their rows.
fn model_stack(spans: [Span], place: Place, folds: Folds) -> List<(Int, Int)> {
  heads = List.filled_by(spans.size, index => index).filter(index => spans[index].place == place)
  is_folded = match place {
    :on_track(id) => folds.track_ids.has(id)
    :under(parent) => folds.indexes.has(parent)
  }

  if is_folded {
    return heads.flat_map(head => family_of(spans, head)).map(member => (member, 0))
  }

  families = heads
    .map(head => (head, model_family(spans, head, folds)))
    .sorted_by(((head, family)) => (family.start, family.end, head))

  var placed = List<(Int, Family)>(), members = List<(Int, Int)>()
  for (_, family) in families {
    running = placed.filter(((_, other)) => other.start < family.end and family.start < other.end)
    var top = 0
    while running.any(((at, other)) => at < top + family.height() and top < at + other.height()) {
      top += 1
    }

    members.append(family.members.map(((member, row)) => (member, top + row)))
    placed.push((top, family))
  }

  members
}

fn model_rows(spans: [Span], folds: Folds = Folds {}) -> List<Int> {
  var row_by_span = List.filled(spans.size, -1)
  for track in 0..3 {
    first_row = 1 + (row_by_span.max() else -1)
    for (member, row) in model_stack(spans, :on_track(track), folds) {
      row_by_span[member] = first_row + row
    }
  }

  row_by_span
}

test "each span gets the row that the model gives it" (sketches: List<Sketch>, seed: u8) {
  // In coarser units, most spans tie with another.
  unit = each(1, 20)

  // Far from 0, a float couldn't tell these times apart.
  origin = each(0, Int.min_value(), Int.max_value() - 80)
  spans = trace_of(sketches, seed)
    .map(span => Span { ..span, start: origin + span.start / unit, end: origin + span.end / unit })

  expect rows(spans).map(row => Int(row)) == model_rows(spans)
}

test "that holds however it's folded" (sketches: List<Sketch>, seed: u8, picks: Picks) {
  spans = trace_of(sketches, seed)
  folds = folds_of(spans, picks)
  packing = pack(spans, folds.track_ids, folds.indexes)
  expected = model_rows(spans, folds)
  expect packing.row_by_span.map(row => Int(row)) == expected
  expect packing.row_count == Set.of(expected).size
}
