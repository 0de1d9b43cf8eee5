import ./forest { Forest }
import ./span { Place }

// Span 0 is a grandchild, which is listed before its ancestors.
const places: List<Place> = [:under(2), :on_track(7), :under(1), :under(1), :on_track(-1)]

fn tucked_spans(track_ids: [Int], indexes: [Int]) -> List<Int> {
  spans = places.map(place => Span { start: 0, end: 1, place })
  tucked = tuck(spans, Forest.new(spans).parents_first, track_ids, indexes)
  List.filled_by(spans.size, index => index).filter(index => tucked[index])
}

test "a fold tucks all of a track's spans, or all of a span's descendants" {
  expect tucked_spans([7], []) == [0, 1, 2, 3]
  expect tucked_spans([], [1]) == [0, 2, 3]
  expect tucked_spans([-1], [2]) == [0, 4]
}

test "a fold inside another has no effect, and neither has folding a span with no children" {
  expect tucked_spans([7], [2]) == tucked_spans([7], [])
  expect tucked_spans([], [2, 1]) == tucked_spans([], [1])
  expect tucked_spans([], [0, 3, 4]).is_empty()
}
