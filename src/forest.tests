import ./span { Place }

fn forest_of(places: [Place]) -> Forest {
  Forest.new(places.map(place => Span { start: 0, end: 1, place }))
}

test "a child may be listed before its parent" {
  forest = forest_of([:under(2), :on_track(7), :under(1), :under(1), :on_track(7), :on_track(-1)])
  expect forest.roots_by_track.keys() == [7, -1] and forest.roots_by_track[7] == [1, 4]
  expect forest.children[1] == [2, 3] and forest.children[2] == [0]
  expect forest.parents_first == [1, 4, 5, 2, 3, 0]
}

test "a span may be an instant, but can't run backward" {
  expect Forest.new([
    Span { start: 5, end: 5 },
    Span { start: 5, end: 4 },
  ]) fails :ends_before_start(1)
}

test "a parent has to be in the list" {
  expect forest_of([:on_track(0), :under(each(-1, 2, Int.max_value()))]) fails :missing_parent(1)
}

test "every family needs a root" {
  expect forest_of([:under(0)]) fails :circular_parents(0)
  expect forest_of([:on_track(0), :under(2), :under(3), :under(2)]) fails :circular_parents(2)
}

test "a circle is blamed on the lowest span that's in one" {
  expect forest_of([:under(1), :under(2), :under(1)]) fails :circular_parents(1)
  expect forest_of([
    :under(5),
    :on_track(0),
    :under(3),
    :under(2),
    :under(5),
    :under(4),
  ]) fails :circular_parents(2)
}

test "other faults are reported before a circle" {
  expect forest_of([:under(1), :under(0), :under(3)]) fails :missing_parent(2)
  expect Forest.new([
    Span { start: 0, end: 1, place: :under(0) },
    Span { start: 1, end: 0 },
  ]) fails :ends_before_start(1)
}
