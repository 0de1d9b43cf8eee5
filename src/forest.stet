// Checks a list of spans, and sorts it into families.

import ./span { BadSpan, Span }

pub data Forest {
  roots_by_track: Map<Int, List<Size>>,
  children: List<List<Size>>,
  parents_first: List<Size>,  // Every span, each after its parent.
}

pub fn Forest.new(spans: [Span]) -> Forest fails BadSpan {
  var roots_by_track = Map<Int, List<Size>>(), children = List.filled(spans.size, List<Size>())
  var parents_first = List<Size>()
  for index, span in spans {
    if span.end < span.start { fail :ends_before_start(index) }
    match span.place {
      :on_track(track) => {
        roots_by_track.get_or_insert(track, []).push(index)
        parents_first.push(index)
      }
      :under(parent) => {
        edit siblings = children.get(parent) else fail :missing_parent(index)
        siblings.push(index)
      }
    }
  }

  // This is a loop and not a recursion, since a chain of spans can be a million deep.
  var is_reached = List.filled(spans.size, false), next = 0
  while next < parents_first.size {
    parent = parents_first[next]
    is_reached[parent] = true
    parents_first.extend(children[parent])
    next += 1
  }

  if is_reached.find(false) is some(index) { fail :circular_parents(index) }
  Forest { roots_by_track, children, parents_first }
}
