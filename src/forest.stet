// Checks a list of spans, and sorts it into families.

import ./span { BadSpan, Span }

pub data Forest {
  roots_by_track: Map<Int, List<Size>>,
  children: List<List<Size>>,
  parents_first: List<Size>,  // Every span, each after its parent.
}

pub fn Forest.new(spans: [Span]) -> Forest fails BadSpan {
  claim if succeeds { is_parents_first(result.parents_first, spans) }
  claim if succeeds {
    every index in 0..spans.size { result.parents_first.has(index) }
  }

  var roots_by_track = Map<Int, List<Size>>(), children = List.filled(spans.size, List<Size>())
  for index, span in spans {
    if span.end < span.start { fail :ends_before_start(index) }
    match span.place {
      :on_track(track) => roots_by_track.get_or_insert(track, []).push(index)
      :under(parent) => {
        edit siblings = children.get(parent) else fail :missing_parent(index)
        siblings.push(index)
      }
    }
  }

  parents_first = walk_from_roots(spans, children)
  Forest { roots_by_track, children, parents_first }
}

// This is a loop and not a recursion, since a chain of spans can be a million deep.
fn walk_from_roots(spans: [Span], children: [List<Size>]) -> List<Size> fails BadSpan {
  proved require are_children(children, spans)
  claim if succeeds { is_parents_first(result, spans) }
  claim if succeeds {
    every index in 0..spans.size { result.has(index) }
  }

  var order = List<Size>()
  for index, span in spans {
    if span.place is :on_track(_) { order.push(index) }
  }

  var is_reached = List.filled(spans.size, false), next = 0
  while next < order.size {
    invariant next <= order.size and is_parents_first(order, spans)
    invariant every index in order { is_root_or_child_of(order[..next], spans[index]) }
    invariant every index in 0..spans.size { not is_reached[index] or order.has(index) }

    parent = order[next]
    is_reached[parent] = true

    // No span is added twice, since it's only added when its one parent is visited.
    prove every child in children[parent] { not order.has(child) }
    order.extend(children[parent])
    next += 1
  }

  if is_reached.find(false) is some(index) { fail :circular_parents(index) }
  order
}

// The claims above are written in these terms.

pub spec fn is_parents_first(order: [Size], spans: [Span]) -> Bool {
  is_distinct(order) and every at, index in order {
    index < spans.size and is_root_or_child_of(order[..at], spans[index])
  }
}

spec fn is_root_or_child_of(indexes: [Size], span: Span) -> Bool {
  if span.place is :under(parent) {
    any index in indexes { index == parent }
  } else {
    true
  }
}

spec fn are_children(children: [List<Size>], spans: [Span]) -> Bool {
  children.size == spans.size and every parent, siblings in children {
    is_distinct(siblings) and every child in siblings {
      child < spans.size and spans[child].place is :under(named) and named == parent
    }
  }
}

spec fn is_distinct(indexes: [Size]) -> Bool {
  every i in 0..indexes.size {
    every j in 0..i { indexes[i] != indexes[j] }
  }
}
