// Checks a list of spans, and sorts it into families.

import ./span { BadSpan, Span, are_good, reaches_root }

pub data Forest {
  roots_by_track: Map<Int, List<Size>>,
  children: List<List<Size>>,
  parents_first: List<Size>,  // Every span, each after its parent.
}

pub fn Forest.new(spans: [Span]) -> Forest fails BadSpan {
  claim succeeds == are_good(spans)
  claim if fails problem { problem.is_true_of(spans) }
  claim if succeeds { are_roots(result.roots_by_track, spans, spans.size) }
  claim if succeeds { are_children(result.children, spans, spans.size) }
  claim if succeeds { is_parents_first(result.parents_first, spans) }
  claim if succeeds {
    every index in 0..spans.size { result.parents_first.has(index) }
  }

  var roots_by_track = Map<Int, List<Size>>(), children = List.filled(spans.size, List<Size>())
  for index, span in spans {
    invariant are_roots(roots_by_track, spans, index) and are_children(children, spans, index)
    invariant every done in spans[..index] { done.start <= done.end }

    if span.end < span.start { fail :ends_before_start(index) }
    match span.place {
      :on_track(track) => roots_by_track.get_or_insert(track, []).push(index)
      :under(parent) => {
        edit siblings = children.get(parent) else fail :missing_parent(index)
        siblings.push(index)
      }
    }
  }

  parents_first = walk_from_roots(spans, children)
  Forest { roots_by_track, children, parents_first }
}

// This is a loop and not a recursion, since a chain of spans can be a million deep.
fn walk_from_roots(spans: [Span], children: [List<Size>]) -> List<Size> fails BadSpan {
  proved require are_children(children, spans, spans.size)
  proved require every span in spans { span.start <= span.end }
  claim succeeds == every index in 0..spans.size { reaches_root(index, spans, spans.size) }
  claim if fails problem { problem.is_true_of(spans) }
  claim if succeeds { is_parents_first(result, spans) }
  claim if succeeds {
    every index in 0..spans.size { result.has(index) }
  }

  var order = List<Size>()
  for index, span in spans {
    if span.place is :on_track(_) { order.push(index) }
  }

  var is_reached = List.filled(spans.size, false), next = 0
  while next < order.size {
    decreases spans.size - next
    invariant next <= order.size and is_parents_first(order, spans)
    invariant every index in order { is_root_or_child_of(order[..next], spans[index]) }
    invariant every index in 0..spans.size { is_reached[index] == order[..next].has(index) }
    invariant every index, span in spans {
      if is_root_or_child_of(order[..next], span) { order.has(index) }
    }

    proof pigeonhole_in_range(order, each => each, 0, spans.size)
    parent = order[next]
    is_reached[parent] = true

    // No span is added twice, since it's only added when its one parent is visited.
    prove every child in children[parent] { not order.has(child) }
    order.extend(children[parent])
    next += 1
  }

  prove every index in 0..spans.size {
    is_reached[index] == reaches_root(index, spans, spans.size)
  } by {
    listed_spans_reach_roots(order, spans, order.find(index) else 0, spans.size)
    rooted_spans_are_listed(order, spans, index, spans.size)
  }

  if is_reached.find(false) is some(index) { fail :circular_parents(index) }
  order
}

// The claims above are written in these terms.

pub spec fn is_parents_first(order: [Size], spans: [Span]) -> Bool {
  is_distinct(order) and every at, index in order {
    index < spans.size and is_root_or_child_of(order[..at], spans[index])
  }
}

spec fn is_root_or_child_of(indexes: [Size], span: Span) -> Bool {
  if span.place is :under(parent) {
    any index in indexes { index == parent }
  } else {
    true
  }
}

// True if each of the first `count` spans that has a parent is listed under it once, and nothing
// else is listed.
pub spec fn are_children(children: [List<Size>], spans: [Span], count: Int) -> Bool {
  children.size == spans.size
    and count <= spans.size
    and (every parent, siblings in children {
      is_distinct(siblings) and every child in siblings {
        child < count and spans[child].place is :under(named) and named == parent
      }
    })
    and every child in 0..count {
      if spans[child].place is :under(parent) {
        0 <= parent < spans.size and children[parent].has(child)
      }
    }
}

// The same, for the spans that have a track.
pub spec fn are_roots(roots_by_track: Map<Int, List<Size>>, spans: [Span], count: Int) -> Bool {
  count <= spans.size
    and (every id, roots in roots_by_track {
      is_distinct(roots)
        and every root in roots { root < count and spans[root].place == :on_track(id) }
    })
    and every root in 0..count {
      if spans[root].place is :on_track(id) {
        roots_by_track.get(id) is some(roots) and roots.has(root)
      }
    }
}

pub spec fn is_distinct(indexes: [Size]) -> Bool {
  every i in 0..indexes.size {
    every j in 0..i { indexes[i] != indexes[j] }
  }
}

proof fn listed_spans_reach_roots(order: [Size], spans: [Span], at: Int, steps: Int) {
  require is_parents_first(order, spans), 0 <= at <= steps
  decreases at
  claim if at < order.size { reaches_root(order[at], spans, steps) }

  if at < order.size and spans[order[at]].place is :under(parent) {
    if order[..at].find_where(index => index == parent) is some(earlier) {
      listed_spans_reach_roots(order, spans, earlier, steps - 1)
    }
  }
}

proof fn rooted_spans_are_listed(order: [Size], spans: [Span], index: Int, steps: Int) {
  require every at, span in spans {
    if is_root_or_child_of(order, span) { order.has(at) }
  }

  decreases steps
  claim if reaches_root(index, spans, steps) { order.has(index) }

  if 0 <= index < spans.size and steps > 0 and spans[index].place is :under(parent) {
    rooted_spans_are_listed(order, spans, parent, steps - 1)
  }
}
