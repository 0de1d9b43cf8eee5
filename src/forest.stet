// Checks a list of spans, and sorts it into families.

part proofs/forest

import ./span { BadSpan, Span, ancestor_of, are_good, is_own_ancestor, parent_of, reaches_root }

pub data Forest {
  roots_by_track: Map<Int, List<Size>>,
  children: List<List<Size>>,
  parents_first: List<Size>,  // Every span, each after its parent.
}

pub fn Forest.new(spans: [Span]) -> Forest fails BadSpan {
  claim succeeds == are_good(spans)
  claim if fails problem { problem.is_true_of(spans) }
  claim if succeeds { are_roots(result.roots_by_track, spans, spans.size) }
  claim if succeeds { are_children(result.children, spans, spans.size) }
  claim if succeeds { is_parents_first(result.parents_first, spans) }
  claim if succeeds {
    every index in 0..spans.size { result.parents_first.has(index) }
  }

  var roots_by_track = Map<Int, List<Size>>(), children = List.filled(spans.size, List<Size>())
  for index, span in spans {
    invariant are_roots(roots_by_track, spans, index) and are_children(children, spans, index)

    if span.end < span.start { fail :ends_before_start(index) }
    match span.place {
      :on_track(track) => roots_by_track.get_or_insert(track, []).push(index)
      :under(parent) => {
        edit siblings = children.get(parent) else fail :missing_parent(index)
        siblings.push(index)
      }
    }
  }

  parents_first = walk_from_roots(spans, children)
  Forest { roots_by_track, children, parents_first }
}

// This is a loop and not a recursion, since a chain of spans can be a million deep.
fn walk_from_roots(spans: [Span], children: [List<Size>]) -> List<Size> fails BadSpan {
  proved require are_children(children, spans, spans.size)
  proved require every span in spans { span.start <= span.end }
  claim succeeds == every index in 0..spans.size { reaches_root(index, spans, spans.size) }
  claim if fails problem { problem.is_true_of(spans) }
  claim if succeeds { is_parents_first(result, spans) }
  claim if succeeds {
    every index in 0..spans.size { result.has(index) }
  }

  var order = List<Size>()
  for index, span in spans {
    if span.place is :on_track(_) { order.push(index) }
  }

  var is_reached = List.filled(spans.size, false), next = 0
  while next < order.size {
    decreases spans.size - next
    invariant next <= order.size and is_parents_first(order, spans)
    invariant every index in order { is_root_or_child_of(order[..next], spans[index]) }
    invariant every index in 0..spans.size { is_reached[index] == order[..next].has(index) }
    invariant every index, span in spans {
      if is_root_or_child_of(order[..next], span) { order.has(index) }
    }

    proof pigeonhole_in_range(order, each => each, 0, spans.size)
    parent = order[next]
    is_reached[parent] = true

    // No span is added twice, since it's only added when its one parent is visited.
    prove every child in children[parent] { not order.has(child) }
    order.extend(children[parent])
    next += 1
  }

  prove every index in 0..spans.size {
    is_reached[index] == reaches_root(index, spans, spans.size)
  } by {
    listed_spans_reach_roots(order, spans, order.find(index) else 0, spans.size)
    rooted_spans_are_listed(order, spans, index, spans.size)
  }

  if is_reached.has(false) {
    fail :circular_parents(lowest_in_circle(spans, children, is_reached))
  }

  order
}

// A span that has no root is in a circle or hangs below one. This cuts off those that have no
// children left, until only the circles remain.
fn lowest_in_circle(spans: [Span], children: [List<Size>], is_reached: [Bool]) -> Size {
  proved require are_children(children, spans, spans.size)
  proved require is_reached.size == spans.size and is_reached.has(false)
  proved require every index, span in spans {
    is_reached[index] == if span.place is :under(parent) { is_reached[parent] } else { true }
  }

  proved require every index in 0..spans.size {
    is_reached[index] == reaches_root(index, spans, spans.size)
  }

  claim is_own_ancestor(result, spans)
  claim every lower in 0..result { not is_own_ancestor(lower, spans) }

  var is_left = is_reached.map(has_root => not has_root)
  var children_left: List<Int> = children.map(siblings => siblings.size)
  prove every index in 0..spans.size {
    if is_own_ancestor(index, spans) { is_left[index] }
  } by {
    circles_have_no_root(index, spans, spans.size)
  }

  for first in 0..spans.size {
    invariant holds_the_circles(is_left, spans)
      and count_what_is_left(children_left, children, is_left)

    // Each earlier span has been cut off, or still has a child that hasn't.
    invariant every done in 0..first { not is_left[done] or children_left[done] > 0 }

    var index = first
    while is_left[index] and children_left[index] == 0 {
      decreases is_left.count(each => each)
      invariant holds_the_circles(is_left, spans)
        and count_what_is_left(children_left, children, is_left)
      invariant every done in 0..=first {
        done == index or not is_left[done] or children_left[done] > 0
      }

      :under(parent) = spans[index].place else panic("a root is reached")
      proof circles_have_no_leaf(index, spans)
      proof cutting_one_off(is_left, index, parent, children, spans)
      is_left[index] = false
      children_left[parent] -= 1
      index = parent
    }
  }

  lowest = is_left.find(true) else panic("a circle is never cut")
  proof only_circles_are_left(lowest, is_left, children, spans)
  lowest
}

// The claims above are written in these terms.

pub spec fn is_parents_first(order: [Size], spans: [Span]) -> Bool {
  is_distinct(order) and every at, index in order {
    index < spans.size and is_root_or_child_of(order[..at], spans[index])
  }
}

spec fn is_root_or_child_of(indexes: [Size], span: Span) -> Bool {
  if span.place is :under(parent) {
    any index in indexes { index == parent }
  } else {
    true
  }
}

// True if each of the first `count` spans that has a parent is listed under it once, and nothing
// else is listed.
pub spec fn are_children(children: [List<Size>], spans: [Span], count: Int) -> Bool {
  children.size == spans.size
    and count <= spans.size
    and (every parent, siblings in children {
      is_distinct(siblings) and every child in siblings {
        child < count and spans[child].place is :under(named) and named == parent
      }
    })
    and every child in 0..count {
      if spans[child].place is :under(parent) {
        0 <= parent < spans.size and children[parent].has(child)
      }
    }
}

// The same, for the spans that have a track.
pub spec fn are_roots(roots_by_track: Map<Int, List<Size>>, spans: [Span], count: Int) -> Bool {
  count <= spans.size
    and (every id, roots in roots_by_track {
      is_distinct(roots)
        and every root in roots { root < count and spans[root].place == :on_track(id) }
    })
    and every root in 0..count {
      if spans[root].place is :on_track(id) {
        roots_by_track.get(id) is some(roots) and roots.has(root)
      }
    }
}

pub spec fn is_distinct(indexes: [Size]) -> Bool {
  every i in 0..indexes.size {
    every j in 0..i { indexes[i] != indexes[j] }
  }
}

proof fn listed_spans_reach_roots(order: [Size], spans: [Span], at: Int, steps: Int) {
  require is_parents_first(order, spans), 0 <= at <= steps
  decreases at
  claim if at < order.size { reaches_root(order[at], spans, steps) }

  if at < order.size and spans[order[at]].place is :under(parent) {
    if order[..at].find_where(index => index == parent) is some(earlier) {
      listed_spans_reach_roots(order, spans, earlier, steps - 1)
    }
  }
}

proof fn rooted_spans_are_listed(order: [Size], spans: [Span], index: Int, steps: Int) {
  require every at, span in spans {
    if is_root_or_child_of(order, span) { order.has(at) }
  }

  decreases steps
  claim if reaches_root(index, spans, steps) { order.has(index) }

  if 0 <= index < spans.size and steps > 0 and spans[index].place is :under(parent) {
    rooted_spans_are_listed(order, spans, parent, steps - 1)
  }
}
