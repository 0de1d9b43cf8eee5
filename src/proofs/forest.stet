// Why cutting off the spans that have no children leaves just the circles.

part of forest

// True if some spans are left, each with its parent, and every circle is among them.
spec fn holds_the_circles(is_left: [Bool], spans: [Span]) -> Bool {
  is_left.size == spans.size and is_left.has(true) and every index in 0..spans.size {
    if is_left[index] {
      0 <= parent_of(index, spans) < spans.size and is_left[parent_of(index, spans)]
    } else {
      not is_own_ancestor(index, spans)
    }
  }
}

spec fn count_left(siblings: [Size], is_left: [Bool]) -> Int {
  siblings.count(child => child < is_left.size and is_left[child])
}

spec fn count_what_is_left(counts: [Int], children: [List<Size>], is_left: [Bool]) -> Bool {
  counts.size == children.size == is_left.size and every index, siblings in children {
    if is_left[index] { counts[index] == count_left(siblings, is_left) }
  }
}

proof fn cutting_one_off(
  is_left: [Bool],
  index: Int,
  parent: Int,
  children: [List<Size>],
  spans: [Span],
) {
  require are_children(children, spans, spans.size), is_left.size == spans.size
  require 0 <= index < spans.size, is_left[index], spans[index].place == :under(parent)
  claim every at, siblings in children {
    count_left(siblings, is_left.with_item_at(index, false))
      == count_left(siblings, is_left) - Int(at == parent)
  }
}

proof fn steps_add_up(index: Int, first: Int, second: Int, spans: [Span]) {
  require first >= 0, second >= 0
  decreases first
  claim ancestor_of(index, first + second, spans)
    == ancestor_of(ancestor_of(index, first, spans), second, spans)

  if first > 0 {
    steps_add_up(parent_of(index, spans), first - 1, second, spans)
  }
}

// Going round a circle from any of its spans leads back to that span.
proof fn circles_turn(index: Int, length: Int, steps: Int, spans: [Span]) {
  require length >= 0, steps >= 0, ancestor_of(index, length, spans) == index
  claim ancestor_of(ancestor_of(index, steps, spans), length, spans)
    == ancestor_of(index, steps, spans)

  steps_add_up(index, length, steps, spans)
}

proof fn circles_have_no_root(index: Int, spans: [Span], steps: Int) {
  decreases steps
  claim not (is_own_ancestor(index, spans) and reaches_root(index, spans, steps))

  prove every length in 1..=spans.size {
    if index >= 0 and ancestor_of(index, length, spans) == index {
      parent_of(index, spans) != -1
        and ancestor_of(parent_of(index, spans), length, spans) == parent_of(index, spans)
    }
  } by {
    circles_turn(index, length, 1, spans)
  }

  if steps > 0 {
    circles_have_no_root(parent_of(index, spans), spans, steps - 1)
  }
}

proof fn circles_have_no_leaf(index: Int, spans: [Span]) {
  spec has_child_in_circle = any child in 0..spans.size {
    parent_of(child, spans) == index and is_own_ancestor(child, spans)
  }

  claim if is_own_ancestor(index, spans) { has_child_in_circle }

  prove every length in 1..=spans.size {
    if index >= 0 and ancestor_of(index, length, spans) == index { has_child_in_circle }
  } by {
    // The last span on the way round is its child.
    steps_add_up(index, length - 1, 1, spans)
  }
}

// Goes down from a span by children that are left.
spec fn descendant_of(index: Int, steps: Int, is_left: [Bool], children: [List<Size>]) -> Int {
  decreases steps

  if steps <= 0 { return index }
  siblings = children.get(descendant_of(index, steps - 1, is_left, children)) else return -1
  siblings.first_where(child => child < is_left.size and is_left[child]) else -1
}

spec fn have_children_left(is_left: [Bool], children: [List<Size>], spans: [Span]) -> Bool {
  are_children(children, spans, spans.size)
    and is_left.size == spans.size
    and every index, siblings in children {
      if is_left[index] { count_left(siblings, is_left) > 0 }
    }
}

proof fn descent_goes_on(
  index: Int,
  steps: Int,
  is_left: [Bool],
  children: [List<Size>],
  spans: [Span],
) {
  spec below = descendant_of(index, steps, is_left, children)

  require have_children_left(is_left, children, spans),
    0 <= index < spans.size,
    is_left[index],
    steps >= 0
  decreases steps

  claim 0 <= below < spans.size and is_left[below] and ancestor_of(below, steps, spans) == index

  if steps > 0 { descent_goes_on(index, steps - 1, is_left, children, spans) }
}

// A descent that never ends has to meet some span twice, and so began in a circle.
proof fn only_circles_are_left(index: Int, is_left: [Bool], children: [List<Size>], spans: [Span]) {
  spec depths = range_list(0, spans.size + 1)

  require have_children_left(is_left, children, spans), 0 <= index < spans.size, is_left[index]

  claim is_own_ancestor(index, spans)

  prove every depth in depths {
    0 <= descendant_of(index, depth, is_left, children) < spans.size
  } by {
    descent_goes_on(index, depth, is_left, children, spans)
  }

  if not is_own_ancestor(index, spans) {
    prove every lower in 0..=spans.size {
      every upper in 0..lower {
        descendant_of(index, upper, is_left, children)
          != descendant_of(index, lower, is_left, children)
      }
    } by {
      // If they were one span, the steps between them would lead from `index` back to itself.
      steps_add_up(descendant_of(index, lower, is_left, children), upper, lower - upper, spans)
    }

    pigeonhole_in_range(
      depths,
      depth => descendant_of(index, depth, is_left, children),
      0,
      spans.size,
    )
  }
}
