// Why the tree finds the topmost gap. Each node is a function of the bands that are held, and the
// lemmas say what that function means, and how it changes when a band comes or goes.

part of free_rows

// The first row under a node.
spec fn edge(level: Int, index: Int) -> Int {
  decreases level

  if level <= 0 { index } else { edge(level - 1, 2 * index) }
}

spec fn is_within(level: Int, index: Int, from: Int, to: Int) -> Bool {
  from <= edge(level, index) and edge(level, index + 1) <= to
}

spec fn is_in_one_band(held: [Band], level: Int, index: Int) -> Bool {
  any band in held { is_within(level, index, band.from, band.to) }
}

spec fn are_apart(held: [Band]) -> Bool {
  every a in held {
    0 <= a.from < a.to and every b in held { a == b or a.to <= b.from or b.to <= a.from }
  }
}

spec data Runs { top: Int, bottom: Int, longest: Int }

spec fn Gaps.runs(self) -> Runs { Runs { top: @top, bottom: @bottom, longest: @longest } }

spec fn even_runs(free: Int) -> Runs { Runs { top: free, bottom: free, longest: free } }

spec fn joined_runs(upper: Runs, lower: Runs, half: Int) -> Runs {
  Runs {
    top: upper.top + if upper.top == half { lower.top } else { 0 },
    bottom: lower.bottom + if lower.bottom == half { upper.bottom } else { 0 },
    longest: max(upper.bottom + lower.top, max(upper.longest, lower.longest)),
  }
}

spec fn rows_at(level: Int) -> Int {
  decreases level
  claim result >= 1

  if level <= 0 { 1 } else { 2 * rows_at(level - 1) }
}

// The runs of free rows that are really under a node.
spec fn true_runs(held: [Band], level: Int, index: Int) -> Runs {
  decreases level
  claim 0 <= result.top <= result.longest <= rows_at(level) and 0 <= result.bottom <= result.longest
  claim (result.top == rows_at(level)) == (result.bottom == rows_at(level))

  if level <= 0 { return even_runs(Int(are_free(held, index, index + 1))) }
  upper = true_runs(held, level - 1, 2 * index)
  lower = true_runs(held, level - 1, 2 * index + 1)
  joined_runs(upper, lower, rows_at(level - 1))
}

// What a node holds. One whose parent is wholly inside a band is left looking free.
spec fn stored_runs(held: [Band], level: Int, index: Int) -> Runs {
  opaque

  if is_in_one_band(held, level + 1, index / 2) {
    even_runs(rows_at(level))
  } else {
    true_runs(held, level, index)
  }
}

spec fn ancestor(level: Int, index: Int, higher: Int) -> Int {
  decreases higher - level

  if higher <= level { index } else { ancestor(level, index, higher - 1) / 2 }
}

spec fn is_under(level: Int, index: Int, top_level: Int, top_index: Int) -> Bool {
  0 <= level <= top_level and index >= 0 and ancestor(level, index, top_level) == top_index
}

spec fn Tree.row_count(self) -> Int { rows_at(@levels.size - 1) }

spec fn Tree.is_complete(self) -> Bool {
  @levels.size > 0
    and every level, nodes in @levels { nodes.size == rows_at(@levels.size - 1 - level) }
}

spec fn Tree.describes(self, held: [Band]) -> Bool {
  (every band in held { band.to <= @row_count() }) and every level, nodes in @levels {
    every index, node in nodes { node.runs() == stored_runs(held, level, index) }
  }
}

spec fn Tree.describes_under(self, held: [Band], top_level: Int, top_index: Int) -> Bool {
  every level, nodes in @levels {
    every index, node in nodes {
      if is_under(level, index, top_level, top_index) {
        node.runs() == stored_runs(held, level, index)
      }
    }
  }
}

spec fn Tree.is_same_outside(self, other: Tree, top_level: Int, top_index: Int) -> Bool {
  @levels.size == other.levels.size and every level, nodes in @levels {
    nodes.size == other.levels[level].size and every index, node in nodes {
      is_under(level, index, top_level, top_index) or node == other.levels[level][index]
    }
  }
}

// True if `more` is `fewer` with the band from..to, whose rows were free.
spec fn adds_band(fewer: [Band], more: [Band], from: Int, to: Int) -> Bool {
  0 <= from < to
    and are_free(fewer, from, to)
    and more.has(Band { from, to })
    and (every band in fewer { more.has(band) })
    and every band in more { band == Band { from, to } or fewer.has(band) }
}

spec fn is_change(before: [Band], after: [Band], from: Int, to: Int, is_free: Bool) -> Bool {
  if is_free { adds_band(after, before, from, to) } else { adds_band(before, after, from, to) }
}

// True if the node has a gap this tall, and no such gap begins above the node.
spec fn has_first_gap(held: [Band], level: Int, index: Int, height: Int) -> Bool {
  true_runs(held, level, index).longest >= height
    and every higher in 0..edge(level, index) { not are_free(held, higher, higher + height) }
}

proof fn edges(level: Int, index: Int) {
  require level >= 0
  decreases level
  claim rows_at(level) == 1 << level and edge(level, index) == index * rows_at(level)

  if level > 0 { edges(level - 1, 2 * index) }
}

proof fn node_size(level: Int, index: Int) {
  require level >= 0
  claim edge(level, index + 1) == edge(level, index) + rows_at(level)

  edges(level, index)
}

proof fn halves(level: Int, index: Int) {
  require level >= 0
  claim edge(level + 1, index) == edge(level, 2 * index)
  claim edge(level, 2 * index + 1) == edge(level, 2 * index) + rows_at(level)
  claim edge(level, 2 * index + 2) == edge(level, 2 * index + 1) + rows_at(level)
  claim edge(level + 1, index + 1) == edge(level, 2 * index + 2)

  node_size(level, 2 * index)
}

proof fn under_is_within(level: Int, index: Int, top_level: Int, top_index: Int) {
  require is_under(level, index, top_level, top_index)
  decreases top_level - level
  claim is_within(level, index, edge(top_level, top_index), edge(top_level, top_index + 1))
  claim if level < top_level {
    is_within(level + 1, index / 2, edge(top_level, top_index), edge(top_level, top_index + 1))
  }

  if level < top_level {
    under_is_within(level, index, top_level - 1, ancestor(level, index, top_level - 1))
    halves(top_level - 1, top_index)
  }
}

// What's under a node is the node itself, and what's under one or other of its halves.
proof fn under_halves(level: Int, index: Int, top_level: Int, top_index: Int) {
  spec is_in_upper = is_under(level, index, top_level - 1, 2 * top_index)
  spec is_in_lower = is_under(level, index, top_level - 1, 2 * top_index + 1)

  require 0 <= level, 0 <= index, top_level >= 0

  claim not (is_in_upper and is_in_lower)
  claim is_under(level, index, top_level, top_index)
    == (is_in_upper or is_in_lower or (level == top_level and index == top_index))

  if level < top_level { ancestor_is_in_range(level, index, top_level - 1, index + 1) }
}

proof fn ancestor_is_in_range(level: Int, index: Int, higher: Int, count: Int) {
  require level <= higher, 0 <= index < count * rows_at(higher - level)
  decreases higher - level
  claim 0 <= ancestor(level, index, higher) < count

  if level < higher { ancestor_is_in_range(level, index, higher - 1, 2 * count) }
}

proof fn all_are_under_root(tree: Tree) {
  require tree.is_complete()
  claim every level, nodes in tree.levels {
    every index in 0..nodes.size { is_under(level, index, tree.levels.size - 1, 0) }
  } by {
    ancestor_is_in_range(level, index, tree.levels.size - 1, 1)
  }

  claim edge(tree.levels.size, 1) == 2 * tree.row_count()

  edges(tree.levels.size, 1)
}

// The runs at a node's top and bottom are free.
proof fn runs_are_free(held: [Band], level: Int, index: Int) {
  spec runs = true_runs(held, level, index)

  require level >= 0
  decreases level

  claim are_free(held, edge(level, index), edge(level, index) + runs.top)
  claim are_free(held, edge(level, index + 1) - runs.bottom, edge(level, index + 1))

  if level > 0 {
    halves(level - 1, index)
    runs_are_free(held, level - 1, 2 * index)
    runs_are_free(held, level - 1, 2 * index + 1)
  }
}

// No free rows under a node are left out of its runs.
proof fn runs_are_whole(held: [Band], level: Int, index: Int, from: Int, to: Int) {
  spec runs = true_runs(held, level, index)

  require level >= 0, edge(level, index) <= from <= to <= edge(level, index + 1)
  require are_free(held, from, to)
  decreases level

  claim runs.longest >= to - from
  claim if from == edge(level, index) { runs.top >= to - from }
  claim if to == edge(level, index + 1) { runs.bottom >= to - from }

  if level > 0 {
    halves(level - 1, index)
    spec middle = edge(level - 1, 2 * index + 1)
    if from <= middle {
      runs_are_whole(held, level - 1, 2 * index, from, min(to, middle))
    }

    if middle <= to {
      runs_are_whole(held, level - 1, 2 * index + 1, max(from, middle), to)
    }
  }
}

proof fn free_node(held: [Band], level: Int, index: Int) {
  require level >= 0, are_free(held, edge(level, index), edge(level, index + 1))
  claim true_runs(held, level, index) == even_runs(rows_at(level))
  claim stored_runs(held, level, index) == even_runs(rows_at(level))

  node_size(level, index)
}

proof fn held_node(held: [Band], level: Int, index: Int) {
  require level >= 0
  decreases level
  claim if is_in_one_band(held, level, index) { true_runs(held, level, index) == even_runs(0) }

  if level > 0 {
    halves(level - 1, index)
    held_node(held, level - 1, 2 * index)
    held_node(held, level - 1, 2 * index + 1)
  }
}

proof fn untouched_node(fewer: [Band], more: [Band], from: Int, to: Int, level: Int, index: Int) {
  require adds_band(fewer, more, from, to), level >= 0
  require to <= edge(level, index) or edge(level, index + 1) <= from
  decreases level
  claim true_runs(fewer, level, index) == true_runs(more, level, index)

  if level > 0 {
    halves(level - 1, index)
    untouched_node(fewer, more, from, to, level - 1, 2 * index)
    untouched_node(fewer, more, from, to, level - 1, 2 * index + 1)
  }
}

// What a node holds without a band and with it.
proof fn effect_on_node(fewer: [Band], more: [Band], from: Int, to: Int, level: Int, index: Int) {
  require adds_band(fewer, more, from, to), level >= 0, index >= 0
  claim if to <= edge(level, index) or edge(level, index + 1) <= from {
    stored_runs(fewer, level, index) == stored_runs(more, level, index)
  } else if is_within(level + 1, index / 2, from, to) {
    stored_runs(fewer, level, index) == stored_runs(more, level, index)
  } else if is_within(level, index, from, to) {
    stored_runs(fewer, level, index) == even_runs(rows_at(level))
      and stored_runs(more, level, index) == even_runs(0)
  } else {
    is_join_of_halves(fewer, level, index) and is_join_of_halves(more, level, index)
  }

  node_size(level, index)
  if to <= edge(level, index) or edge(level, index + 1) <= from {
    untouched_node(fewer, more, from, to, level, index)
  } else if is_within(level, index, from, to) {
    free_node(fewer, level, index)
    held_node(more, level, index)
  } else {
    split_node(fewer, level, index)
    split_node(more, level, index)
  }
}

spec fn is_join_of_halves(held: [Band], level: Int, index: Int) -> Bool {
  level > 0
    and stored_runs(held, level, index) == joined_runs(
      stored_runs(held, level - 1, 2 * index),
      stored_runs(held, level - 1, 2 * index + 1),
      rows_at(level - 1),
    )
}

proof fn split_node(held: [Band], level: Int, index: Int) {
  require level > 0, index >= 0, not is_in_one_band(held, level, index)
  claim is_join_of_halves(held, level, index)
  claim stored_runs(held, level, index) == true_runs(held, level, index)
  claim stored_runs(held, level - 1, 2 * index) == true_runs(held, level - 1, 2 * index)
  claim stored_runs(held, level - 1, 2 * index + 1) == true_runs(held, level - 1, 2 * index + 1)

  halves(level, index / 2)
}

// Why `mark` can stop at a node that's wholly inside the band, or wholly outside it.
proof fn effect_of_change(
  before: [Band],
  after: [Band],
  from: Int,
  to: Int,
  is_free: Bool,
  level: Int,
  index: Int,
) {
  spec is_outside = to <= edge(level, index) or edge(level, index + 1) <= from
  spec is_inside = is_within(level, index, from, to)

  require is_change(before, after, from, to, is_free), level >= 0, index >= 0
  require not is_within(level + 1, index / 2, from, to)

  claim edge(level, index) == index << level and edge(level, index + 1) == (index + 1) << level
  claim every lower in 0..=level {
    every at: Size {
      if is_under(lower, at, level, index) and (is_outside or (is_inside and lower < level)) {
        stored_runs(before, lower, at) == stored_runs(after, lower, at)
      }
    }
  } by {
    under_is_within(lower, at, level, index)
    if is_free {
      effect_on_node(after, before, from, to, lower, at)
    } else {
      effect_on_node(before, after, from, to, lower, at)
    }
  }

  claim if is_inside {
    stored_runs(after, level, index) == even_runs(if is_free { 1 << level } else { 0 })
  }

  claim if not is_inside and not is_outside {
    is_join_of_halves(after, level, index) and rows_at(level - 1) == 1 << (level - 1)
  }

  edges(level, index)
  if is_free {
    effect_on_node(after, before, from, to, level, index)
  } else {
    effect_on_node(before, after, from, to, level, index)
  }
}

// No list is long enough for a node's rows to overflow.
proof fn node_is_in_range(tree: Tree, level: Int, index: Int) {
  spec root = tree.levels.size - 1

  require tree.is_complete(), tree.levels[0].size <= 1 << 48
  require 0 <= level <= root, 0 <= index < tree.levels[level].size

  claim level <= 48 and (index + 1) << level <= 1 << 48

  edges(root, 0)
  edges(root - level, 0)
}

proof fn root_has_first_gap(tree: Tree, held: [Band], height: Int) {
  spec root = tree.levels.size - 1

  require tree.is_complete(), tree.describes(held), height <= tree.levels[root][0].longest

  claim has_first_gap(held, root, 0, height) and edge(root, 1) == tree.row_count()

  edges(root + 1, 1)
}

// The first gap is in a node's upper half, or across its middle, or in its lower half.
proof fn halves_of_first_gap(held: [Band], level: Int, index: Int, height: Int) {
  spec upper = stored_runs(held, level, 2 * index)
  spec lower = stored_runs(held, level, 2 * index + 1)
  spec middle = edge(level, 2 * index + 1)
  spec top = middle - upper.bottom

  require level >= 0, index >= 0, height > 0, has_first_gap(held, level + 1, index, height)

  claim middle == (2 * index + 1) << level
  claim middle <= edge(level, 2 * index + 2) == edge(level + 1, index + 1)
  claim if upper.longest >= height {
    has_first_gap(held, level, 2 * index, height)
  } else if upper.bottom + lower.top >= height {
    are_free(held, top, top + height)
      and top + height <= edge(level + 1, index + 1)
      and every higher in 0..top { not are_free(held, higher, higher + height) }
  } else {
    has_first_gap(held, level, 2 * index + 1, height)
  }

  edges(level, 2 * index + 1)
  held_node(held, level + 1, index)
  runs_are_free(held, level, 2 * index)
  runs_are_free(held, level, 2 * index + 1)
  prove every from in edge(level, 2 * index)..middle {
    if are_free(held, from, from + height) and upper.longest < height {
      top <= from and upper.bottom + lower.top >= height
    }
  } by {
    runs_are_whole(held, level, 2 * index, from, min(from + height, middle))
    runs_are_whole(held, level, 2 * index + 1, middle, min(from + height, middle + rows_at(level)))
  }
}

proof fn doubling_is_right(small: Tree, large: Tree, held: [Band]) {
  spec root = small.levels.size

  require small.is_complete(), small.describes(held), large.levels.size == root + 1
  require every level, nodes in small.levels {
    large.levels[level].size == 2 * nodes.size and every index, node in large.levels[level] {
      if index < nodes.size { node == nodes[index] } else { node.runs() == even_runs(1 << level) }
    }
  }

  require large.levels[root].size == 1
  require large.levels[root][0].runs() == joined_runs(
    large.levels[root - 1][0].runs(),
    large.levels[root - 1][1].runs(),
    1 << (root - 1),
  )

  claim large.is_complete() and large.describes(held)

  prove every level, nodes in small.levels {
    every index in nodes.size..2 * nodes.size {
      stored_runs(held, level, index) == even_runs(1 << level)
    }
  } by {
    edges(level, index)
    edges(root - 1 - level, 0)
    edges(root - 1, 0)
    shift_of_sum(level, root - 1 - level)
    free_node(held, level, index)
  }

  split_node(held, root, 0)
}
