// Why the packing keeps its rules. Each block holds its children's and is apart from its siblings',
// so any two blocks are either nested or apart. Tucked blocks needn't be apart from each other.

part of packing

spec fn Block.band(self) -> Band { Band { from: @offset, to: @offset + @height } }

// How far below its top a block's children begin.
spec fn Block.own_rows(self) -> Int { Int(not @is_tucked) }

spec fn Block.is_same_box(self, other: Block) -> Bool {
  @start == other.start
    and @end == other.end
    and @height == other.height
    and @is_tucked == other.is_tucked
}

// True if two blocks share no time or no rows, when their tops are in these rows, or if both are
// tucked.
spec fn are_apart(a: Block, a_row: Int, b: Block, b_row: Int) -> Bool {
  a.end <= b.start
    or b.end <= a.start
    or a_row + a.height <= b_row
    or b_row + b.height <= a_row
    or (a.is_tucked and b.is_tucked)
}

spec fn Block.is_apart_from(self, sibling: Block) -> Bool {
  are_apart(self, @offset, sibling, sibling.offset)
}

spec fn are_siblings(indexes: [Size], blocks: [Block]) -> Bool {
  is_distinct(indexes)
    and (every index in indexes { index < blocks.size and blocks[index].height >= 1 })
    and every index in indexes { blocks[index].is_tucked == blocks[indexes[0]].is_tucked }
}

spec fn are_stacked(blocks: [Block], siblings: [Size], height: Int) -> Bool {
  (every a in siblings {
    a < blocks.size and blocks[a].offset + blocks[a].height <= height
  })
    and every a in siblings {
      every b in siblings { a == b or blocks[a].is_apart_from(blocks[b]) }
    }
}

spec fn only_moved(before: [Block], after: [Block], moved: [Size]) -> Bool {
  after.size == before.size and every index, was in before {
    after[index].is_same_box(was) and (moved.has(index) or after[index] == was)
  }
}

spec fn only_roots_moved(before: [Block], after: [Block], spans: [Span]) -> Bool {
  after.size == before.size == spans.size and every index, was in before {
    after[index].is_same_box(was) and (spans[index].place is :on_track(_) or after[index] == was)
  }
}

// True if each block holds its own span.
spec fn cover(blocks: [Block], spans: [Span]) -> Bool {
  blocks.size == spans.size and every index, block in blocks {
    block.start <= spans[index].start and spans[index].end <= block.end and block.height >= 1
  }
}

spec fn are_tucked_as(blocks: [Block], tucked: [Bool]) -> Bool {
  blocks.size == tucked.size and every index, block in blocks { block.is_tucked == tucked[index] }
}

spec fn encloses(blocks: [Block], parent: Int, children: [Size]) -> Bool {
  0 <= parent < blocks.size
    and are_stacked(blocks, children, blocks[parent].height - blocks[parent].own_rows())
    and every child in children {
      blocks[parent].start <= blocks[child].start and blocks[child].end <= blocks[parent].end
    }
}

spec fn are_enclosed(blocks: [Block], children: [List<Size>], spans: [Span]) -> Bool {
  cover(blocks, spans) and every parent, siblings in children { encloses(blocks, parent, siblings) }
}

spec fn is_root_on(span: Span, track_ids: [Int]) -> Bool {
  span.place is :on_track(id) and track_ids.has(id)
}

spec fn roots_are_apart(blocks: [Block], spans: [Span], rows: [Size], track_ids: [Int]) -> Bool {
  blocks.size == rows.size == spans.size and every a in 0..spans.size {
    every b in 0..spans.size {
      if a != b and is_root_on(spans[a], track_ids) and is_root_on(spans[b], track_ids) {
        are_apart(blocks[a], rows[a], blocks[b], rows[b])
      }
    }
  }
}

spec fn roots_end_by(
  blocks: [Block],
  spans: [Span],
  rows: [Size],
  track_ids: [Int],
  row: Int,
) -> Bool {
  blocks.size == rows.size == spans.size and every index, span in spans {
    if is_root_on(span, track_ids) { rows[index] + blocks[index].height <= row }
  }
}

spec fn holds_its_roots(track: Track, blocks: [Block], spans: [Span], rows: [Size]) -> Bool {
  blocks.size == rows.size == spans.size and every root, span in spans {
    if span.place == :on_track(track.id) {
      track.first_row <= rows[root]
        and rows[root] + blocks[root].height <= track.first_row + track.row_count
    }
  }
}

// Only a track whose roots aren't tucked takes more than one row.
spec fn is_open_or_flat(track: Track, spans: [Span], tucked: [Bool]) -> Bool {
  track.row_count <= 1 or any root, span in spans {
    span.place == :on_track(track.id) and tucked.get(root) == false
  }
}

spec fn roots_are_on_tracks(blocks: [Block], spans: [Span], rows: [Size], tracks: [Track]) -> Bool {
  (every track in tracks { holds_its_roots(track, blocks, spans, rows) }) and every span in spans {
    if span.place is :on_track(id) {
      any track in tracks { track.id == id }
    }
  }
}

spec fn roots_fit(blocks: [Block], spans: [Span], rows: [Size], row_count: Int) -> Bool {
  blocks.size == rows.size == spans.size and every index, span in spans {
    if span.place is :on_track(_) { rows[index] + blocks[index].height <= row_count }
  }
}

spec fn children_fit(blocks: [Block], spans: [Span]) -> Bool {
  cover(blocks, spans) and every index, span in spans {
    if span.place is :under(parent) {
      0 <= parent < blocks.size
        and blocks[parent].own_rows() + blocks[index].offset + blocks[index].height
          <= blocks[parent].height
    }
  }
}

spec fn is_at_offset(index: Int, spans: [Span], rows: [Size], blocks: [Block]) -> Bool {
  blocks.size == rows.size == spans.size
    and 0 <= index < spans.size
    and if spans[index].place is :under(parent) {
      0 <= parent < rows.size
        and rows[index] == rows[parent] + blocks[parent].own_rows() + blocks[index].offset
    } else {
      true
    }
}

// True if one block is wholly inside another, and below its top row unless both are tucked.
spec fn is_inside(inner: Int, outer: Int, blocks: [Block], rows: [Size]) -> Bool {
  0 <= inner < blocks.size
    and 0 <= outer < blocks.size == rows.size
    and blocks[outer].start <= blocks[inner].start
    and blocks[inner].end <= blocks[outer].end
    and rows[outer] + blocks[outer].own_rows() <= rows[inner]
    and (blocks[inner].is_tucked or not blocks[outer].is_tucked)
    and rows[inner] + blocks[inner].height <= rows[outer] + blocks[outer].height
}

spec fn are_peers(a: Span, b: Span) -> Bool {
  a.place == b.place or (a.place is :on_track(_) and b.place is :on_track(_))
}

spec fn are_nested(blocks: [Block], spans: [Span], rows: [Size]) -> Bool {
  cover(blocks, spans)
    and rows.size == spans.size
    and (every index, span in spans {
      if span.place is :under(parent) { is_inside(index, parent, blocks, rows) }
    })
    and every a in 0..spans.size {
      every b in 0..spans.size {
        if a != b and are_peers(spans[a], spans[b]) {
          are_apart(blocks[a], rows[a], blocks[b], rows[b])
        }
      }
    }
}

// A new track's roots are apart from each other, and below those of the tracks before it.
proof fn track_is_apart(
  before: [Block],
  blocks: [Block],
  spans: [Span],
  rows_before: [Size],
  rows: [Size],
  track_ids: [Int],
  track: Track,
  roots: [Size],
) {
  require roots_are_apart(before, spans, rows_before, track_ids), not track_ids.has(track.id)
  require roots_end_by(before, spans, rows_before, track_ids, track.first_row)
  require only_moved(before, blocks, roots), are_stacked(blocks, roots, track.row_count)
  require every index, span in spans { roots.has(index) == (span.place == :on_track(track.id)) }
  require rows.size == spans.size,
    every index, row in rows {
      row
        == if roots.has(index) {
          track.first_row + blocks[index].offset
        } else {
          rows_before[index]
        }
    }

  claim roots_are_apart(blocks, spans, rows, track_ids + [track.id])
  claim roots_end_by(blocks, spans, rows, track_ids + [track.id], track.first_row + track.row_count)
  claim holds_its_roots(track, blocks, spans, rows)
}

proof fn blocks_are_nested(blocks: [Block], children: [List<Size>], spans: [Span], rows: [Size]) {
  require are_children(children, spans, spans.size), are_enclosed(blocks, children, spans)
  require rows.size == spans.size
  require every index, span in spans {
    if span.place is :under(parent) and blocks[parent].is_tucked { blocks[index].is_tucked }
  }

  require every index in 0..spans.size { is_at_offset(index, spans, rows, blocks) }
  require every a in 0..spans.size {
    every b in 0..spans.size {
      if a != b and spans[a].place is :on_track(_) and spans[b].place is :on_track(_) {
        are_apart(blocks[a], rows[a], blocks[b], rows[b])
      }
    }
  }

  claim are_nested(blocks, spans, rows)
}

proof fn member_is_inside(
  blocks: [Block],
  spans: [Span],
  rows: [Size],
  member: Int,
  head: Int,
  steps: Int,
) {
  require are_nested(blocks, spans, rows)
  decreases steps
  claim if is_in_family(member, head, spans, steps) {
    member == head or is_inside(member, head, blocks, rows)
  }

  if 0 <= member < spans.size and steps > 0 and spans[member].place is :under(parent) {
    member_is_inside(blocks, spans, rows, parent, head, steps - 1)
  }
}

proof fn related_or_apart(
  blocks: [Block],
  spans: [Span],
  rows: [Size],
  a: Int,
  b: Int,
  a_steps: Int,
  b_steps: Int,
) {
  require are_nested(blocks, spans, rows), a_steps >= 0, b_steps >= 0
  require reaches_root(a, spans, a_steps), reaches_root(b, spans, b_steps)
  decreases a_steps + b_steps
  claim is_in_family(a, b, spans, a_steps)
    or is_in_family(b, a, spans, b_steps)
    or are_apart(blocks[a], rows[a], blocks[b], rows[b])

  if spans[a].place is :under(parent) {
    related_or_apart(blocks, spans, rows, parent, b, a_steps - 1, b_steps)
  }

  if spans[b].place is :under(parent) {
    related_or_apart(blocks, spans, rows, a, parent, a_steps, b_steps - 1)
  }

  // Unless one is in the other's family, each one's parent can only be in the other's if it's
  // theirs too.
  if spans[a].place is :under(a_parent) and spans[b].place is :under(b_parent) {
    member_is_inside(blocks, spans, rows, a_parent, b_parent, a_steps - 1)
    member_is_inside(blocks, spans, rows, b_parent, a_parent, b_steps - 1)
  }
}

proof fn nested_spans_never_overlap(blocks: [Block], spans: [Span], rows: [Size], tucked: [Bool]) {
  require are_good(spans), are_nested(blocks, spans, rows), are_tucked_as(blocks, tucked)
  claim never_overlap(spans, rows, tucked)

  prove every i, a in spans {
    every j, b in spans {
      i == j
        or rows[i] != rows[j]
        or a.end <= b.start
        or b.end <= a.start
        or (tucked[i] and tucked[j])
    }
  } by {
    related_or_apart(blocks, spans, rows, i, j, spans.size, spans.size)
    member_is_inside(blocks, spans, rows, i, j, spans.size)
    member_is_inside(blocks, spans, rows, j, i, spans.size)
  }
}

proof fn nested_families_stay_together(
  blocks: [Block],
  spans: [Span],
  rows: [Size],
  tucked: [Bool],
) {
  require are_good(spans), are_nested(blocks, spans, rows), are_tucked_as(blocks, tucked)
  claim families_stay_together(spans, rows, tucked)

  prove every head in 0..spans.size {
    every index in 0..spans.size {
      if not tucked[head] and is_in_box(index, head, spans, rows) {
        is_in_family(index, head, spans, spans.size)
      }
    }
  } by {
    related_or_apart(blocks, spans, rows, index, head, spans.size, spans.size)
    member_is_inside(blocks, spans, rows, head, index, spans.size)
    members_are_inside(blocks, spans, rows, head)
  }
}

proof fn members_are_inside(blocks: [Block], spans: [Span], rows: [Size], head: Int) {
  require are_nested(blocks, spans, rows)
  claim every member in 0..spans.size {
    if is_in_family(member, head, spans, spans.size) {
      member == head or is_inside(member, head, blocks, rows)
    }
  } by {
    member_is_inside(blocks, spans, rows, member, head, spans.size)
  }
}

proof fn nested_families_keep_to_tracks(
  blocks: [Block],
  spans: [Span],
  rows: [Size],
  tracks: [Track],
) {
  require are_nested(blocks, spans, rows), roots_are_on_tracks(blocks, spans, rows, tracks)
  claim are_on_their_tracks(spans, rows, tracks)

  prove every root in 0..spans.size {
    every member in 0..spans.size {
      if is_in_family(member, root, spans, spans.size) {
        member == root or is_inside(member, root, blocks, rows)
      }
    }
  } by {
    member_is_inside(blocks, spans, rows, member, root, spans.size)
  }
}

// There are no more rows than spans, since a block is no taller than its span and its children's
// blocks put together. That's why no count of rows can overflow.

spec fn height_of(blocks: [Block], index: Int) -> Int { blocks.get(index)?.height else 0 }

spec fn total_height(blocks: [Block], indexes: [Size]) -> Int {
  indexes.sum(index => height_of(blocks, index))
}

spec fn is_under_any(span: Span, parents: [Size]) -> Bool {
  span.place is :under(parent) and any index in parents { index == parent }
}

// The total height of the blocks that these parents' blocks don't hold.
spec fn loose_rows(blocks: [Block], spans: [Span], parents: [Size]) -> Int {
  range_list(0, spans.size)
    .sum(index => if is_under_any(spans[index], parents) { 0 } else { height_of(blocks, index) })
}

// The total height of the roots' blocks on these tracks.
spec fn rows_on(blocks: [Block], spans: [Span], track_ids: [Int]) -> Int {
  range_list(0, spans.size)
    .sum(index => if is_root_on(spans[index], track_ids) { height_of(blocks, index) } else { 0 })
}

spec fn height_if_among(blocks: [Block], indexes: [Size], index: Int) -> Int {
  if any listed in indexes { listed == index } { height_of(blocks, index) } else { 0 }
}

proof fn total_by_index(blocks: [Block], indexes: [Size], count: Int) {
  require is_distinct(indexes), every index in indexes { index < count }
  decreases indexes.size
  claim total_height(blocks, indexes)
    == range_list(0, count).sum(index => height_if_among(blocks, indexes, index))

  if indexes.last() is some(last) {
    spec others = indexes[..indexes.size - 1]
    total_by_index(blocks, others, count)

    // The last index adds just its own term.
    prove total_height(blocks, indexes) == total_height(blocks, others) + height_of(blocks, last)

    sum_differs_at(
      range_list(0, count),
      last,
      index => height_if_among(blocks, indexes, index),
      index => height_if_among(blocks, others, index),
    )
  }
}

proof fn children_are_loose(
  blocks: [Block],
  spans: [Span],
  children: [List<Size>],
  parents: [Size],
  parent: Size,
) {
  require are_children(children, spans, spans.size), blocks.size == spans.size, parent < spans.size
  require not parents.has(parent), not is_under_any(spans[parent], [parent] + parents)
  claim loose_rows(blocks, spans, parents)
    == loose_rows(blocks, spans, [parent] + parents) + total_height(blocks, children[parent])
  claim blocks[parent].height <= loose_rows(blocks, spans, [parent] + parents)

  total_by_index(blocks, children[parent], spans.size)

  // The parent's own block is one of the loose ones.
  sum_le(
    range_list(0, spans.size),
    index => height_if_among(blocks, [parent], index),
    index => if is_under_any(spans[index], [parent] + parents) {
      0
    } else {
      height_of(blocks, index)
    },
  )
  total_by_index(blocks, [parent], spans.size)
}

proof fn enclosing_adds_no_rows(
  before: [Block],
  after: [Block],
  spans: [Span],
  parents: [Size],
  parent: Size,
) {
  require before.size == after.size == spans.size, parent < spans.size
  require not is_under_any(spans[parent], [parent] + parents)
  require every index, was in before { index == parent or after[index].height == was.height }
  claim loose_rows(after, spans, [parent] + parents)
    == loose_rows(before, spans, [parent] + parents) + after[parent].height - before[parent].height
}

proof fn track_adds_its_roots(
  before: [Block],
  blocks: [Block],
  spans: [Span],
  track_ids: [Int],
  id: Int,
  roots: [Size],
) {
  require only_roots_moved(before, blocks, spans),
    not track_ids.has(id),
    are_siblings(roots, blocks)
  require every index, span in spans { roots.has(index) == (span.place == :on_track(id)) }
  claim rows_on(before, spans, track_ids + [id])
    == rows_on(before, spans, track_ids) + total_height(blocks, roots)

  total_by_index(blocks, roots, spans.size)
}

proof fn fewer_tracks_take_fewer_rows(blocks: [Block], spans: [Span], fewer: [Int], more: [Int]) {
  require every id in fewer { more.has(id) }
  claim rows_on(blocks, spans, fewer) <= rows_on(blocks, spans, more)
}
