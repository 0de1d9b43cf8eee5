// Gives each span its row.
//
// A family is packed as one block, with the parent in the top row and its children's blocks below.
// Blocks never overlap, so nothing comes between a parent and its descendants. The exception is
// tucked blocks, which are one row tall and lie on top of their siblings and their tucked parent.

part proofs/packing

import ./folds { are_tucked_by, are_tucked_together, tuck }
import ./forest { Forest, are_children, are_roots, is_distinct, is_parents_first }
import ./free_rows { Band, FreeRows }
import ./span { BadSpan, Span, are_good, is_in_family, reaches_root }

// The band of rows that one track takes.
pub data Track { id: Int, first_row: Size, row_count: Size }

pub data Packing {
  row_by_span: List<Size>,
  tucked: List<Bool>,  // Whether each span is tucked.
  row_count: Size,
  tracks: List<Track>,
}

// The box that a span takes with its descendants, which may start before it or outlast it. `offset`
// counts from the row below its parent, or for a root from the first row of its track.
type Block { start: Int, end: Int, is_tucked: Bool, height: Size = 1, offset: Size = 0 }
  claim if @is_tucked { @height == 1 and @offset == 0 }

// `blocks` has one for each span. The other fields are scratch space, which `stack` leaves empty.
type Packer { blocks: List<Block>, running: Heap<Block>, free_rows: FreeRows }
  // Each running block holds a band of its own, and no other band is held.
  claim every block in @running.items() { @free_rows.held.has(block.band()) }
  claim @running.items().all_distinct(block => block.offset)
  claim every band in @free_rows.held {
    any block in @running.items() { block.band() == band }
  }

// Packs the spans with these tracks, and the spans at these indexes, folded.
pub fn pack(spans: [Span], track_ids: [Int] = [], indexes: [Int] = []) -> Packing fails BadSpan {
  proved require every index in indexes { 0 <= index < spans.size }
  claim succeeds == are_good(spans)
  claim if fails problem { problem.is_true_of(spans) }
  claim if succeeds { are_tucked_by(result.tucked, spans, track_ids, indexes) }
  claim if succeeds and track_ids.is_empty() and indexes.is_empty() { not result.tucked.has(true) }
  claim if succeeds {
    every index in 0..spans.size {
      is_below_parent(index, spans, result.row_by_span, result.tucked)
    }
  }

  claim if succeeds { never_overlap(spans, result.row_by_span, result.tucked) }
  claim if succeeds {
    families_stay_together(spans, result.row_by_span, result.tucked)
  }

  claim if succeeds {
    are_on_their_tracks(spans, result.row_by_span, result.tracks)
  }

  claim if succeeds { are_in_order(result.tracks, result.row_count) }
  claim if succeeds {
    every track in result.tracks {
      if track_ids.has(track.id) { track.row_count <= 1 }
    }
  }

  claim if succeeds { result.row_count <= spans.size }
  claim if succeeds {
    every row in result.row_by_span { row < result.row_count }
  }

  // Folds only bear on it through the spans that they tuck.
  claim if succeeds {
    identical(result, place_forest(spans, Forest.new(spans), result.tucked))
  }

  forest = Forest.new(spans)
  place_forest(spans, forest, tuck(spans, forest.parents_first, track_ids, indexes))
}

// This isn't given the folds, since a clump's stamp relies on the tucked spans deciding every row.
fn place_forest(spans: [Span], forest: Forest, take tucked: List<Bool>) -> Packing {
  proved require are_good(spans) and are_tucked_together(tucked, spans)
  proved require are_roots(forest.roots_by_track, spans, spans.size)
  proved require are_children(forest.children, spans, spans.size)
  proved require is_parents_first(forest.parents_first, spans)
  proved require every index in 0..spans.size { forest.parents_first.has(index) }
  claim result.tucked == old tucked and result.row_count <= spans.size
  claim every index in 0..spans.size {
    is_below_parent(index, spans, result.row_by_span, result.tucked)
  }

  claim never_overlap(spans, result.row_by_span, result.tucked)
  claim families_stay_together(spans, result.row_by_span, result.tucked)
  claim are_on_their_tracks(spans, result.row_by_span, result.tracks)
  claim are_in_order(result.tracks, result.row_count)
  claim every track in result.tracks { is_open_or_flat(track, spans, result.tucked) }
  claim every row in result.row_by_span { row < result.row_count }

  var packer = Packer.new(spans, tucked)
  packer.enclose_all(forest, proof_only(spans), proof_only(tucked))

  var packing = packer.stack_tracks(forest.roots_by_track, tucked, proof_only(spans))
  place_children(
    edit packing.row_by_span,
    forest.parents_first,
    spans,
    packer.blocks,
    proof_only(packing.row_count),
  )
  proof blocks_are_nested(packer.blocks, forest.children, spans, packing.row_by_span)
  proof nested_spans_never_overlap(packer.blocks, spans, packing.row_by_span, packing.tucked)
  proof nested_families_stay_together(packer.blocks, spans, packing.row_by_span, packing.tucked)
  proof nested_families_keep_to_tracks(packer.blocks, spans, packing.row_by_span, packing.tracks)
  packing
}

fn Packer.new(spans: [Span], tucked: [Bool]) -> Packer {
  proved require tucked.size == spans.size
  claim are_tucked_as(result.blocks, tucked)
  claim cover(result.blocks, spans) and result.running.is_empty()
  claim every block in result.blocks { block.height == 1 }

  blocks = List.filled_by(spans.size, index => {
    Block { start: spans[index].start, end: spans[index].end, is_tucked: tucked[index] }
  })

  Packer { blocks, running: Heap(), free_rows: FreeRows.new() }
}

// Completes every block, from the leaves up.
fn Packer.enclose_all(
  edit self,
  forest: Forest,
  spans: ProofOnly<List<Span>>,
  tucked: ProofOnly<List<Bool>>,
) {
  proved require are_tucked_as(@blocks, tucked) and are_tucked_together(tucked, spans)
  proved require cover(@blocks, spans) and are_children(forest.children, spans, spans.size)
  proved require is_parents_first(forest.parents_first, spans)
  proved require every index in 0..spans.size { forest.parents_first.has(index) }
  proved require @running.is_empty() and every block in @blocks { block.height == 1 }
  claim are_enclosed(@blocks, forest.children, spans) and @running.is_empty()
  claim are_tucked_as(@blocks, tucked)
  claim loose_rows(@blocks, spans, forest.parents_first) <= spans.size

  for at, parent in reverse forest.parents_first {
    invariant cover(@blocks, spans) and are_tucked_as(@blocks, tucked) and @running.is_empty()
    invariant loose_rows(@blocks, spans, forest.parents_first[at..]) <= spans.size
    invariant every done in forest.parents_first[at..] {
      encloses(@blocks, done, forest.children[done])
    }

    spec before = @blocks
    spec enclosing = forest.parents_first[at + 1..]
    proof children_are_loose(before, spans, forest.children, enclosing, parent)
    @enclose(parent, forest.children[parent])
    proof enclosing_adds_no_rows(before, @blocks, spans, enclosing, parent)
  }
}

// Grows a parent's block to hold its children's, which have to be complete.
fn Packer.enclose(edit self, parent: Size, children: [Size]) {
  proved require are_siblings(children, @blocks) and parent < @blocks.size
  proved require every child in children {
    @blocks[child].is_tucked or not @blocks[parent].is_tucked
  }

  proved require not children.has(parent) and @blocks[parent].height >= 1
  proved require @running.is_empty()
    and @blocks[parent].height + total_height(@blocks, children) <= @blocks.size
  claim @running.is_empty()
  claim @blocks[parent].height <= (old @blocks)[parent].height + total_height(old @blocks, children)
  claim @blocks.size == old @blocks.size and encloses(@blocks, parent, children)
  claim every index, was in old @blocks {
    if index == parent {
      @blocks[index].start <= was.start
        and was.end <= @blocks[index].end
        and @blocks[index].height >= 1
    } else {
      @blocks[index].is_same_box(was) and (children.has(index) or @blocks[index] == was)
    }
  }

  var block = @blocks[parent]
  rows_below = @stack(children)
  if not block.is_tucked { block.height += rows_below }
  for child in children {
    block.start = min(block.start, @blocks[child].start)
    block.end = max(block.end, @blocks[child].end)
  }

  @blocks[parent] = block
}

// Gives each track its band, and each root its row. The other spans are left in row 0.
fn Packer.stack_tracks(
  edit self,
  roots_by_track: Map<Int, List<Size>>,
  take tucked: List<Bool>,
  spans: ProofOnly<List<Span>>,
) -> Packing {
  proved require @blocks.size == spans.size and are_roots(roots_by_track, spans, spans.size)
  proved require cover(@blocks, spans) and @running.is_empty()
  proved require rows_on(@blocks, spans, roots_by_track.keys()) <= spans.size
  proved require are_tucked_as(@blocks, tucked) and are_tucked_together(tucked, spans)
  claim result.row_count <= spans.size and result.tucked == old tucked
  claim roots_fit(@blocks, spans, result.row_by_span, result.row_count)
  claim only_roots_moved(old @blocks, @blocks, spans)
  claim roots_are_apart(@blocks, spans, result.row_by_span, roots_by_track.keys())
  claim roots_are_on_tracks(@blocks, spans, result.row_by_span, result.tracks)
  claim are_in_order(result.tracks, result.row_count)
  claim every track in result.tracks { is_open_or_flat(track, spans, result.tucked) }
  claim every span in spans {
    if span.place is :on_track(id) { roots_by_track.keys().has(id) }
  }

  var row_by_span = List.filled(@blocks.size, Size(0)), row_count = 0, tracks = List<Track>()
  ids = roots_by_track.keys().sorted()
  for at, id in ids {
    // The roots on the tracks that are done are apart from each other.
    invariant roots_are_apart(@blocks, spans, row_by_span, ids[..at])
    invariant 0 <= row_count <= rows_on(old @blocks, spans, ids[..at])
    invariant tracks.size == at and every i, track in tracks { track.id == ids[i] }
    invariant are_in_order(tracks, row_count)
    invariant every track in tracks { holds_its_roots(track, @blocks, spans, row_by_span) }
    invariant roots_end_by(@blocks, spans, row_by_span, ids[..at], row_count)

    roots = roots_by_track[id]
    prove every index, span in spans { roots.has(index) == (span.place == :on_track(id)) }
    proof track_adds_its_roots(old @blocks, @blocks, spans, ids[..at], id, roots)
    proof fewer_tracks_take_fewer_rows(old @blocks, spans, ids[..at + 1], roots_by_track.keys())
    spec rows_before = row_by_span
    spec blocks_before = @blocks
    track = Track { id, first_row: row_count, row_count: @stack(roots) }
    place_roots(edit row_by_span, roots, track, @blocks)
    proof track_is_apart(
      blocks_before,
      @blocks,
      spans,
      rows_before,
      row_by_span,
      ids[..at],
      track,
      roots,
    )
    row_count += track.row_count
    tracks.push(track)
  }

  Packing { row_by_span, tucked, row_count, tracks }
}

fn place_roots(edit rows: List<Size>, roots: [Size], track: Track, blocks: [Block]) {
  proved require rows.size == blocks.size and are_stacked(blocks, roots, track.row_count)
  proved require track.first_row + track.row_count <= blocks.size
  claim rows.size == blocks.size and every index, row in rows {
    row == if roots.has(index) { track.first_row + blocks[index].offset } else { (old rows)[index] }
  }

  for root in roots { rows[root] = track.first_row + blocks[root].offset }
}

// Gives each child its row, from the roots down.
fn place_children(
  edit rows: List<Size>,
  parents_first: [Size],
  spans: [Span],
  blocks: [Block],
  row_count: ProofOnly<Size>,
) {
  proved require rows.size == spans.size == blocks.size and is_parents_first(parents_first, spans)
  proved require children_fit(blocks, spans) and roots_fit(blocks, spans, rows, row_count)
  claim every index in parents_first { rows[index] + blocks[index].height <= row_count }
  claim rows.size == spans.size
    and every index in parents_first { is_at_offset(index, spans, rows, blocks) }
  claim every index, span in spans {
    if span.place is :on_track(_) { rows[index] == (old rows)[index] }
  }

  for at, index in parents_first {
    // Each block is inside its parent's, and so inside its root's.
    invariant roots_fit(blocks, spans, rows, row_count)
    invariant every done in parents_first[..at] { rows[done] + blocks[done].height <= row_count }

    if spans[index].place is :under(parent) {
      rows[index] = rows[parent] + Int(not blocks[parent].is_tucked) + blocks[index].offset
    }
  }
}

// Puts each sibling's block as high as it fits, earliest first, and returns the rows that they
// take. Tucked siblings all stay in the top row.
fn Packer.stack(edit self, siblings: [Size]) -> Size {
  proved require are_siblings(siblings, @blocks)
  proved require @running.is_empty() and total_height(@blocks, siblings) <= @blocks.size
  claim only_moved(old @blocks, @blocks, siblings) and are_stacked(@blocks, siblings, result)
  claim @running.is_empty() and result <= total_height(old @blocks, siblings)
  claim if every sibling in siblings { @blocks[sibling].is_tucked } { result <= 1 }

  if siblings.first() is some(first) and @blocks[first].is_tucked { return 1 }

  var height = 0
  in_order = siblings.sorted_by(index => (@blocks[index].start, @blocks[index].end))
  proof permutation_distinct(in_order, siblings, index => index)
  for at, sibling in in_order {
    invariant only_moved(old @blocks, @blocks, siblings)
    invariant are_stacked(@blocks, in_order[..at], height)
    invariant 0 <= height <= total_height(old @blocks, in_order[..at])
    invariant every block in @running.items() { block.offset + block.height <= height }
    invariant if at < in_order.size {
      every done in in_order[..at] {
        @blocks[done].end <= @blocks[in_order[at]].start or @running.items().has(@blocks[done])
      }
    }

    @release_ended_by(@blocks[sibling].start)
    block = @place(@blocks[sibling])
    prove block.offset <= height
    prove every done in in_order[..at] { done != sibling and @blocks[done].is_apart_from(block) }
    height = max(height, block.offset + block.height)
    @blocks[sibling] = block
  }

  @release_ended_by(Int.max_value())
  height
}

// Moves a block to the topmost rows that no running block has, and adds it to those.
fn Packer.place(edit self, unplaced: Block) -> Block {
  proved require unplaced.height > 0 and not unplaced.is_tucked
  claim @blocks == old @blocks and result.is_same_box(unplaced) and @running.items().has(result)
  claim every other in old @running.items() {
    @running.items().has(other) and other.is_apart_from(result)
  }

  claim every other in @running.items() { other == result or (old @running.items()).has(other) }
  claim every bottom: Size {
    if every other in old @running.items() { other.offset + other.height <= bottom } {
      result.offset <= bottom
    }
  }

  spec running = @running.items()
  block = Block { ..unplaced, offset: @free_rows.occupy(unplaced.height) }
  @running.push(block, ends_earlier)
  proof permutation_distinct(@running.items(), running + [block], each => each.offset)
  block
}

fn Packer.release_ended_by(edit self, time: Int) {
  claim @blocks == old @blocks
  claim every block in old @running.items() { block.end <= time or @running.items().has(block) }
  claim every block in @running.items() { (old @running.items()).has(block) }
  claim if time == Int.max_value() { @running.is_empty() }

  while @running.peek() is some(block) and block.end <= time {
    spec running = @running.items()
    @free_rows.release(block.offset, block.height)
    @running.pop(ends_earlier)
    proof permutation_distinct(@running.items() + [running[0]], running, each => each.offset)
  }
}

fn ends_earlier(a: Block, b: Block) -> Bool { a.end < b.end }

// The claims on `pack` are written in these terms.

// A tucked child is in the row just below its parent, or in the same row if that's tucked too.
pub spec fn is_below_parent(index: Int, spans: [Span], rows: [Size], tucked: [Bool]) -> Bool {
  rows.size == tucked.size == spans.size
    and 0 <= index < spans.size
    and if spans[index].place is :under(parent) {
      0 <= parent < rows.size
        and if tucked[index] {
          rows[index] == rows[parent] + Int(not tucked[parent])
        } else {
          rows[index] > rows[parent]
        }
    } else {
      true
    }
}

pub spec fn never_overlap(spans: [Span], rows: [Size], tucked: [Bool]) -> Bool {
  rows.size == tucked.size == spans.size and every i, a in spans {
    every j, b in spans {
      i == j
        or rows[i] != rows[j]
        or a.end <= b.start
        or b.end <= a.start
        or (tucked[i] and tucked[j])
    }
  }
}

// No other span comes inside the box of rows and time that a span takes with its descendants,
// unless it's tucked itself. So what one folded span tucks never overlaps what another does.
pub spec fn families_stay_together(spans: [Span], rows: [Size], tucked: [Bool]) -> Bool {
  rows.size == tucked.size == spans.size and every head in 0..spans.size {
    every index in 0..spans.size {
      if not tucked[head] and is_in_box(index, head, spans, rows) {
        is_in_family(index, head, spans, spans.size)
      }
    }
  }
}

spec fn is_in_box(index: Int, head: Int, spans: [Span], rows: [Size]) -> Bool {
  require 0 <= index < spans.size, 0 <= head < spans.size, rows.size == spans.size

  rows[head] <= rows[index]
    and (any member in 0..spans.size {
      is_in_family(member, head, spans, spans.size) and rows[index] <= rows[member]
    })
    and (any member, span in spans {
      is_in_family(member, head, spans, spans.size) and span.start < spans[index].end
    })
    and any member, span in spans {
      is_in_family(member, head, spans, spans.size) and spans[index].start < span.end
    }
}

// Each root names a track that's listed, and its whole family is in that track's rows.
pub spec fn are_on_their_tracks(spans: [Span], rows: [Size], tracks: [Track]) -> Bool {
  rows.size == spans.size and every root, span in spans {
    if span.place is :on_track(id) {
      (any track in tracks { track.id == id }) and every track in tracks {
        every member, row in rows {
          if track.id == id and is_in_family(member, root, spans, spans.size) {
            track.first_row <= row < track.first_row + track.row_count
          }
        }
      }
    }
  }
}

// The tracks share out the rows from the top, in the order of their ids.
pub spec fn are_in_order(tracks: [Track], row_count: Int) -> Bool {
  row_count == end_of(tracks) and every at, track in tracks {
    track.first_row == end_of(tracks[..at]) and every above in tracks[..at] { above.id < track.id }
  }
}

spec fn end_of(tracks: [Track]) -> Int {
  if tracks.last() is some(track) { track.first_row + track.row_count } else { 0 }
}
