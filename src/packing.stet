// Gives each span its row.
//
// A family is packed as one block, with the parent in the top row and its children's blocks below.
// Blocks never overlap, so nothing comes between a parent and its descendants.

import ./forest { Forest }
import ./free_rows { Band, FreeRows }
import ./span { BadSpan, Span, are_good }

// The band of rows that one track takes.
pub data Track { id: Int, first_row: Size, row_count: Size }

pub data Packing { row_by_span: List<Size>, row_count: Size, tracks: List<Track> }

// The box that a span takes with its descendants, which may start before it or outlast it. `offset`
// counts from the row below its parent, or for a root from the first row of its track.
type Block { start: Int, end: Int, height: Size = 1, offset: Size = 0 }

// `blocks` has one for each span. The other fields are scratch space, which `stack` leaves empty.
type Packer { blocks: List<Block>, running: Heap<Block>, free_rows: FreeRows }
  // Each running block holds a band of its own.
  claim every block in @running.items() { @free_rows.held.has(block.band()) }
  claim @running.items().all_distinct(block => block.offset)

pub fn pack(spans: [Span]) -> Packing fails BadSpan {
  claim succeeds == are_good(spans)
  claim if fails problem { problem.is_true_of(spans) }
  claim if succeeds {
    every index in 0..spans.size { is_below_parent(index, spans, result.row_by_span) }
  }

  forest = Forest.new(spans)
  var packer = Packer.new(spans)
  for parent in reverse forest.parents_first { packer.enclose(parent, forest.children[parent]) }

  var row_by_span = List.filled(spans.size, Size(0)), row_count = 0, tracks = List<Track>()
  for id in forest.roots_by_track.keys().sorted() {
    roots = forest.roots_by_track[id]
    track = Track { id, first_row: row_count, row_count: packer.stack(roots) }
    for root in roots {
      row_by_span[root] = track.first_row + packer.blocks[root].offset
    }

    row_count += track.row_count
    tracks.push(track)
  }

  for at, index in forest.parents_first {
    invariant every done in forest.parents_first[..at] { is_below_parent(done, spans, row_by_span) }

    if spans[index].place is :under(parent) {
      row_by_span[index] = row_by_span[parent] + 1 + packer.blocks[index].offset
    }
  }

  Packing { row_by_span, row_count, tracks }
}

fn Packer.new(spans: [Span]) -> Packer {
  blocks = spans.map(span => Block { start: span.start, end: span.end })
  Packer { blocks, running: Heap(), free_rows: FreeRows.new() }
}

// Grows a parent's block to hold its children's, which have to be complete.
fn Packer.enclose(edit self, parent: Size, children: [Size]) {
  var block = @blocks[parent]
  block.height += @stack(children)
  for child in children {
    block.start = min(block.start, @blocks[child].start)
    block.end = max(block.end, @blocks[child].end)
  }

  @blocks[parent] = block
}

// Puts each sibling's block as high as it fits, earliest first, and returns the rows that they
// take.
fn Packer.stack(edit self, siblings: [Size]) -> Size {
  var height = 0
  for sibling in siblings.sorted_by(index => (@blocks[index].start, @blocks[index].end)) {
    var block = @blocks[sibling]
    @release_ended_by(block.start)
    spec running = @running.items()
    block.offset = @free_rows.occupy(block.height)
    height = max(height, block.offset + block.height)
    @running.push(block, ends_earlier)
    proof permutation_distinct(@running.items(), running + [block], each => each.offset)
    @blocks[sibling] = block
  }

  @release_ended_by(Int.max_value())
  height
}

fn Packer.release_ended_by(edit self, time: Int) {
  while @running.peek() is some(block) and block.end <= time {
    spec running = @running.items()
    @free_rows.release(block.offset, block.height)
    @running.pop(ends_earlier)
    proof permutation_distinct(@running.items() + [running[0]], running, each => each.offset)
  }
}

fn ends_earlier(a: Block, b: Block) -> Bool { a.end < b.end }

spec fn Block.band(self) -> Band { Band { from: @offset, to: @offset + @height } }

pub spec fn is_below_parent(index: Int, spans: [Span], rows: [Size]) -> Bool {
  rows.size == spans.size
    and 0 <= index < spans.size
    and if spans[index].place is :under(parent) {
      0 <= parent < rows.size and rows[index] > rows[parent]
    } else {
      true
    }
}
