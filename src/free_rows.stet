// Keeps track of which rows are free, and finds the topmost gap of a given height.
//
// Each call takes logarithmic time (amortized), however tall the gap is and however many gaps there
// are. A list of gaps would be quadratic on a wide trace, and a flag for each row on a deep one.

part proofs/free_rows

// How many free rows a stretch has in a run at its top, at its bottom, and anywhere in it.
type Gaps { top: Size, bottom: Size, longest: Size }

fn uniform(free: Size) -> Gaps { Gaps { top: free, bottom: free, longest: free } }

// Joins two stretches that have `half` rows each.
fn joined(upper: Gaps, lower: Gaps, half: Size) -> Gaps {
  Gaps {
    top: if upper.top == half { half + lower.top } else { upper.top },
    bottom: if lower.bottom == half { half + upper.bottom } else { lower.bottom },
    longest: max(max(upper.longest, lower.longest), upper.bottom + lower.top),
  }
}

// The rows from..to, which one call of `occupy` took.
pub spec data Band { from: Int, to: Int }

pub spec fn are_free(held: [Band], from: Int, to: Int) -> Bool {
  every band in held { min(band.to, to) <= max(band.from, from) }
}

pub type FreeRows { tree: Tree, pub readonly held: ProofOnly<List<Band>> }
  claim @tree.is_complete() and @tree.describes(@held) and are_apart(@held)

pub fn FreeRows.new() -> FreeRows {
  claim result.held.is_empty()

  FreeRows { tree: Tree { levels: [[uniform(1)]] }, held: proof_only([]) }
}

// Takes the topmost `height` free rows that are next to each other, and returns the first of them.
pub fn FreeRows.occupy(edit self, height: Size) -> Size {
  require height > 0
  claim are_free(old @held, result, result + height)
  claim every higher in 0..result { not are_free(old @held, higher, higher + height) }
  claim @held == old @held + [Band { from: result, to: result + height }]

  while @tree.longest_gap() < height {
    decreases if @tree.longest_gap() < height { 1 + max(height - @tree.row_count(), 0) } else { 0 }

    @tree.double(@held)
  }

  top = @tree.first_gap(height, @held)
  after: ProofOnly<List<Band>> = proof_only(@held + [Band { from: top, to: top + height }])
  @tree.mark_all(top, top + height, is_free: false, before: @held, after: after)
  @held = after
  top
}

// Frees the rows that one call of `occupy` took. It has to be given exactly those, since `mark`
// leaves the nodes below a wholly occupied one looking free.
pub fn FreeRows.release(edit self, top: Size, height: Size) {
  spec released = Band { from: top, to: top + height }

  proved require @held.has(released)
  claim @held == (old @held).filter(band => band != released)

  after: ProofOnly<List<Band>> = proof_only(@held.filter(band => band != released))
  @tree.mark_all(top, top + height, is_free: true, before: @held, after: after)
  @held = after
}

// A segment tree, in which levels[k][i] describes the 2^k rows that begin at row i * 2^k.
type Tree { levels: List<List<Gaps>> }

fn Tree.root_level(self) -> Size { @levels.size - 1 }

fn Tree.longest_gap(self) -> Size { @levels[@root_level()][0].longest }

// Adds as many free rows at the bottom as there are rows already.
fn Tree.double(edit self, held: ProofOnly<List<Band>>) {
  proved require @is_complete() and @describes(held)
  claim @is_complete() and @describes(held)
  claim @row_count() == 2 * (old self).row_count() and @longest_gap() >= (old self).row_count()

  for level, edit nodes in @levels { nodes.grow_by(nodes.size, uniform(1 << level)) }
  @levels.push([@from_halves(@levels.size, 0)])
  proof doubling_is_right(old self, self, held)
  proof edges(@levels.size - 2, 0)
}

fn Tree.from_halves(self, level: Size, index: Size) -> Gaps {
  halves = @levels[level - 1]
  joined(halves[2 * index], halves[2 * index + 1], 1 << (level - 1))
}

fn Tree.first_gap(self, height: Size, held: ProofOnly<List<Band>>) -> Size {
  proved require @is_complete() and @describes(held)
  proved require 0 < height <= @longest_gap()
  claim are_free(held, result, result + height) and result + height <= @row_count()
  claim every higher in 0..result { not are_free(held, higher, higher + height) }

  var index = 0
  proof root_has_first_gap(self, held, height)
  for level in reverse 0..@root_level() {
    invariant 0 <= index < @levels[level].size and has_first_gap(held, level, index, height)
    invariant edge(level, index + 1) <= @row_count()

    proof halves_of_first_gap(held, level, index, height)
    index *= 2
    upper = @levels[level][index]
    if upper.longest >= height { continue }
    index += 1
    if upper.bottom + @levels[level][index].top >= height { return (index << level) - upper.bottom }
  }

  index
}

// Marks the rows from..to. `before` and `after` are the bands that are held before and after that.
fn Tree.mark_all(
  edit self,
  from: Size,
  to: Size,
  is_free: Bool,
  before: ProofOnly<List<Band>>,
  after: ProofOnly<List<Band>>,
) {
  proved require @is_complete() and @describes(before) and to <= @row_count()
  proved require is_change(before, after, from, to, is_free)
  claim @is_complete() and @describes(after)

  proof all_are_under_root(self)
  @mark(@root_level(), 0, from, to, is_free, before, after)
}

// Marks those of the rows from..to that are under one node.
fn Tree.mark(
  edit self,
  level: Size,
  index: Size,
  from: Size,
  to: Size,
  is_free: Bool,
  before: ProofOnly<List<Band>>,
  after: ProofOnly<List<Band>>,
) {
  proved require @is_complete() and level < @levels.size and index < @levels[level].size
  proved require is_change(before, after, from, to, is_free)
  proved require not is_within(level + 1, index / 2, from, to)
  proved require @describes_under(before, level, index)
  claim @is_same_outside(old self, level, index) and @describes_under(after, level, index)
  claim never panics except ["deep recursion"]
  claim terminates

  proof node_is_in_range(self, level, index)
  top = index << level
  bottom = (index + 1) << level
  proof effect_of_change(before, after, from, to, is_free, level, index)
  if to <= top or bottom <= from { return }
  if from <= top and bottom <= to {
    @levels[level][index] = uniform(if is_free { bottom - top } else { 0 })
    return
  }

  prove every lower, nodes in @levels {
    every at in 0..nodes.size {
      is_under(lower, at, level, index)
        == (is_under(lower, at, level - 1, 2 * index)
          or is_under(lower, at, level - 1, 2 * index + 1)
          or (lower == level and at == index))
    }
  } by {
    under_halves(lower, at, level, index)
  }

  // allow(deep-input): Each call goes down a level, and the rows double with each level.
  @mark(level - 1, 2 * index, from, to, is_free, before, after)
  @mark(level - 1, 2 * index + 1, from, to, is_free, before, after)
  prove @describes_under(after, level - 1, 2 * index)
  prove @levels[level - 1][2 * index].runs() == stored_runs(after, level - 1, 2 * index)
  prove @levels[level - 1][2 * index + 1].runs() == stored_runs(after, level - 1, 2 * index + 1)
  @levels[level][index] = @from_halves(level, index)
}
