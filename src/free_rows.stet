// Keeps track of which rows are free, and finds the topmost gap of a given height.
//
// Each call takes logarithmic time (amortized), however tall the gap is and however many gaps there
// are. A list of gaps would be quadratic on a wide trace, and a flag for each row on a deep one.

// How many free rows a stretch has in a run at its top, at its bottom, and anywhere in it.
type Gaps { top: Size, bottom: Size, longest: Size }

fn uniform(free: Size) -> Gaps { Gaps { top: free, bottom: free, longest: free } }

// Joins two stretches that have `half` rows each.
fn joined(upper: Gaps, lower: Gaps, half: Size) -> Gaps {
  Gaps {
    top: if upper.top == half { half + lower.top } else { upper.top },
    bottom: if lower.bottom == half { half + upper.bottom } else { lower.bottom },
    longest: max(max(upper.longest, lower.longest), upper.bottom + lower.top),
  }
}

// A segment tree, in which levels[k][i] describes the 2^k rows that begin at row i * 2^k.
pub type FreeRows { levels: List<List<Gaps>> }

pub fn FreeRows.new() -> FreeRows { FreeRows { levels: [[uniform(1)]] } }

// Takes the topmost `height` free rows that are next to each other, and returns the first of them.
pub fn FreeRows.occupy(edit self, height: Size) -> Size {
  require height > 0

  while @levels[@root_level()][0].longest < height { @double() }
  top = @first_gap(height)
  @mark(@root_level(), 0, top, top + height, is_free: false)
  top
}

// Frees the rows that one call of `occupy` took. It has to be given exactly those, since `mark`
// leaves the nodes below a wholly occupied one looking free.
pub fn FreeRows.release(edit self, top: Size, height: Size) {
  @mark(@root_level(), 0, top, top + height, is_free: true)
}

fn FreeRows.root_level(self) -> Size { @levels.size - 1 }

// Adds as many free rows at the bottom as there are rows already.
fn FreeRows.double(edit self) {
  for level, edit nodes in @levels { nodes.grow_by(nodes.size, uniform(1 << level)) }
  @levels.push([@from_halves(@levels.size, 0)])
}

fn FreeRows.from_halves(self, level: Size, index: Size) -> Gaps {
  halves = @levels[level - 1]
  joined(halves[2 * index], halves[2 * index + 1], 1 << (level - 1))
}

fn FreeRows.first_gap(self, height: Size) -> Size {
  var index = 0
  for level in reverse 0..@root_level() {
    index *= 2
    upper = @levels[level][index]
    if upper.longest >= height { continue }
    index += 1
    if upper.bottom + @levels[level][index].top >= height { return (index << level) - upper.bottom }
  }

  index
}

// Marks those of the rows from..to that are under one node.
fn FreeRows.mark(edit self, level: Size, index: Size, from: Size, to: Size, is_free: Bool) {
  claim terminates

  top = index << level
  bottom = (index + 1) << level
  if to <= top or bottom <= from { return }
  if from <= top and bottom <= to {
    @levels[level][index] = uniform(if is_free { bottom - top } else { 0 })
    return
  }

  // allow(deep-input): Each call goes down a level, and the rows double with each level.
  @mark(level - 1, 2 * index, from, to, is_free)
  @mark(level - 1, 2 * index + 1, from, to, is_free)
  @levels[level][index] = @from_halves(level, index)
}
