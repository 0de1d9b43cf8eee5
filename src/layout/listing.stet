// Matches a clump that the caller kept with the spans at its position in a layout.

part of spanstack

// True if a clump was drawn with these folds, and the spans at its position start and end when it
// does. They might not, if it's from another list of spans.
fn Layout.can_list(self, clump: Clump) -> Bool {
  claim result == (clump.stamp == @stamp and @has_spans_of(clump))
  claim never panics
  claim terminates

  clump.stamp == @stamp
    and clump.count > 0
    and @rows.get(clump.row) is some(row)
    and limit_of(clump) <= row.entries.size
    and row.entries[clump.first].start == clump.start
    and not row.entries[clump.first].is_too_early_for(clump.cutoff)
    and row.count_too_early(clump.first, limit_of(clump), clump.cutoff) == clump.skipped
    and row.latest_end(clump.first, limit_of(clump)) == clump.end
}

// The claims about a clump's spans are written in these terms.

// True if `spans_in` lists this span for the clump.
spec fn Layout.counts(self, clump: Clump, index: Int) -> Bool {
  clump.row < @rows.size and any at, entry in @rows[clump.row].entries {
    clump.first <= at < limit_of(clump)
      and entry.span == index
      and not entry.is_too_early_for(clump.cutoff)
  }
}

spec fn Layout.is_in_own_row(self, clump: Clump) -> Bool {
  clump.row < @rows.size
    and limit_of(clump) <= @rows[clump.row].entries.size
    and every at in clump.first..limit_of(clump) {
      @row_of(@rows[clump.row].entries[at].span) == clump.row
    }
}

// True if a clump's count is right, and it runs from the earliest start of those spans to their
// latest end.
spec fn Layout.has_spans_of(self, clump: Clump) -> Bool {
  if not @is_in_own_row(clump) or clump.count == 0 { return false }
  entries = @rows[clump.row].entries
  clump.skipped
      == entries[clump.first..limit_of(clump)].count(entry => entry.is_too_early_for(clump.cutoff))
    and not entries[clump.first].is_too_early_for(clump.cutoff)
    and entries[clump.first].start == clump.start
    and (any at in clump.first..limit_of(clump) {
      not entries[at].is_too_early_for(clump.cutoff) and entries[at].end == clump.end
    })
    and every at in clump.first..limit_of(clump) {
      clump.start <= entries[at].start and entries[at].end <= clump.end
    }
}

// True if two spans are in order, and don't overlap unless both are tucked.
spec fn Layout.can_follow(self, earlier: Size, later: Size) -> Bool {
  @spans.get(earlier) is some(a)
    and @spans.get(later) is some(b)
    and (a.start, a.end, earlier) < (b.start, b.end, later)
    and (a.end <= b.start or (@tucked[earlier] and @tucked[later]))
}
