// Makes a layout, by packing its spans and filing each in its row.

part of spanstack

fn Layout.pack(take spans: Frozen<List<Span>>, track_ids: [Int], indexes: [Int]) -> Layout
    fails BadSpan {
  proved require every index in indexes { 0 <= index < spans.size }

  packed = packing.pack(spans, track_ids, indexes)
  rows = rows_of(spans, packed.row_by_span, packed.tucked, packed.row_count)
  Layout {
    tracks: packed.tracks,
    spans,
    stamp: stamp_of(packed.tucked),
    tucked: packed.tucked,
    row_by_span: packed.row_by_span,
    rows,
  }
}

fn rows_of(spans: [Span], row_by_span: [Size], tucked: [Bool], row_count: Size) -> List<Row> {
  proved require are_good(spans) and packing.never_overlap(spans, row_by_span, tucked)
  proved require row_count <= spans.size and every row in row_by_span { row < row_count }
  claim result.size == row_count and are_filed(result, spans, row_by_span, tucked)

  var unsorted = List.filled(row_count, List<Entry>())
  for index, each in spans {
    invariant every number, entries in unsorted {
      are_apart(entries) and is_row_of(entries, number, spans[..index], row_by_span, tucked)
    }

    unsorted[row_by_span[index]].push(Entry {
      span: index,
      start: each.start,
      end: each.end,
      is_tucked: tucked[index],
    })
  }

  var rows = List<Row>()
  for entries in take unsorted {
    invariant every number, row in rows {
      row.entries.all_distinct(entry => entry.span)
        and is_row_of(row.entries, number, spans, row_by_span, tucked)
    }

    rows.push(Row.new(entries))
  }

  rows
}

fn Layout.has_track(self, id: Int) -> Bool {
  claim result == any track in @tracks { track.id == id }

  @tracks.get(@tracks.partition_point(track => track.id < id))?.id == id
}

// Returns the lowest of these indexes that has no span.
fn Layout.lowest_missing(self, indexes: [Int]) -> Int? {
  indexes.filter(index => not (0 <= index < @spans.size)).min()
}

// The claims about layouts are written in these terms.

// True if each child is below its parent, no spans in a row overlap, each family stays together on
// its root's track, and there are no more rows than spans. Only tucked spans are excused from any.
spec fn Layout.is_well_packed(self) -> Bool {
  (every index in 0..@spans.size {
    packing.is_below_parent(index, @spans, @row_by_span, @tucked)
  })
    and packing.never_overlap(@spans, @row_by_span, @tucked)
    and packing.families_stay_together(@spans, @row_by_span, @tucked)
    and packing.are_on_their_tracks(@spans, @row_by_span, @tracks)
    and packing.are_in_order(@tracks, @row_count())
    and @row_count() <= @spans.size
}

// Each span is filed once, in its own row and with its own times.
spec fn are_filed(rows: [Row], spans: [Span], row_by_span: [Size], tucked: [Bool]) -> Bool {
  row_by_span.size == tucked.size == spans.size
    and (every row in row_by_span { row < rows.size })
    and every number, row in rows {
      row.entries.all_distinct(entry => entry.span)
        and is_row_of(row.entries, number, spans, row_by_span, tucked)
    }
}

spec fn is_row_of(
  entries: [Entry],
  row: Int,
  spans: [Span],
  row_by_span: [Size],
  tucked: [Bool],
) -> Bool {
  spans.size <= row_by_span.size == tucked.size
    and (every entry in entries {
      entry.span < spans.size
        and row_by_span[entry.span] == row
        and entry.start == spans[entry.span].start
        and entry.end == spans[entry.span].end
        and entry.is_tucked == tucked[entry.span]
    })
    and every index in 0..spans.size {
      if row_by_span[index] == row {
        any entry in entries { entry.span == index }
      }
    }
}
