// Turns generated values into valid traces, folds and views.

import random

import ./span { Place, Span }
import ./view { View }

// There are few times, so that spans often touch, tie and overlap.
pub type Tick = Int where 0 <= it <= 40

pub data Sketch { start: Tick, length: Tick, is_short: Bool, is_root: Bool, pick: u8 }

// The spans come out shuffled, and a child needn't lie within its parent's time.
pub fn trace_of(sketches: [Sketch], seed: u8) -> List<Span> {
  var indexes = List.filled_by(sketches.size, index => index), rng = random.new(seed)
  rng.shuffle(edit indexes)

  var spans = List.filled(sketches.size, Span { start: 0, end: 0 })
  for at, sketch in sketches {
    pick = Int(sketch.pick)
    spans[indexes[at]] = Span {
      start: sketch.start,
      end: sketch.start + if sketch.is_short { sketch.length % 3 } else { sketch.length },
      place: if sketch.is_root or at == 0 {
        :on_track(pick % 3)
      } else {
        :under(indexes[pick % at])
      },
    }
  }

  spans
}

pub data Folds { track_ids: List<Int> = [], indexes: List<Int> = [] }

// A pick usually folds the parent of a span, so that it has an effect. It may fold a root's track.
pub fn folds_of(spans: [Span], picks: [u8]) -> Folds {
  var folds = Folds {}
  if spans.is_empty() { return folds }
  for pick in picks {
    index = Int(pick) / 3 % spans.size
    match spans[index].place {
      :on_track(id) if pick % 3 == 0 => folds.track_ids.push(id)
      :under(parent) if pick % 3 != 0 => folds.indexes.push(parent)
      else => folds.indexes.push(index)
    }
  }

  folds
}

// With more picks than this, nearly every span would be tucked.
pub type Picks = List<u8> where it.size <= 5

// The model of tucking, which returns the outermost fold above a span.
pub fn Folds.that_tucks(self, index: Int, spans: [Span]) -> Place? {
  place = spans[index].place
  match place {
    :on_track(id) => if @track_ids.has(id) { place } else { none }
    :under(parent) => @that_tucks(parent, spans)
      else if @indexes.has(parent) { some(place) } else { none }
  }
}

pub type Small = Int where 1 <= it <= 4
pub type Medium = Int where 1 <= it <= 80

// A view of a generated trace, at a zoom where some of its spans are slivers and some aren't.
pub data Zoom { start: Tick, length: Medium, width: Medium, min_bar_width: Small }

// The first row to draw, counted from 1, and how many. With none, all the rows are drawn.
pub type Rows = (Small, Small)?

pub fn Zoom.view(self, rows: Rows = none) -> View {
  view = View {
    start: @start,
    end: @start + @length,
    width: @width,
    min_bar_width: @min_bar_width,
    label_padding: 1,
    min_label_width: 2,
  }

  (first, most) = rows else return view
  View { ..view, first_row: first - 1, max_rows: most }
}

// The length of a span in a crowded row, which is at most a few pixels.
pub type Length = Int where 0 <= it <= 12
