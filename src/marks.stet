// A mark is a bar or a clump, which is what a drawing shows a span by.

import ./folds { Stamp }
import ./view { Pixels }

// A span that's wide enough to see. `span` is its index in the list that the layout was made from,
// `pixels` is its visible part, and `label` is the room for text there.
pub data Bar { span: Size, row: Size, pixels: Pixels, label: Pixels? }

// One or more slivers or tucked spans in a row, with no bar or visible gap between them. It counts
// only those in the window, and `tucked` says how many of those are tucked. `start` and `end` are
// their earliest and latest times.
//
// The last four fields tell `spans_in` where they are. `first` is the first one's position in its
// row. If tucked spans that ended before the window lie among them there, `skipped` is how many,
// and `cutoff` is when the window starts. `stamp` says how the layout was folded, since another
// fold can put other spans with the same times in that position.
pub data Clump {
  count: Size,
  tucked: Size = 0,
  row: Size,
  pixels: Pixels,
  label: Pixels?,
  start: Int,
  end: Int,
  first: Size,
  skipped: Size = 0,
  cutoff: Int = Int.min_value(),
  stamp: Stamp? = none,
}

// Returns the position in its row of the first span that comes after a clump. It isn't a method,
// since callers of the package would then see it.
pub fn limit_of(clump: Clump) -> Int { clump.first + clump.count + clump.skipped }

// The claims about marks are written in these terms.

// True if each list is in order, and no two marks share more than one pixel.
pub spec fn barely_overlap(bars: [Bar], clumps: [Clump]) -> Bool {
  (every at, bar in bars {
    every earlier in bars[..at] {
      comes_first(earlier.row, earlier.pixels, bar.row, bar.pixels)
    }
  })
    and (every at, clump in clumps {
      every earlier in clumps[..at] {
        comes_first(earlier.row, earlier.pixels, clump.row, clump.pixels)
      }
    })
    and every bar in bars {
      every clump in clumps {
        comes_first(bar.row, bar.pixels, clump.row, clump.pixels)
          or comes_first(clump.row, clump.pixels, bar.row, bar.pixels)
      }
    }
}

spec fn comes_first(row: Int, pixels: Pixels, other_row: Int, other_pixels: Pixels) -> Bool {
  row < other_row or (row == other_row and pixels.ends_by_first_pixel_of(other_pixels))
}
