// What the caller asks to see, and how its times turn into pixels.
//
// The arithmetic is exact, in 128 bits. A float couldn't tell one nanosecond since 1970 from the
// next.

must not panic

pub type Width = Int where it >= 1

// The window of time from `start` to `end`, drawn `width` pixels wide.
pub data View {
  start: Int,
  end: Int,
  width: Int,
  first_row: Size = 0,
  max_rows: Size? = none,       // How many rows to draw, or none for all the rest.
  min_bar_width: Width = 2,     // A span that's narrower than this many pixels is a sliver.
  label_padding: Size = 4,      // The pixels to leave on each side of a label.
  min_label_width: Width = 16,  // With less room than this, there's no label.
}

// Code asks these two where a claim says `has_row` or `has_time`.
internal fn View.shows_row(self, row: Size) -> Bool {
  claim result == @has_row(row)

  row >= @first_row and not (@max_rows is some(most) and row - @first_row >= most)
}

internal fn View.shows_time(self, start: Int, end: Int) -> Bool {
  proved require start <= end and @start < @end
  claim result == @has_time(start, end)

  if start == end { @start <= start <= @end } else { start < @end and @start < end }
}

pub type BadView = empty_window | no_width

BadView is Shown {
  fn text(self) -> Text {
    match self {
      :empty_window => "the window has to end after it starts"
      :no_width => "the drawing has to be at least one pixel wide"
    }
  }
}

// A run of pixels, counted from the drawing's left edge.
pub data Pixels { x: Int, width: Width } where 0 <= x <= Int.max_value() - width

// Returns the pixel that comes after the last of these.
internal fn Pixels.end(self) -> Int { @x + @width }

// Code asks this where a claim says `has`.
internal fn Pixels.contains(self, x: Int) -> Bool {
  claim result == @has(x)

  @x <= x < @end()
}

pub spec fn Pixels.has(self, x: Int) -> Bool { @x <= x < @x + @width }

pub spec fn Pixels.is_within(self, outer: Pixels) -> Bool {
  outer.x <= @x and @x + @width <= outer.x + outer.width
}

// True if none of these is to the right of the other's first, so the two share at most that one.
pub spec fn Pixels.ends_by_first_pixel_of(self, other: Pixels) -> Bool {
  @x + @width - 1 <= other.x
}

// Returns the room for a label on a bar or a clump, or none if there's too little.
pub fn label_within(visible: Pixels, view: View) -> Pixels? {
  claim (result is none) == (visible.width < view.min_label_width + 2 * view.label_padding)
  claim if result is some(label) { label.is_within(visible) }
  claim view.is_label_of(result, visible)

  room = visible.width - 2 * view.label_padding
  if room < view.min_label_width { return none }
  Pixels { x: visible.x + view.label_padding, width: room }
}

// A view's window and width, once they've been checked.
pub type Scale { pub readonly start: Int, pub readonly end: Int, pub readonly width: Width }
  where start < end

pub fn Scale.new(view: View) -> Scale fails BadView {
  claim fails == (view.end <= view.start or view.width < 1)
  claim if succeeds { result.is_of(view) }

  if view.end <= view.start { fail :empty_window }
  if view.width < 1 { fail :no_width }
  Scale { start: view.start, end: view.end, width: view.width }
}

pub fn time_between(start: Int, end: Int) -> u64 {
  require start <= end

  u64(i128(end) - start)
}

// Returns the shortest time that's at least this many pixels wide.
pub fn Scale.time_for(self, pixels: Width) -> i128 {
  claim (result - 1) * @width < pixels * (@end - @start) <= result * @width

  (i128(pixels) * time_between(@start, @end) - 1) / @width + 1
}

// Returns the first time in the window that falls in this pixel or a later one.
pub fn Scale.time_at(self, x: Int) -> Int {
  require 0 <= x <= @width
  claim @begins_at(x, result)

  if x == 0 { @start } else { Int(@start + @time_for(x)) }
}

// Returns the pixel that a time falls in. A time outside the window is cut off at its edge.
fn Scale.x_of(self, time: Int) -> Int {
  claim 0 <= result <= @width
  claim result == @view().pixel_of(time)

  elapsed = time_between(@start, time.clamp(@start, @end))
  Int(i128(elapsed) * @width / time_between(@start, @end))
}

// Returns the visible part of a stretch of time that's in the window. If that would round to
// nothing, it gets one pixel, which it may share with a neighbor.
pub fn Scale.pixels(self, start: Int, end: Int) -> Pixels {
  claim result.x + result.width <= @width
  claim @view().puts_at(start, end, result)

  x = @first_x(start)
  Pixels { x, width: max(@x_of(end) - x, 1) }
}

// Returns the same for a clump, whose last span may start in the pixel that rounding leaves out.
pub fn Scale.clump_pixels(self, start: Int, last_start: Int, end: Int) -> Pixels {
  claim result.x + result.width <= @width
  claim result.x == @view().first_pixel(start)
  claim result.x + result.width
    == max(@view().end_pixel(start, end), @view().first_pixel(last_start) + 1)

  pixels = @pixels(start, end)
  if last_start == start { return pixels }  // This saves a lone sliver a division.
  Pixels { x: pixels.x, width: max(pixels.width, @first_x(last_start) + 1 - pixels.x) }
}

fn Scale.first_x(self, start: Int) -> Int { min(@x_of(start), @width - 1) }

// Stretches of time that follow each other share at most one pixel, which is all of one of them.
pub proof fn neighbors_barely_overlap(scale: Scale, earlier: (Int, Int), later: (Int, Int)) {
  spec left = scale.pixels(earlier.0, earlier.1)
  spec right = scale.pixels(later.0, later.1)

  require earlier.0 <= earlier.1 <= later.0 <= later.1

  claim left.x + left.width - right.x <= if min(left.width, right.width) == 1 { 1 } else { 0 }
}

// The claims about a drawing are written in these terms.

// True if the view has the fault that a failure says.
pub spec fn BadView.is_true_of(self, view: View) -> Bool {
  match self {
    :empty_window => view.end <= view.start
    :no_width => view.width < 1
  }
}

pub spec fn Scale.is_of(self, view: View) -> Bool {
  @start == view.start and @end == view.end and @width == view.width
}

pub spec fn View.has_row(self, row: Int) -> Bool {
  @first_row <= row and if @max_rows is some(most) { row < @first_row + most } else { true }
}

// True if some of this time is in the window. An instant on the window's edge counts.
pub spec fn View.has_time(self, start: Int, end: Int) -> Bool {
  max(start, @start) < min(end, @end) or (start == end and @start <= start <= @end)
}

// True if this much time is wide enough to see.
pub spec fn View.can_see(self, time: Int) -> Bool {
  time * @width >= @min_bar_width * (@end - @start)
}

// Where a span is drawn is said of a View alone. This lets code that has only a Scale say it too.
pub spec fn Scale.view(self) -> View { View { start: @start, end: @end, width: @width } }

// The pixel that a time falls in, which is 0 before the window and `width` after it.
internal spec fn View.pixel_of(self, time: Int) -> Int { pixel_at(time, @start, @end, @width) }

// This takes no view, so that the prover sees without dividing that a view's options don't matter.
spec fn pixel_at(time: Int, start: Int, end: Int, width: Int) -> Int {
  opaque

  claim if width >= 0 { 0 <= result <= width }

  if time <= start {
    0
  } else if time >= end {
    width
  } else {
    (time - start) * width / (end - start)
  }
}

// The first pixel of something that starts at this time.
pub spec fn View.first_pixel(self, start: Int) -> Int { min(@pixel_of(start), @width - 1) }

// The pixel that comes after a stretch of time. Its end is rounded down like its start, and if that
// leaves nothing, it gets one pixel.
pub spec fn View.end_pixel(self, start: Int, end: Int) -> Int {
  max(@pixel_of(end), @first_pixel(start) + 1)
}

pub spec fn View.puts_at(self, start: Int, end: Int, pixels: Pixels) -> Bool {
  pixels.x == @first_pixel(start) and pixels.x + pixels.width == @end_pixel(start, end)
}

// True if this is the first time in the window that falls in pixel x or a later one.
pub spec fn Scale.begins_at(self, x: Int, first: Int) -> Bool {
  if x == 0 { return first == @start }
  @start < first <= @end
    and (x < @width or first == @end)
    and every time: Int { (@view().pixel_of(time) >= x) == (time >= first) }
}

pub proof fn later_is_further_right(view: View, time: Int) {
  require view.start < view.end, view.width >= 1
  claim every earlier: Int {
    if earlier <= time { view.pixel_of(earlier) <= view.pixel_of(time) }
  }

  claim every later: Int {
    if later >= time { view.pixel_of(later) >= view.pixel_of(time) }
  }
}

// True if the label is all of the pixels but the padding, or is none because that's too few.
pub spec fn View.is_label_of(self, label: Pixels?, pixels: Pixels) -> Bool {
  room = pixels.width - 2 * @label_padding
  match label {
    some(found) =>
      found.x == pixels.x + @label_padding and found.width == room and room >= @min_label_width
    none => room < @min_label_width
  }
}
