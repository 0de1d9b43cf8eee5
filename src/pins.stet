// Points out the hits that are hidden in clumps, or under other marks.

// Marks the hits whose first pixel in this row is `x`. `span` is the lowest of their indexes.
pub data Pin { span: Size, row: Size, x: Int }

// It holds the index that names no span.
pub type BadHit = missing_hit(Int)

BadHit is Shown {
  fn text(self) -> Text {
    match self {
      :missing_hit(index) => "there's no span {index} to point out"
    }
  }
}

// True if they go from top to bottom and left to right, each at a pixel of its own in the drawing.
pub spec fn are_in_order(pins: [Pin], width: Int) -> Bool {
  (every pin in pins { 0 <= pin.x < width }) and every at in 1..pins.size {
    (pins[at - 1].row, pins[at - 1].x) < (pins[at].row, pins[at].x)
  }
}
