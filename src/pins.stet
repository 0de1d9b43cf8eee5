// Points out the hits that are hidden in clumps.

// Marks the hits whose first pixel in this row is `x`. `span` is the lowest of their indexes.
pub data Pin { span: Size, row: Size, x: Int }

// It holds the index that names no span.
pub type BadHit = missing_hit(Int)

BadHit is Shown {
  fn text(self) -> Text {
    match self {
      :missing_hit(index) => "there's no span {index} to point out"
    }
  }
}
