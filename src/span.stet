// What the caller supplies. A span is known by its index in the caller's list, which is how a child
// names its parent and how a drawing names what it shows.

// A span is either the root of a family on a track, or the child of the span at an index. A child
// has no track of its own, since its family has to stay together.
pub type Place = on_track(Int) | under(Int)

// Times are in any one unit. A span that ends when it starts is an instant.
pub data Span { start: Int, end: Int, place: Place = :on_track(0) }

// Each case holds the index of the span that's at fault.
pub type BadSpan = ends_before_start(Int) | missing_parent(Int) | circular_parents(Int)

BadSpan is Shown {
  fn text(self) -> Text {
    match self {
      :ends_before_start(index) => "span {index} ends before it starts"
      :missing_parent(index) => "the parent of span {index} isn't in the list"
      :circular_parents(index) => "the ancestors of span {index} go in a circle"
    }
  }
}
