// What the caller supplies. A span is known by its index in the caller's list, which is how a child
// names its parent and how a drawing names what it shows.

// A span is either the root of a family on a track, or the child of the span at an index. A child
// has no track of its own, since its family has to stay together.
pub type Place = on_track(Int) | under(Int)

// Times are in any one unit. A span that ends when it starts is an instant.
pub data Span { start: Int, end: Int, place: Place = :on_track(0) }

// Each case holds the index of the span that's at fault.
pub type BadSpan = ends_before_start(Int) | missing_parent(Int) | circular_parents(Int)

BadSpan is Shown {
  fn text(self) -> Text {
    match self {
      :ends_before_start(index) => "span {index} ends before it starts"
      :missing_parent(index) => "the parent of span {index} isn't in the list"
      :circular_parents(index) => "the ancestors of span {index} go in a circle"
    }
  }
}

// The claims about spans are written in these terms.

pub spec fn are_good(spans: [Span]) -> Bool {
  every index, span in spans {
    span.start <= span.end and reaches_root(index, spans, spans.size)
  }
}

// True if following a span's parents leads to a root in at most this many steps.
pub spec fn reaches_root(index: Int, spans: [Span], steps: Int) -> Bool {
  decreases steps

  0 <= index < spans.size and match spans[index].place {
    :on_track(_) => true
    :under(parent) => steps > 0 and reaches_root(parent, spans, steps - 1)
  }
}

// True if `member` is `head`, or is its descendant by at most this many steps.
pub spec fn is_in_family(member: Int, head: Int, spans: [Span], steps: Int) -> Bool {
  decreases steps

  0 <= member < spans.size
    and (member == head
      or (steps > 0
        and spans[member].place is :under(parent)
        and is_in_family(parent, head, spans, steps - 1)))
}

// A span's parent, or -1 if it has none.
pub spec fn parent_of(index: Int, spans: [Span]) -> Int {
  if spans.get(index) is some(span) and span.place is :under(parent) { parent } else { -1 }
}

pub spec fn ancestor_of(index: Int, steps: Int, spans: [Span]) -> Int {
  decreases steps

  if steps <= 0 { index } else { ancestor_of(parent_of(index, spans), steps - 1, spans) }
}

pub spec fn is_own_ancestor(index: Int, spans: [Span]) -> Bool {
  0 <= index < spans.size
    and any steps in 1..=spans.size { ancestor_of(index, steps, spans) == index }
}

// True if the span that a failure names has the fault that it says. A circle is blamed on the
// lowest span that's in one, and only if the spans have no other fault.
pub spec fn BadSpan.is_true_of(self, spans: [Span]) -> Bool {
  match self {
    :ends_before_start(index) => 0 <= index < spans.size and spans[index].end < spans[index].start
    :missing_parent(index) => 0 <= index < spans.size
      and spans[index].place is :under(parent)
      and not (0 <= parent < spans.size)
    :circular_parents(index) => is_own_ancestor(index, spans)
      and (every lower in 0..index { not is_own_ancestor(lower, spans) })
      and every span in spans {
        span.start <= span.end and if span.place is :under(parent) { 0 <= parent < spans.size }
      }
  }
}
