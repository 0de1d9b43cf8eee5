// Works out which spans are tucked away when some tracks and spans are folded.

import sha256

import ./forest { is_parents_first }
import ./span { Span }

// Each case holds the id or the index that names nothing.
pub type BadFold = missing_track(Int) | missing_span(Int)

BadFold is Shown {
  fn text(self) -> Text {
    match self {
      :missing_track(id) => "there's no track {id} to fold"
      :missing_span(index) => "there's no span {index} to fold"
    }
  }
}

// Returns whether each span is tucked.
pub fn tuck(spans: [Span], parents_first: [Size], track_ids: [Int], indexes: [Int]) -> List<Bool> {
  proved require is_parents_first(parents_first, spans)
  proved require every index in 0..spans.size { parents_first.has(index) }
  proved require every index in indexes { 0 <= index < spans.size }
  claim are_tucked_by(result, spans, track_ids, indexes)
  claim if track_ids.is_empty() and indexes.is_empty() { not result.has(true) }

  var tucked = List.filled(spans.size, false)
  if track_ids.is_empty() and indexes.is_empty() { return tucked }

  folded_tracks = Set.of(track_ids)
  var is_folded = List.filled(spans.size, false)
  for at, index in indexes {
    invariant every other in 0..spans.size { is_folded[other] == indexes[..at].has(other) }

    is_folded[index] = true
  }

  for at, index in parents_first {
    invariant every done in parents_first[..at] {
      tucked[done] == is_under_fold(spans[done], tucked, track_ids, indexes)
    }

    tucked[index] = match spans[index].place {
      :on_track(id) => folded_tracks.has(id)
      :under(parent) => is_folded[parent] or tucked[parent]
    }
  }

  tucked
}

// Stands for which spans are tucked, in a size that doesn't grow with the spans or the folds. It's
// a SHA-256 digest, so no two choices are known that share one. It's kept as words, since other
// packages couldn't print a clump that held an array.
pub type Stamp = (u64, u64, u64, u64)

// Returns none if nothing is tucked.
pub fn stamp_of(tucked: [Bool]) -> Stamp? {
  if not tucked.has(true) { return none }
  words_of(sha256.sha256(tucked.map(is_tucked => u8(is_tucked))))
}

fn words_of(digest: [u8; 32]) -> Stamp {
  (word_at(0, digest), word_at(8, digest), word_at(16, digest), word_at(24, digest))
}

fn word_at(at: Int, digest: [u8; 32]) -> u64 {
  proved require 0 <= at <= 24

  digest.be64(at) else panic("a digest has four words")
}

// The claims about folds are written in these terms.

pub spec fn are_tucked_by(tucked: [Bool], spans: [Span], track_ids: [Int], indexes: [Int]) -> Bool {
  tucked.size == spans.size and every index, span in spans {
    tucked[index] == is_under_fold(span, tucked, track_ids, indexes)
  }
}

pub spec fn digests_collide(a: [Bool], b: [Bool]) -> Bool {
  a != b and sha256.sha256(a.map(each => u8(each))) == sha256.sha256(b.map(each => u8(each)))
}

// A root is tucked if its track is folded, and a child is if its parent is folded or tucked.
spec fn is_under_fold(span: Span, tucked: [Bool], track_ids: [Int], indexes: [Int]) -> Bool {
  match span.place {
    :on_track(id) => track_ids.has(id)
    :under(parent) => indexes.has(parent) or (0 <= parent < tucked.size and tucked[parent])
  }
}

// True if siblings are tucked together, and take their descendants with them, as with any folds.
pub spec fn are_tucked_together(tucked: [Bool], spans: [Span]) -> Bool {
  tucked.size == spans.size
    and (every index, span in spans {
      if span.place is :under(parent) and 0 <= parent < spans.size and tucked[parent] {
        tucked[index]
      }
    })
    and every a in 0..spans.size {
      every b in 0..spans.size {
        if spans[a].place == spans[b].place { tucked[a] == tucked[b] }
      }
    }
}

// A stamp's words keep all of its digest.
pub proof fn stamps_tell_apart(a: [Bool], b: [Bool]) {
  about digests_collide(a, b)

  // A proof's lists can be any length, but `stamp_of` is code, whose lists hold at most 2^48 items.
  require a.size == b.size <= 1 << 48

  claim if a != b and stamp_of(a) == stamp_of(b) { digests_collide(a, b) }
}
