// Turns generated values into valid traces.

import random

import ./span { Span }

// There are few times, so that spans often touch, tie and overlap.
pub type Tick = Int where 0 <= it <= 40

pub data Sketch { start: Tick, length: Tick, is_short: Bool, is_root: Bool, pick: u8 }

// The spans come out shuffled, and a child needn't lie within its parent's time.
pub fn trace_of(sketches: [Sketch], seed: u8) -> List<Span> {
  var indexes = List.filled_by(sketches.size, index => index), rng = random.new(seed)
  rng.shuffle(edit indexes)

  var spans = List.filled(sketches.size, Span { start: 0, end: 0 })
  for at, sketch in sketches {
    pick = Int(sketch.pick)
    spans[indexes[at]] = Span {
      start: sketch.start,
      end: sketch.start + if sketch.is_short { sketch.length % 3 } else { sketch.length },
      place: if sketch.is_root or at == 0 {
        :on_track(pick % 3)
      } else {
        :under(indexes[pick % at])
      },
    }
  }

  spans
}
