// Makes up the trace of a software build, in microseconds.

import random
import spanstack { Place, Span }

// The layout knows a span by its index, so names are kept in a list beside the spans.
pub data Trace { spans: List<Span>, names: List<Text> }

const compile_track = 0
pub const test_track = 1

pub fn make() -> Trace {
  var build = Trace { spans: [], names: [] }, rng = random.new(7)
  for at, library in ["core", "network", "storage", "search", "app"] {
    compiled = build.add_job(
      "compile {library}",
      compile_track,
      at * 1_300_000,
      ["parse", "check", "emit"],
      edit rng,
    )
    _ = build.add_job("test {library}", test_track, compiled, ["set up", "run"], edit rng)
  }

  build
}

// Adds a job whose phases each have thousands of steps, and returns when it ends.
fn Trace.add_job(
  edit self,
  name: Str,
  track: Int,
  start: Int,
  phases: [Str],
  edit rng: random.Rng,
) -> Int {
  var now = start
  job = @add(name, now, now, :on_track(track))
  for phase_name in phases {
    phase = @add(phase_name, now, now, :under(job))
    for step in 0..rng.between(2000, 6000) {
      length = if rng.chance(0.0005) { rng.between(20_000, 250_000) } else { rng.between(2, 150) }
      _ = @add("step {step}", now, now + length, :under(phase))
      now += length + if rng.chance(0.01) { rng.below(2000) } else { rng.below(10) }
    }

    @spans[phase].end = now
    now += 30_000
  }

  @spans[job].end = now
  now
}

fn Trace.add(edit self, name: Str, start: Int, end: Int, place: Place) -> Size {
  @spans.push(Span { start, end, place })
  @names.push(name)
  @spans.size - 1
}
