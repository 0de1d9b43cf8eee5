test "a gap that's too short is passed over, until its neighbor is freed too" {
  var rows = FreeRows.new()
  expect [2, 3, 1].map(height => rows.occupy(height)) == [0, 2, 5]
  rows.release(0, 2)
  expect rows.occupy(4) == 6
  rows.release(2, 3)
  expect rows.occupy(4) == 0
  expect rows.occupy(1) == 4
}

type Height = Int where 1 <= it <= 9
type Step = occupy(Height) | release(u8)

test "it finds the gap that trying each row in turn would" (steps: List<Step>) {
  var rows = FreeRows.new(), held = List<(Int, Int)>()
  for step in steps {
    match step {
      :occupy(height) => {
        var top = 0
        while held.any(((from, size)) => from < top + height and top < from + size) { top += 1 }
        expect rows.occupy(height) == top
        held.push((top, height))
      }
      :release(pick) => if not held.is_empty() {
        (top, height) = held.remove(Int(pick) % held.size)
        rows.release(top, height)
      }
    }
  }
}
