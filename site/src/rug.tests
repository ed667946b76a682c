import ./cloths { Cloth }
import ./grid { Placement }
import ./sketch

fn at(x: Int, y: Int) -> Cell { Cell { x, y } }

// The cells marked "a" stay where they are, and those marked "b" are laid as given.
fn inspected(shape: Str, side: Int, placement: Placement) -> Inspection {
  var lay = Map<Cell, Placement>()
  for cell, letter in sketch.letters(shape) {
    lay[cell] = if letter == 'b' { placement } else { Placement {} }
  }

  inspect(Work(lay), side, Cloth.shepherd.sett())
}

const plugged = "aaa. a.ab aaa."

test "a hole and an overhang are both reported" {
  found = inspected(plugged, 3, Placement {})
  expect found.bare == [at(1, 1)] and found.outside == [at(3, 1)]
  expect found.doubled.is_empty() and found.seams.is_empty() and not found.is_perfect()
}

test "a plug from the same stripes makes a rug, with a seam on each side" {
  found = inspected(plugged, 3, Placement { shift: at(-2, 0) })
  expect found.is_perfect()
  expect found.seams
      .map(seam => (seam.line.first, seam.line.second))
      .sorted_by(((a, b)) => (a.x, a.y, b.x))
    == [(at(0, 1), at(1, 1)), (at(1, 0), at(1, 1)), (at(1, 1), at(1, 2)), (at(1, 1), at(2, 1))]
}

test "a plug from another stripe fills the frame, and breaks the colors" {
  found = inspected("aaab a.a. aaa.", 3, Placement { shift: at(-2, 1) })
  expect found.bare.is_empty() and found.outside.is_empty() and not found.is_perfect()
  expect found.seams.map(seam => seam.verdict) == List.filled(4, Match.colors_break)
}

test "the right plug breaks the weave if it's sideways, and passes upside down" {
  sideways = inspected(plugged, 3, Placement.putting(at(3, 1), at(1, 1), :quarter))
  expect sideways.seams.map(seam => seam.verdict) == List.filled(4, Match.weave_breaks)
  expect inspected(plugged, 3, Placement.putting(at(3, 1), at(1, 1), :half)).is_perfect()
}

test "spare cloth can't be hidden under the rug" {
  found = inspected("aab aa.", 2, Placement { shift: at(-2, 0) })
  expect Set.of(found.doubled).keys() == [at(0, 0)]
  expect found.bare.is_empty() and found.outside.is_empty() and not found.is_perfect()
}
