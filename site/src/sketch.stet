// Shapes that are written as text, with a letter for each cell and a dot where there's none.
import ./grid { Cell }

// Reads rows that are parted by spaces or line breaks, such as "aab a.b".
pub fn letters(sketch: Str) -> Map<Cell, u8> {
  var letters = Map<Cell, u8>()
  for y, row in sketch.words().list() {
    for x, letter in row.bytes {
      if letter != '.' { letters[Cell { x, y }] = letter }
    }
  }

  letters
}

expect letters("a. .b").into_list() == [(Cell { x: 0, y: 0 }, 'a'), (Cell { x: 1, y: 1 }, 'b')]
