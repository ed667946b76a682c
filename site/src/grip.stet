// How a pointer leads the cloth that it's carrying.
import ./grid { Cell }
import ./point { Point }

pub type Grip {
  pub readonly pressed: Point,
  reached: Cell,  // The square that the pointer had come to, when it was last followed.
  pub is_turned: Bool = false,
}

pub fn Grip.new(pressed: Point) -> Grip { Grip { pressed, reached: pressed.square() } }

// Where the pointer has taken the square on which it was pressed.
fn Grip.square_for(self, pointer: Point) -> Cell {
  @pressed.square().plus(pointer.minus(@pressed).nearest_corner())
}

pub fn Grip.would_follow(self, pointer: Point) -> Bool { @square_for(pointer) != @reached }

// Gives the square that the held one should go to. That's the pointer's, until the cloth is turned.
// A turn can slide it far from the pointer, so after one it just goes as far as the pointer does.
pub fn Grip.follow(edit self, pointer: Point, held: Cell) -> Cell {
  square = @square_for(pointer)
  travel = square.minus(replace(edit @reached, square))
  if @is_turned { held.plus(travel) } else { square }
}
