// How the mat is fitted into the picture.
import ./grid { Area, Cell, Turn }
import ./point { Point }

// The picture reaches this far past the mat's last squares.
const rim = 0.35

// In a tall window the whole mat is shown a quarter turn round, with the remnant above the frame.
// Nothing on the mat knows of that, so a phone can be turned in the middle of a game.
pub data Viewport { area: Area, is_tall: Bool = false }

fn Viewport.size(self) -> Point {
  (width, height) = (F64(@area.width()) + 2.0 * rim, F64(@area.height()) + 2.0 * rim)
  if @is_tall { Point { x: height, y: width } } else { Point { x: width, y: height } }
}

fn Viewport.middle(self) -> Point {
  Point {
    x: F64(@area.first.x + @area.last.x + 1) / 2.0,
    y: F64(@area.first.y + @area.last.y + 1) / 2.0,
  }
}

pub fn Viewport.view_box(self) -> Text {
  (middle, size) = (@middle(), @size())
  "{middle.x - size.x / 2.0} {middle.y - size.y / 2.0} {size.x} {size.y}"
}

pub fn Viewport.transform(self) -> Text? {
  if @is_tall { "rotate(90 {@middle().x} {@middle().y})" } else { none }
}

// The place on the table that's under a pixel of a picture of this size. The browser draws the
// viewport as large as will fit, in the middle.
pub fn Viewport.point_at(self, pixel: Point, width: F64, height: F64) -> Point {
  scale = max(min(width / @size().x, height / @size().y), 1.0)
  (right, down) = ((pixel.x - width / 2.0) / scale, (pixel.y - height / 2.0) / scale)
  (x, y) = if @is_tall { (down, -right) } else { (right, down) }
  Point { x: @middle().x + x, y: @middle().y + y }
}

// The step on the table that looks like this step on the screen.
pub fn Viewport.step_for(self, step: Cell) -> Cell {
  if @is_tall { Turn.three_quarters.apply(step) } else { step }
}
