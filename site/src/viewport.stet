// How the mat is fitted into the picture.
import ./grid { Area }
import ./point { Point }

// The picture reaches this far past the mat's last squares.
const rim = 0.35

pub data Viewport { left: F64, top: F64, width: F64, height: F64 }

pub fn Viewport.around(area: Area) -> Viewport {
  Viewport {
    left: F64(area.first.x) - rim,
    top: F64(area.first.y) - rim,
    width: F64(area.width()) + 2.0 * rim,
    height: F64(area.height()) + 2.0 * rim,
  }
}

pub fn Viewport.view_box(self) -> Text { "{@left} {@top} {@width} {@height}" }

// The place on the table that's under a pixel of a picture of this size. The browser draws the
// viewport as large as will fit, in the middle.
pub fn Viewport.point_at(self, pixel: Point, width: F64, height: F64) -> Point {
  scale = max(min(width / @width, height / @height), 1.0)
  Point {
    x: @left + @width / 2.0 + (pixel.x - width / 2.0) / scale,
    y: @top + @height / 2.0 + (pixel.y - height / 2.0) / scale,
  }
}
