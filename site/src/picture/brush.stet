// Paints things from the town onto the canvas, as a camera sees them.
import browser
import math { tau }
import ./camera { Camera, Point, Spot }
import ./model { Model }

// Details are drawn where a meter takes up more than this share of the focal length.
const detail_scale = 0.009

pub data Brush { pen: CanvasRenderingContext2D, camera: Camera }

pub fn Brush.paint(self, model: Model) {
  is_near =
    @camera.project(Point { ground: model.center }).scale > @camera.focal_length * detail_scale
  for part in model.parts {
    if part.is_detail and not is_near { continue }
    match part.shape {
      :face(corners) => if @is_facing(corners) { @fill(corners, part.paint) }
      :ball(center, radius) => @dot(center, radius, part.paint)
    }
  }
}

fn Brush.is_facing(self, corners: [Point]) -> Bool {
  (a, b, c) =
    (@camera.project(corners[0]), @camera.project(corners[1]), @camera.project(corners[2]))
  (b.x - a.x) * (c.y - a.y) > (b.y - a.y) * (c.x - a.x)
}

// Adds a line through some points to the pen's path.
pub fn Brush.trace(self, points: [Point]) {
  for index, point in points {
    spot = @camera.project(point)
    if index == 0 { @pen.move_to(spot.x, spot.y) } else { @pen.line_to(spot.x, spot.y) }
  }
}

pub fn Brush.fill(self, corners: [Point], paint: Str) {
  @pen.fill_style = paint
  @pen.begin_path()
  @trace(corners)
  @pen.fill()
}

pub fn Brush.dot(self, center: Point, radius: F64, paint: Str) {
  spot = @camera.project(center)
  @pen.fill_style = paint
  @pen.begin_path()
  @pen.arc(spot.x, spot.y, radius * spot.scale, 0, tau)
  @pen.fill()
}

// `width` is in meters.
pub fn Brush.line(self, points: [Point], width: F64, paint: Str) {
  first = points.first() else return
  @pen.stroke_style = paint
  @pen.line_width = width * @camera.project(first).scale
  @pen.begin_path()
  @trace(points)
  @pen.stroke()
}
