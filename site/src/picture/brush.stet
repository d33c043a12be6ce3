// Paints things from the town onto the canvas, as a camera sees them.
import browser
import math { tau }
import ./camera { Camera, Point, Spot }
import ./model { Model, Shape }

// Details are drawn where a meter takes up more than this share of the focal length.
const detail_scale = 0.009

pub data Brush { pen: CanvasRenderingContext2D, camera: Camera }

// A run of parts in the same paint is filled as one path, which is much quicker.
pub fn Brush.paint(self, model: Model) {
  scale = @camera.project(Point { ground: model.center }).scale
  is_near = scale > @camera.focal_length * detail_scale
  var wet: Str = ""
  @pen.begin_path()
  for part in model.parts {
    if part.is_detail and not is_near { continue }
    if part.shape is :face(corners) and not @is_facing(corners) { continue }
    if part.paint != wet {
      @pen.fill()
      @pen.begin_path()
      @pen.fill_style = part.paint
      wet = part.paint
    }

    @trace_shape(part.shape)
  }

  @pen.fill()
}

// Draws a model's edges in one paint, over a wash of another, and uses none of its own colors.
// Each part's wash veils the lines behind it.
pub fn Brush.sketch(self, model: Model, wash: Str, edges: Str) {
  @pen.fill_style = wash
  @pen.stroke_style = edges
  @pen.line_width = 1
  for part in model.parts {
    if part.shape is :face(corners) and not @is_facing(corners) { continue }
    @pen.begin_path()
    @trace_shape(part.shape)
    @pen.close_path()
    @pen.fill()
    @pen.stroke()
  }
}

fn Brush.trace_shape(self, shape: Shape) {
  match shape {
    :face(corners) => @trace(corners)
    :ball(center, radius) => @trace_circle(center, radius)
  }
}

fn Brush.is_facing(self, corners: [Point]) -> Bool {
  (a, b, c) =
    (@camera.project(corners[0]), @camera.project(corners[1]), @camera.project(corners[2]))
  (b.x - a.x) * (c.y - a.y) > (b.y - a.y) * (c.x - a.x)
}

// Adds a line through some points to the pen's path.
pub fn Brush.trace(self, points: [Point]) {
  for index, point in points {
    spot = @camera.project(point)
    if index == 0 { @pen.move_to(spot.x, spot.y) } else { @pen.line_to(spot.x, spot.y) }
  }
}

fn Brush.trace_circle(self, center: Point, radius: F64) {
  spot = @camera.project(center)
  @pen.move_to(spot.x + radius * spot.scale, spot.y)
  @pen.arc(spot.x, spot.y, radius * spot.scale, 0, tau)
}

pub fn Brush.dot(self, center: Point, radius: F64, paint: Str) {
  @pen.fill_style = paint
  @pen.begin_path()
  @trace_circle(center, radius)
  @pen.fill()
}

// `width` is in meters.
pub fn Brush.line(self, points: [Point], width: F64, paint: Str) {
  first = points.first() else return
  @pen.stroke_style = paint
  @pen.line_width = width * @camera.project(first).scale
  @pen.begin_path()
  @trace(points)
  @pen.stroke()
}
