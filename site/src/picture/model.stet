// Things to draw, built from flat faces and balls that are lit by a low sun.
import math { tau }
import ../rules/vector { Vector }
import ./camera { Point }

pub type Color = Int where 0 <= it <= 0xffffff

// The sun is in the southwest, and this is the shadow of something a meter high.
pub const shadow_per_meter = Vector { x: 0.62, y: -0.42 }

// A face shows only from the side on which its corners go clockwise.
pub type Shape = face(List<Point>) | ball(Point, F64)

// A detail is left out when it's far away.
pub data Part { shape: Shape, paint: Text, is_detail: Bool = false }

// The parts are painted in order, so they're added from the bottom up.
pub data Model { center: Vector, radius: F64, parts: List<Part> = [] }

// Full light is warm, and shade is cool.
pub fn lit(color: Color, light: F64) -> Text {
  red = F64((color >> 16) & 0xff) * (0.7 + 0.36 * light)
  green = F64((color >> 8) & 0xff) * (0.65 + 0.36 * light)
  blue = F64(color & 0xff) * (0.7 + 0.22 * light) + 14.0 * (1.0 - light)
  "rgb({red.to_int_clamped(0, 255)} {green.to_int_clamped(0, 255)} {blue.to_int_clamped(0, 255)})"
}

// How much light falls on a face, from 0 to 1.
fn light_on(corners: [Point]) -> F64 {
  (first, second) = (corners[1].ground - corners[0].ground, corners[2].ground - corners[0].ground)
  (first_rise, second_rise) = (corners[1].z - corners[0].z, corners[2].z - corners[0].z)
  outward = (second * first_rise - first * second_rise).to_the_right()
  upward = first.cross(second)
  size = max(outward.length().hypot(upward), 0.0001)
  (0.42 + (upward * 0.45 - outward.dot(shadow_per_meter) * 0.8) / size).clamp(0.0, 1.0)
}

pub fn Model.add_face(edit self, take corners: List<Point>, color: Color, is_detail: Bool = false) {
  paint = lit(color, light_on(corners))
  @parts.push(Part { shape: :face(corners), paint, is_detail })
}

// A level face, whose outline goes clockwise on the map.
pub fn Model.add_flat(edit self, outline: [Vector], z: F64, color: Color, is_detail: Bool = false) {
  @add_face(outline.map(ground => Point { ground, z }), color, is_detail: is_detail)
}

// An upright face, on an edge of an outline that goes clockwise.
pub fn Model.add_wall(
  edit self,
  edge: (Vector, Vector),
  low: F64,
  high: F64,
  color: Color,
  is_detail: Bool = false,
) {
  @add_slope(edge, low, edge, high, color, is_detail: is_detail)
}

pub fn Model.add_slope(
  edit self,
  bottom: (Vector, Vector),
  low: F64,
  top: (Vector, Vector),
  high: F64,
  color: Color,
  is_detail: Bool = false,
) {
  corners: List<Point> = [
    Point { ground: bottom.0, z: low },
    Point { ground: bottom.1, z: low },
    Point { ground: top.1, z: high },
    Point { ground: top.0, z: high },
  ]

  @add_face(corners, color, is_detail: is_detail)
}

// A solid whose top is its outline scaled by `taper`, so 1 makes a box and 0 makes a spire.
pub fn Model.add_solid(
  edit self,
  outline: [Vector],
  low: F64,
  high: F64,
  color: Color,
  taper: F64 = 1.0,
) {
  top = scaled(outline, taper)
  for index in 0..outline.size {
    next = (index + 1) % outline.size
    @add_slope((outline[index], outline[next]), low, (top[index], top[next]), high, color)
  }

  if taper > 0.0 { @add_flat(top, high, color) }
}

pub fn Model.add_ball(
  edit self,
  ground: Vector,
  z: F64,
  radius: F64,
  color: Color,
  light: F64 = 0.85,
) {
  @parts.push(Part { shape: :ball(Point { ground, z }, radius), paint: lit(color, light) })
}

pub fn scaled(outline: [Vector], factor: F64) -> List<Vector> {
  var middle = Vector {}
  for corner in outline { middle += corner / F64(outline.size) }

  outline.map(corner => middle.mix(corner, factor))
}

pub fn ring(center: Vector, radius: F64, corners: Size) -> List<Vector> {
  List.filled_by(
    corners,
    index => center + Vector.at_angle(tau * F64(index) / F64(corners)) * radius,
  )
}

// The part of an edge between two shares of its length.
pub fn portion(edge: (Vector, Vector), from: F64, to: F64) -> (Vector, Vector) {
  (edge.0.mix(edge.1, from), edge.0.mix(edge.1, to))
}

test "a solid is lighter on top and toward the sun than on its far side" {
  var model = Model { center: Vector {}, radius: 1.0 }
  model.add_solid(ring(Vector {}, 1.0, 4), 0.0, 1.0, 0xffffff)
  lights =
    model.parts.map(part => if part.shape is :face(corners) { light_on(corners) } else { 0.0 })

  // The sides face southeast, southwest, northwest and northeast.
  expect lights[1] > 0.9 and lights[3] < 0.1 and lights[4] > 0.8
}
