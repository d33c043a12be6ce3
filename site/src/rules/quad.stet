// The outline of something that stands on the ground, such as a house or the wagon.
import ./vector { Vector }

// It's convex, and its corners go clockwise on the map.
pub data Quad { corners: [Vector; 4] }

pub fn Quad.rectangle(center: Vector, forward: Vector, length: F64, width: F64) -> Quad {
  ahead = forward * (length / 2.0)
  right = forward.to_the_right() * (width / 2.0)
  front = center + ahead
  back = center - ahead
  Quad { corners: [front - right, front + right, back + right, back - right] }
}

pub fn Quad.center(self) -> Vector {
  (@corners[0] + @corners[1] + @corners[2] + @corners[3]) / 4.0
}

pub fn Quad.edge(self, index: Int) -> (Vector, Vector) {
  (@corners[index], @corners[(index + 1) % 4])
}

// The direction in which an edge faces.
pub fn Quad.outward(self, index: Int) -> Vector {
  (start, end) = @edge(index)
  (start - end).to_the_right().unit()
}

// How far outside the outline a point is, going by the edge that it's furthest beyond. This is
// negative for a point inside.
pub fn Quad.clearance(self, point: Vector) -> F64 {
  var furthest = F64.min_value()
  for index in 0..4 {
    furthest = max(furthest, @outward(index).dot(point - @corners[index]))
  }

  furthest
}

// Where two outlines meet, and the shortest move that takes the first one off the second.
pub data Overlap { point: Vector, way_out: Vector, depth: F64 }

pub fn Quad.overlap(self, other: Quad) -> Overlap? {
  mine = @shallowest_edge(other)
  theirs = other.shallowest_edge(self)
  if mine.depth <= 0.0 or theirs.depth <= 0.0 { return none }
  if theirs.depth <= mine.depth { theirs } else { Overlap { ..mine, way_out: -mine.way_out } }
}

// Of this outline's edges, the one that the other reaches least far past.
fn Quad.shallowest_edge(self, other: Quad) -> Overlap {
  var shallowest = Overlap { point: Vector {}, way_out: Vector {}, depth: F64.max_value() }
  for index in 0..4 {
    way_out = @outward(index)
    point = other.corners.min_by(corner => way_out.dot(corner)) else panic("a quad has corners")
    depth = way_out.dot(@corners[index] - point)
    if depth < shallowest.depth { shallowest = Overlap { point, way_out, depth } }
  }

  shallowest
}

// How far it is from a point outside to the outline, in a given direction.
pub fn Quad.distance_along(self, origin: Vector, direction: Vector) -> F64? {
  for index in 0..4 {
    (start, end) = @edge(index)
    facing = direction.cross(end - start)
    if facing >= 0.0 { continue }
    distance = (start - origin).cross(end - start) / facing
    share = (start - origin).cross(direction) / facing
    if distance >= 0.0 and 0.0 <= share <= 1.0 { return distance }
  }

  none
}
