const east = Vector { x: 1.0 }

fn square_at(x: F64, y: F64) -> Quad { Quad.rectangle(Vector { x, y }, east, 2.0, 2.0) }

test "clearance is measured from the nearest side" {
  expect square_at(0.0, 0.0).clearance(Vector { x: 4.0 }) == 3.0
  expect square_at(0.0, 0.0).clearance(Vector { y: -0.75 }) == -0.25
}

test "outlines that overlap part by the shortest way" {
  expect square_at(0.0, 0.0).overlap(square_at(2.5, 0.0)) is none
  found = square_at(0.0, 0.0).overlap(square_at(1.5, 0.25)) else panic("they overlap")
  expect found.depth == 0.5 and found.way_out == -east
}

test "a corner that pokes into a side is where they meet, whichever is asked" {
  diamond = Quad.rectangle(Vector { x: 2.3 }, Vector { x: 1.0, y: 1.0 }.unit(), 2.0, 2.0)
  tip = Vector { x: 0.886 }
  first = diamond.overlap(square_at(0.0, 0.0)) else panic("they overlap")
  second = square_at(0.0, 0.0).overlap(diamond) else panic("they overlap")
  expect first.point.distance_to(tip) < 0.01 and first.way_out == east
  expect second.point.distance_to(tip) < 0.01 and second.way_out == -east
}

test "a line of sight ends at the near side" {
  expect square_at(5.0, 0.5).distance_along(Vector {}, east) == 4.0
  expect square_at(5.0, 1.5).distance_along(Vector {}, east) is none
  expect square_at(-5.0, 0.0).distance_along(Vector {}, east) is none
}

type Degrees = Int where 0 <= it < 360

// The plain way to tell whether two outlines meet, if neither could lie wholly inside the other.
fn edges_cross(first: Quad, second: Quad) -> Bool {
  for i in 0..4 {
    for j in 0..4 {
      (a, b) = (first.corners[i], first.corners[(i + 1) % 4])
      (c, d) = (second.corners[j], second.corners[(j + 1) % 4])
      if are_either_side(a, b, c, d) and are_either_side(c, d, a, b) { return true }
    }
  }

  false
}

fn are_either_side(start: Vector, end: Vector, first: Vector, second: Vector) -> Bool {
  (end - start).cross(first - start) * (end - start).cross(second - start) < 0.0
}

test "two outlines overlap just when their edges cross, and the way out parts them" (
  degrees: Degrees,
) {
  // It's cut on the slant, like a house at a corner, and is too long to fit inside the wagon.
  house = Quad {
    corners: [Vector {}, Vector { x: 9.5 }, Vector { x: 9.5, y: 4.0 }, Vector { x: 3.0, y: 4.0 }],
  }

  forward = Vector.at_angle(F64(degrees).to_radians())
  for x in -6..16 {
    for y in -6..10 {
      center = Vector { x: F64(x) + 0.37, y: F64(y) + 0.21 }
      cart = Quad.rectangle(center, forward, 8.0, 5.0)
      expect (cart.overlap(house) is not none) == edges_cross(cart, house)
      found = cart.overlap(house) else continue
      parted = center + found.way_out * (found.depth + 0.001)
      expect not edges_cross(Quad.rectangle(parted, forward, 8.0, 5.0), house)
    }
  }
}
