const east = Vector { x: 1.0 }

fn square_at(x: F64, y: F64) -> Quad { Quad.rectangle(Vector { x, y }, east, 2.0, 2.0) }

test "clearance is measured from the nearest side" {
  expect square_at(0.0, 0.0).clearance(Vector { x: 4.0 }) == 3.0
  expect square_at(0.0, 0.0).clearance(Vector { y: -0.75 }) == -0.25
}

test "outlines that overlap part by the shortest way" {
  expect square_at(0.0, 0.0).overlap(square_at(2.5, 0.0)) is none
  found = square_at(0.0, 0.0).overlap(square_at(1.5, 0.25)) else panic("they overlap")
  expect found.depth == 0.5 and found.way_out == -east
}

test "a corner that pokes into a side is where they meet, whichever is asked" {
  diamond = Quad.rectangle(Vector { x: 2.3 }, Vector { x: 1.0, y: 1.0 }.unit(), 2.0, 2.0)
  tip = Vector { x: 0.886 }
  first = diamond.overlap(square_at(0.0, 0.0)) else panic("they overlap")
  second = square_at(0.0, 0.0).overlap(diamond) else panic("they overlap")
  expect first.point.distance_to(tip) < 0.01 and first.way_out == east
  expect second.point.distance_to(tip) < 0.01 and second.way_out == -east
}

test "a line of sight ends at the near side" {
  expect square_at(5.0, 0.5).distance_along(Vector {}, east) == 4.0
  expect square_at(5.0, 1.5).distance_along(Vector {}, east) is none
  expect square_at(-5.0, 0.0).distance_along(Vector {}, east) is none
}
