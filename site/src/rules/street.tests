import ./routes { Route }

fn dog_leg() -> Street {
  Street([
    Leg { name: "North", length: 50.0, width: 20.0, turn: 90.0 },
    Leg { name: "East", length: 40.0, width: 20.0 },
  ])
}

test "a square corner is rounded off by a quarter circle" {
  street = dog_leg()

  // The straights are 37 and 27 meters, and a quarter circle of radius 13 is 20.42.
  expect street.finish.is_near(84.42, 0.01)
  expect street.bends.size == 1 and street.bends[0].station.is_near(47.21, 0.01)
  expect street.point_at(street.finish, 0.0).distance_to(Vector { x: 40.0, y: -50.0 }) < 0.01
  expect (street.mark_at(46.0).leg, street.mark_at(49.0).leg) == (0, 1)
}

test "a positive offset is on the right" {
  expect dog_leg().point_at(10.0, 3.0).distance_to(Vector { x: 3.0, y: -10.0 }) < 0.01
}

test "every route's line is unbroken" {
  street = Street(each(Route.all).legs())
  for i in 1..street.marks.size {
    expect street.marks[i - 1].point.distance_to(street.marks[i].point).is_near(1.0, 0.01)
  }
}

type Station = Int where 0 <= it <= 90
type Offset = Int where -7 <= it <= 7

test "a point is found again from a station nearby" (station: Station, offset: Offset) {
  street = dog_leg()
  found = street.locate(street.point_at(F64(station), F64(offset)), F64(station) - 1.0)
  expect found.0.is_near(F64(station), 0.15) and found.1.is_near(F64(offset), 0.05)
}
