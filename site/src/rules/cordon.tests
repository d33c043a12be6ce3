const stroll = Pace { walking: 2.0, dodging: 1.2 }

type Degrees = Int where 0 <= it < 360
type Decimeters = Int where -150 <= it <= 150

fn wagon_facing(degrees: Degrees) -> Wagon {
  Wagon {
    center: Vector { x: 30.0, y: -70.0 },
    forward: Vector.at_angle(F64(degrees).to_radians()),
  }
}

test "someone who counts as clear is outside the wagon's outline by the whole gap" (
  degrees: Degrees,
  x: Decimeters,
  y: Decimeters,
) {
  cart = wagon_facing(degrees)
  person = cart.center + Vector { x: F64(x), y: F64(y) } / 20.0
  clearance = cart.outline().clearance(person)
  expect if is_clear(cart, person) { clearance > 0.399 } else { clearance < 0.401 }
}

test "anyone in the way steps further aside at every tick, though they'd like to stay" (
  degrees: Degrees,
  ahead: Decimeters,
  across: Decimeters,
) {
  cart = wagon_facing(degrees)
  start = cart.point_at(F64(ahead) / 10.0, F64(across) / 30.0)
  var cordon = Cordon(cart, [start]) else return
  for _ in 0..200 {
    before = cordon.people[0]
    cordon.walk(0, start, stroll)
    if is_in_the_way(cart, before) {
      expect cart.right_of(cordon.people[0]).abs() > cart.right_of(before).abs() + 0.019
    } else {
      expect not is_in_the_way(cart, cordon.people[0])
    }
  }

  expect not is_in_the_way(cart, cordon.people[0])
}

test "someone beside the wagon goes round it to a place in front" {
  cart = wagon_facing(0)
  goal = cart.point_at(14.0, 0.0)
  var cordon = Cordon(cart, [cart.point_at(0.0, 4.0)]) else panic("they start clear")
  for _ in 0..900 { cordon.walk(0, goal, stroll) }

  expect cordon.people == [goal]
}

test "the wagon may come up to someone, but is stopped short of reaching them" {
  cart = wagon_facing(0)
  var cordon = Cordon(cart, [cart.point_at(5.0, 1.0)]) else panic("they start clear")
  near = Wagon { ..cart, center: cart.point_at(0.5, 0.0), speed: 3.0 }
  expect cordon.move_wagon(near) and cordon.wagon == near
  expect not cordon.move_wagon(Wagon { ..near, center: cart.point_at(0.7, 0.0) })
  expect cordon.wagon == Wagon { ..near, speed: 0.0 }
}
