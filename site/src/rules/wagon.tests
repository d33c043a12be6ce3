const parked = Wagon { center: Vector {}, forward: Vector { x: 1.0 } }
const hardest = Tug { ahead: 10_000_000 }

fn Wagon.after(self, seconds: Int, tug: Tug, is_uphill: Bool = false) -> Wagon {
  var wagon = self
  for _ in 0..seconds * ticks_per_second { wagon = wagon.rolled(tug, is_uphill) }

  wagon
}

test "with no pull it stays where it is, even on the hill" {
  expect parked.after(5, Tug {}, is_uphill: each(false, true)) == parked
}

test "a hundred haulers can't shift it, and a thousand take their time" {
  expect parked.after(5, Tug { ahead: 1_000_000 }) == parked
  expect 1.0 < parked.after(1, hardest).speed < 1.1
  expect 5.6 < parked.after(10, hardest).speed < 5.8
  expect 4.3 < parked.after(10, hardest, is_uphill: true).speed < 4.5
}

test "it coasts a long way in a straight line" {
  stopped = Wagon { ..parked, speed: 4.0 }.after(20, Tug {})
  expect stopped.speed == 0.0 and 12.0 < stopped.center.x < 20.0 and stopped.center.y == 0.0
}

test "a pull to the right turns it right, and slows it" {
  turned = parked.after(6, Tug { ..hardest, across: 7_000_000 })
  expect turned.forward.y > 0.5 and turned.center.y > 1.0
  expect turned.speed < parked.after(6, hardest).speed
}
