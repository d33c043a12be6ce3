import ./calls { Call, Side }
import ./helpers { pull }
import ./rope { Knot, gang_count, hauler_count, span_length }

const parked = Wagon { center: Vector {}, forward: Vector { x: 1.0 } }
const hardest = Tug { ahead: 10_000_000 }

fn Wagon.after(self, seconds: Int, tug: Tug, is_uphill: Bool = false) -> Wagon {
  var wagon = self
  for _ in 0..seconds * ticks_per_second { wagon = wagon.rolled(tug, is_uphill) }

  wagon
}

test "with no pull it stays where it is, even on the hill" {
  expect parked.after(5, Tug {}, is_uphill: each(false, true)) == parked
}

test "a hundred haulers can't shift it, and a thousand take their time" {
  expect parked.after(5, Tug { ahead: 1_000_000 }) == parked
  expect 1.0 < parked.after(1, hardest).speed < 1.1
  expect 5.6 < parked.after(10, hardest).speed < 5.8
  expect 4.3 < parked.after(10, hardest, is_uphill: true).speed < 4.5
}

test "it coasts a long way in a straight line" {
  stopped = Wagon { ..parked, speed: 4.0 }.after(20, Tug {})
  expect stopped.speed == 0.0 and 12.0 < stopped.center.x < 20.0 and stopped.center.y == 0.0
}

test "a pull to the right turns it right, and slows it" {
  turned = parked.after(6, Tug { ..hardest, across: 7_000_000 })
  expect turned.forward.y > 0.5 and turned.center.y > 1.0
  expect turned.speed < parked.after(6, hardest).speed
}

// A straight rope whose haulers have all heard a call. It's taut apart from one span.
fn rope_toward(direction: Vector, call: Call, slack: Int? = none) -> Rope {
  var knots = List<Knot>(), station = 0.0
  for gang in 0..=gang_count {
    knots.push(Knot { point: direction * station, station, offset: 0.0 })
    station += span_length(gang) - if slack == gang { 0.2 } else { 0.0 }
  }

  var line = Rope(0.0, knots)
  line.give(call)
  for tick in 0..hauler_count { line.pass_tick(tick) }

  line
}

// A rested gang that's called to pull aside gives 90,000 along its rope and 100,000 across it.
test "only the gangs on the wagon's side of a slack span tug it, forward or sideways" {
  (slack, side) = (each(0, 1, 7, 24), each(Side.left, Side.right))
  line = rope_toward(parked.forward, Call { effort: :pull, side }, slack)
  expect parked.tug_from([line])
    == Tug { ahead: slack * 90_000, across: slack * 100_000 * side.sign }
}

test "a rope tugs toward the side that it lies on, and never backward" {
  right = rope_toward(Vector { x: 1.0, y: 1.0 }.unit(), pull)
  left = rope_toward(Vector { x: 1.0, y: -1.0 }.unit(), pull, slack: 10)

  // At 45 degrees, 70% of a rope's force goes ahead, and 35% goes to turn the wagon.
  expect parked.tug_from([right]) == Tug { ahead: 1_750_000, across: 875_000 }
  expect parked.tug_from([left]) == Tug { ahead: 700_000, across: -350_000 }
  expect parked.tug_from([left, right]) == Tug { ahead: 2_450_000, across: 525_000 }
  expect parked.tug_from([rope_toward(-parked.forward, pull)]) == Tug {}
}

// The whole rope gives 2,250,000 along itself and 2,500,000 across.
test "leaning away from a rope's own side counts in full up to 60 degrees, and not at all from 90" {
  (direction, across) = each(
    (Vector { x: 0.505, y: 0.863 }, -2_500_000 + 1_122_300),
    (Vector { x: 0.255, y: 0.967 }, -1_250_000 + 1_360_800),
    (Vector { x: -0.105, y: 0.994 }, 1_425_600),
  )

  line = rope_toward(direction.unit(), Call { effort: :pull, side: :left })
  expect parked.tug_from([line]).across == across
}

test "a turn dies away once nothing tugs it sideways" {
  var cart = Wagon { ..parked, speed: 4.0, spin: each(-0.3, 0.3) }
  tug = each(Tug {}, hardest)
  for _ in 0..5 * ticks_per_second {
    next = cart.rolled(tug, false)
    expect 0.0 < next.spin / cart.spin < 1.0
    cart = next
  }

  expect cart.spin.abs() < 0.001
}
