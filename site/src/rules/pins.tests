import random
import ./routes { Route }
import ./town { Block }

fn dot_on(block: Block, share: F64) -> Dot {
  (start, end) = block.outline.edge(0)
  Dot { place: start.mix(end, share), away: -block.outline.outward(0) }
}

fn points_along(start: Vector, end: Vector) -> List<Vector> {
  List.filled_by(100, step => start.mix(end, F64(step) / 99.0))
}

// The claims say the same, but not that a place is ever found, and they share the code's measuring.
fn expect_nothing_hidden(dots: [Dot], halts: [Vector], town: Town) {
  pins = place_pins(dots, halts, town)
  expect pins.size == dots.size
  for index, pin in pins {
    expect dots.all(dot => dot.place.distance_to(pin) > 8.3)
    expect halts.all(halt => halt.distance_to(pin) > 9.7)
    line = points_along(dots[index].place, pin)
    expect pins.count(other => line.any(point => point.distance_to(other) < 6.1)) == 1
    expect pins.count(other => other.distance_to(pin) < 12.2) == 1
  }
}

type Count = Int where 0 <= it <= 25

test "scrapes and stops anywhere all get seen" (route: Route, count: Count, seed: u32) {
  set_time_limit(2m)
  town = Town(route)
  var rng = random.new(Int(seed)), dots = List<Dot>(), halts = List<Vector>()

  // They're on twenty blocks in a row, so that they crowd each other.
  first = rng.below(town.blocks.size - 20)
  for _ in 0..count {
    dot = dot_on(town.blocks[first + rng.below(20)], rng.float())
    dots.push(dot)
    if rng.below(4) == 0 { halts.push(dot.place - dot.away * 4.0) }
  }

  expect_nothing_hidden(dots, halts, town)
}

test "there's room for a scrape on every house and stall, or for fifty in one place" {
  set_time_limit(2m)
  town = Town(each(Route.all))
  expect_nothing_hidden(town.blocks.map(block => dot_on(block, 0.5)), [], town)
  expect_nothing_hidden(List.filled(50, dot_on(town.blocks[5], 0.5)), [], town)
}

test "a lone pin is straight behind its dot" {
  dot = Dot { place: Vector { x: -10.0, y: -50.0 }, away: Vector { x: -1.0 } }
  pin = place_pins([dot], [], Town(:mill))[0]
  expect pin.x.is_near(-25.6, 0.01) and pin.y.is_near(-50.0, 0.01)
}
