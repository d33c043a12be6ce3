import ./routes { Route }

const north = Vector { y: -1.0 }

fn touch_at(block: Int, x: F64) -> Touch { Touch { block, point: Vector { x }, speed: x } }

test "touches on one block join up, until there's a gap of over a second and over a meter" {
  var scrapes = Scrapes()
  scrapes.record(touch_at(4, 1.0), 100)
  scrapes.record(touch_at(5, 2.0), 101)
  scrapes.record(touch_at(4, 3.0), 160)
  scrapes.record(touch_at(4, 4.5), 221)
  scrapes.record(touch_at(4, 5.0), 900)
  found = scrapes.all.map(scrape => (scrape.block, scrape.start.x, scrape.end.x, scrape.speed))
  expect found == [(4, 1.0, 3.0, 1.0), (5, 2.0, 2.0, 2.0), (4, 4.5, 5.0, 4.5)]
}

// Miller's Lane is 20 meters wide, and the wagon is 5.
test "a wagon that just fits touches nothing" {
  before = Wagon { center: Vector { x: each(-7.49, 7.49), y: -40.0 }, forward: north, speed: 3.0 }
  var cart = copy before
  expect fend_off(edit cart, 40.0, Town(:mill)).is_empty() and cart == before
}

test "a wagon that's driven into the houses is slowed, and put back in the street" {
  town = Town(:mill)
  forward = Vector { x: 0.28, y: -0.96 }
  var cart = Wagon { center: Vector { x: 6.6, y: -40.0 }, forward, speed: 3.0 }
  [touch] = fend_off(edit cart, 40.0, town) else panic("it should touch one house")
  expect town.blocks[touch.block].side == :right and touch.speed == 3.0
  expect touch.point.distance_to(Vector { x: 10.12, y: -43.14 }) < 0.01
  expect cart.speed < 3.0 and cart.forward.x < 0.28
  expect cart.outline().corners.all(corner => corner.x <= 10.0)
}

test "a wagon that lies along two houses touches both" {
  town = Town(:mill)
  joint = town.blocks[3].outline.corners[0]

  // Its left side is 4 cm into the wall where the two houses meet, and deeper at the front.
  forward = Vector { x: -0.005, y: -1.0 }.unit()
  var cart = Wagon { center: joint + Vector { x: 2.46 }, forward, speed: 3.0 }
  expect fend_off(edit cart, -joint.y, town).map(touch => touch.block) == [3, 4]
}

test "no block is so large that it could touch the wagon from beyond the search" {
  half_diagonal = Vector { x: wagon.length, y: wagon.width }.length() / 2.0
  for block in Town(each(Route.all)).blocks {
    for corner in block.outline.corners {
      expect corner.distance_to(block.center) + half_diagonal < widest_reach
    }
  }
}
