// What happens when the wagon meets a wall, and the record that's kept of it.
import ./quad { Overlap }
import ./town { Block, Town }
import ./vector { Vector }
import ./wagon { Wagon, tick_seconds, ticks_per_second }

// No block whose middle is further than this from the wagon's can be touching it.
const widest_reach = 20.0

// A wall doesn't slow the wagon below this speed, so it can always be ground past.
const grinding_speed = 0.9

// `block` is a position among the town's blocks.
pub data Touch { block: Int, point: Vector, speed: F64 }

pub spec fn is_against(cart: Wagon, block: Block) -> Bool {
  is_far = (block.center - cart.center).length() > widest_reach
  not is_far and cart.outline().overlap(block.outline) is not none
}

// Moves the wagon off whatever it has run into, and says what that was.
pub fn fend_off(edit cart: Wagon, station: F64, town: Town) -> List<Touch> {
  claim cart.speed <= old cart.speed
  claim result.is_empty() == every block in town.blocks { not is_against(old cart, block) }

  // No wall moves the wagon without a touch to show for it.
  claim if result.is_empty() { identical(cart, old cart) }

  var touches = List<Touch>()
  for index, block in town.blocks {
    if (block.center - cart.center).length() > widest_reach { continue }
    overlap = cart.outline().overlap(block.outline) else continue
    touches.push(Touch { block: index, point: overlap.point, speed: cart.speed })
    inward = town.street.mark_at(station).forward.to_the_right() * F64(-block.side.sign)
    cart = glanced(cart, overlap, inward, F64(-block.side.sign))
  }

  touches
}

// The harder the wagon is driven into something, the more it's slowed, and the further it slides
// and turns toward the open street.
fn glanced(cart: Wagon, overlap: Overlap, inward: Vector, turn: F64) -> Wagon {
  squareness = (-cart.forward.dot(overlap.way_out)).clamp(0.0, 1.0)
  leverage = (cart.ahead_of(overlap.point) / wagon.length).clamp(0.0, 0.5)
  slowed = cart.speed * (1.0 - (0.25 + 4.0 * squareness) * tick_seconds)
  Wagon {
    ..cart,
    center: cart.center + (overlap.way_out + inward * squareness) * overlap.depth,
    forward: cart.turned_by(turn * overlap.depth * leverage * 0.6),
    speed: if grinding_speed < slowed < cart.speed { slowed } else { cart.speed },
  }
}

// One unbroken brush with one block. `speed` is the wagon's as it began.
pub data Scrape {
  block: Int,
  start: Vector,
  end: Vector,
  speed: F64,
  first_tick: Size,
  last_tick: Size,
}

pub type Scrapes { pub readonly all: List<Scrape> = [] }

pub fn Scrapes.new() -> Scrapes { Scrapes {} }

// The newest scrape that was still going on in the last half second.
pub fn Scrapes.ongoing(self, tick: Size) -> Scrape? {
  @all.last_where(scrape => tick - scrape.last_tick <= ticks_per_second / 2)
}

// A touch is part of an earlier scrape on the same block if it comes within a second of it, or
// within a meter, as it does when the marshal has stopped the wagon against a wall.
fn Scrape.goes_on_with(self, touch: Touch, tick: Size) -> Bool {
  claim if result { @block == touch.block }

  is_close = tick - @last_tick <= ticks_per_second or @end.distance_to(touch.point) <= 1.0
  @block == touch.block and is_close
}

pub spec fn Scrapes.has_touch(self, block: Int, tick: Int) -> Bool {
  any scrape in @all { scrape.block == block and scrape.last_tick == tick }
}

// None of the earlier scrapes is lost, or moved to another place or time.
pub spec fn Scrapes.keeps(self, earlier: Scrapes) -> Bool {
  @all.size >= earlier.all.size and every index, before in earlier.all {
    now = @all[index]
    identical(now, Scrape { ..before, end: now.end, last_tick: now.last_tick })
  }
}

pub fn Scrapes.record(edit self, touch: Touch, tick: Size) {
  spec goes_on = any scrape in old @all { scrape.goes_on_with(touch, tick) }
  claim @all.size == old @all.size + if goes_on { 0 } else { 1 }
  claim @has_touch(touch.block, tick) and @keeps(old self)

  // One touch doesn't hide another in the same tick.
  claim every block: Int {
    if (old self).has_touch(block, tick) { @has_touch(block, tick) }
  }

  // A new scrape has the place, the time and the speed of its first touch.
  claim if not goes_on {
    new = @all[@all.size - 1]
    identical((new.start, new.first_tick, new.speed), (touch.point, tick, touch.speed))
  }

  if @all.find_last_where(scrape => scrape.goes_on_with(touch, tick)) is some(index) {
    @all[index] = Scrape { ..@all[index], end: touch.point, last_tick: tick }
  } else {
    Touch { block, point, speed } = touch
    @all.push(Scrape { block, start: point, end: point, speed, first_tick: tick, last_tick: tick })
  }
}
