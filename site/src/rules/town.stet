// The houses and stalls along a route, and how much room they leave.
import random { Rng }
import ./calls { Side }
import ./quad { Quad }
import ./routes { Fixture, Leg, Prop, Route }
import ./street { Street, Stretch, stretches }
import ./vector { Vector }

const house_depth = 8.0
const usual_frontage = 8.0

// A crowd flows round a stall, so its room changes by at most this much in each meter.
const room_taper = 0.3

// Something solid. The first edge of its outline faces the street, and a house has no `prop`.
pub data Block { outline: Quad, center: Vector, prop: Prop?, name: Text, leg: Int, side: Side }

// How far a crowd can spread to each side of the street's line.
pub data Room { left: F64, right: F64 }

// `rooms` has an entry for each of the street's marks.
pub data Town {
  route: Route,
  legs: List<Leg>,
  street: Street,
  blocks: List<Block>,
  rooms: List<Room>,
}

pub fn Town.new(route: Route) -> Town {
  legs = route.legs()
  street = Street(legs)
  var blocks = List<Block>(), rng = random.new(Int(route))
  for index, stretch in stretches(legs) {
    for side in [Side.left, Side.right] {
      blocks.append(row_of_houses(legs, index, side, edit rng))
    }

    for fixture in legs[index].fixtures {
      blocks.push(place_fixture(fixture, stretch, legs[index].width, index))
    }
  }

  rooms = measure_rooms(street, legs, blocks)
  Town { route, legs, street, blocks, rooms }
}

pub fn Town.leg_at(self, station: F64) -> read Leg { @legs[@street.mark_at(station).leg] }

pub fn Town.room_at(self, station: F64) -> Room {
  index = @street.index_at(station)
  (before, after) = (@rooms[index], @rooms[index + 1])
  share = (station - F64(index)).clamp(0.0, 1.0)
  Room {
    left: before.left + (after.left - before.left) * share,
    right: before.right + (after.right - before.right) * share,
  }
}

// Where a line `setback` meters behind the house fronts turns the corner at the start of a leg.
fn corner_at(legs: [Leg], index: Int, side: Side, setback: F64) -> Vector {
  all = stretches(legs)
  (before, after) = (max(index - 1, 0), min(index, legs.size - 1))
  middle = if index == legs.size { all[before].end } else { all[after].start }
  (incoming, outgoing) = (all[before].forward, all[after].forward)
  first = (legs[before].width / 2.0 + setback) * F64(side.sign)
  second = (legs[after].width / 2.0 + setback) * F64(side.sign)
  if before == after { return middle + incoming.to_the_right() * first }
  middle + (outgoing * first - incoming * second) / incoming.cross(outgoing)
}

// The houses at each end are cut on the slant, so that two rows meet without a gap.
fn row_of_houses(legs: [Leg], leg: Int, side: Side, edit rng: Rng) -> List<Block> {
  forward = stretches(legs)[leg].forward
  behind = forward.to_the_right() * (house_depth * F64(side.sign))
  (start, end) = (corner_at(legs, leg, side, 0.0), corner_at(legs, leg + 1, side, 0.0))
  back_start = corner_at(legs, leg, side, house_depth)
  back_end = corner_at(legs, leg + 1, side, house_depth)
  from = max(0.0, (back_start - start).dot(forward))
  to = min((end - start).dot(forward), (back_end - start).dot(forward))
  count = ((to - from) / usual_frontage).to_int_clamped(1, 100)

  var houses = List<Block>(), wall = (start, back_start)
  for number in 1..=count {
    share = (F64(number) + (rng.float() - 0.5) * 0.4) / F64(count)
    front = start + forward * (from + (to - from) * share)
    next = if number == count { (end, back_end) } else { (front, front + behind) }
    (first, second) = if side == :right { (wall, next) } else { (next, wall) }
    outline = Quad { corners: [first.0, second.0, second.1, first.1] }
    name = "house no. {2 * number - if side == :left { 1 } else { 0 }}"
    houses.push(Block { outline, center: outline.center(), prop: none, name, leg, side })
    wall = next
  }

  houses
}

fn place_fixture(fixture: Fixture, stretch: Stretch, width: F64, leg: Int) -> Block {
  prop = fixture.prop
  outward = stretch.forward.to_the_right() * F64(fixture.side.sign)
  center = stretch.start + stretch.forward * fixture.at + outward * ((width - prop.depth) / 2.0)
  outline = Quad.rectangle(center, -outward, prop.depth, prop.length)
  Block { outline, center, prop, name: fixture.name, leg, side: fixture.side }
}

fn measure_rooms(street: Street, legs: [Leg], blocks: [Block]) -> List<Room> {
  var rooms = street.marks.map(mark => {
    most = legs[mark.leg].width / 2.0 + 1.0
    right = mark.forward.to_the_right()
    Room {
      left: distance_to_wall(blocks, mark.point, -right, most),
      right: distance_to_wall(blocks, mark.point, right, most),
    }
  })

  for i in 1..rooms.size { rooms[i] = rooms[i].tapered_to(rooms[i - 1]) }
  for i in reverse 1..rooms.size { rooms[i - 1] = rooms[i - 1].tapered_to(rooms[i]) }

  rooms
}

fn Room.tapered_to(self, next: Room) -> Room {
  Room { left: min(@left, next.left + room_taper), right: min(@right, next.right + room_taper) }
}

fn distance_to_wall(blocks: [Block], origin: Vector, direction: Vector, most: F64) -> F64 {
  var nearest = most
  for block in blocks {
    if block.center.distance_to(origin) > most + 2.0 * house_depth { continue }
    nearest = min(nearest, block.outline.distance_along(origin, direction) else most)
  }

  nearest
}
