// The line down the middle of a route. A place can be given by its `station`, which is how many
// meters along that line it is, and its `offset`, which is how far to the right of it.
import ./routes { Leg }
import ./vector { Vector }

const bend_radius = 13.0

// The line goes on past the finish, since the far haulers get there long before the wagon.
const run_out = 100.0

// The line has a mark at every meter. `leg` says which of the route's streets that's in.
pub data Mark { point: Vector, forward: Vector, leg: Int }

// A corner, with the station at its middle.
pub data Bend { station: F64, turn: F64 }

pub data Street { marks: List<Mark>, bends: List<Bend>, finish: F64 }

// A leg as it lies on the ground, from corner to corner.
pub data Stretch { start: Vector, end: Vector, forward: Vector }

// The route sets off to the north.
pub fn stretches(legs: [Leg]) -> List<Stretch> {
  var found = List<Stretch>(), start = Vector {}, heading = -90.0
  for leg in legs {
    forward = Vector.at_angle(heading.to_radians())
    end = start + forward * leg.length
    found.push(Stretch { start, end, forward })
    start = end
    heading += leg.turn
  }

  found
}

// How much of each street is taken up by rounding off a corner.
fn rounding(turn: F64) -> F64 { bend_radius * (turn.abs().to_radians() / 2.0).tan() }

pub fn Street.new(legs: [Leg]) -> Street {
  var street = Street { marks: [], bends: [], finish: 0.0 }, station = 0.0, rounded = 0.0
  for index, stretch in stretches(legs) {
    leg = legs[index]
    is_last = index == legs.size - 1
    straight = leg.length - rounded - rounding(leg.turn)
    start = stretch.start + stretch.forward * rounded
    while F64(street.marks.size) < station + straight + if is_last { run_out } else { 0.0 } {
      point = start + stretch.forward * (F64(street.marks.size) - station)
      street.marks.push(Mark { point, forward: stretch.forward, leg: index })
    }

    station += straight
    if not is_last { station = street.add_bend(station, stretch, leg.turn, index) }
    rounded = rounding(leg.turn)
  }

  street.finish = station
  street
}

// Returns the station at which the bend ends.
fn Street.add_bend(edit self, start: F64, stretch: Stretch, turn: F64, leg: Int) -> F64 {
  length = bend_radius * turn.abs().to_radians()
  radius = bend_radius * turn.sign()
  pivot = stretch.end - stretch.forward * rounding(turn) + stretch.forward.to_the_right() * radius
  while F64(@marks.size) < start + length {
    along = F64(@marks.size) - start
    forward = Vector.at_angle(stretch.forward.angle() + along / radius)
    point = pivot - forward.to_the_right() * radius
    @marks.push(Mark { point, forward, leg: if along < length / 2.0 { leg } else { leg + 1 } })
  }

  @bends.push(Bend { station: start + length / 2.0, turn })
  start + length
}

// The position of the mark at or before a station. There is always another mark after it.
pub fn Street.index_at(self, station: F64) -> Int { station.to_int_clamped(0, @marks.size - 2) }

pub fn Street.mark_at(self, station: F64) -> Mark {
  index = @index_at(station)
  (before, after) = (@marks[index], @marks[index + 1])
  share = station - F64(index)
  Mark {
    point: before.point.mix(after.point, share),
    forward: before.forward.mix(after.forward, share.clamp(0.0, 1.0)),
    leg: before.leg,
  }
}

pub fn Street.point_at(self, station: F64, offset: F64) -> Vector {
  mark = @mark_at(station)
  mark.point + mark.forward.to_the_right() * offset
}

// The station and the offset of a point that's known to be near some station.
pub fn Street.locate(self, point: Vector, near: F64) -> (F64, F64) {
  var station = near
  for _ in 0..5 {
    mark = @mark_at(station)
    station += (point - mark.point).dot(mark.forward) * 0.8
  }

  nearest = @mark_at(station)
  (station, nearest.forward.cross(point - nearest.point))
}
