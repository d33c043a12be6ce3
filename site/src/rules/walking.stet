// How the gangs carry a rope through the streets.
import ./rope { Knot, Rope, gang_count, gang_size, span_length }
import ./town { Town }
import ./vector { Vector }
import ./wagon { Wagon, tick_seconds }

// Where the four ropes lie, in meters to the right of the middle.
pub const lanes = [-3.0, -1.0, 1.0, 3.0]

// These are in meters a second.
const running_pace = 7.5
const strolling_pace = 2.2
const backing_pace = 0.8
const sidestep_pace = 1.7

// Gangs that aren't called aside drift back by this share of the way in a second.
const homing = 0.4

// How strongly a taut rope drags its gangs into a straight line.
const straightening = 16.0

// An easing gang lets its span sag to this share of its length, and is jostled on below the next.
const slack_share = 0.92
const crush_share = 0.8

// The first gang hurries on sooner, since at a corner there's no room to step aside for the wagon.
const first_crush_share = 0.88

// The four ropes leave this much room between the outermost one and a wall.
const elbow_room = 1.9

// A hauler whose rope comes closer to a wall than this stands off from it.
const shoulder_room = 0.4

// A slack rope that runs up the street from a wagon.
pub fn lay_rope(lane: F64, wagon: Wagon, station: F64, town: Town) -> Rope {
  var knots: List<Knot> = [hitch(lane, wagon, station, town)]
  for gang in 0..gang_count {
    along = knots[gang].station + span_length(gang) * slack_share
    knots.push(Knot { point: town.street.point_at(along, lane), station: along, offset: lane })
  }

  Rope(lane, knots)
}

fn hitch(lane: F64, cart: Wagon, near: F64, town: Town) -> Knot {
  point = cart.point_at(wagon.length / 2.0, lane * 0.55)
  (station, offset) = town.street.locate(point, near)
  Knot { point, station, offset }
}

// Moves every gang by a tick.
pub fn walk(edit rope: Rope, cart: Wagon, town: Town) {
  claim identical(rope.relay, old rope.relay) and rope.arms == old rope.arms

  is_drawn = drawn_gangs(rope)
  offsets = List.filled_by(gang_count, gang => next_offset(rope, gang, is_drawn[gang], town))
  rope.move_knot(0, hitch(rope.lane, cart, rope.knots[0].station, town))
  for gang in 0..gang_count {
    behind = rope.knots[gang]

    // A gang can't get further to the side than its span can reach.
    reach = span_length(gang) * 0.7
    offset = offsets[gang].clamp(behind.offset - reach, behind.offset + reach)
    station = next_station(behind, rope.knots[gang + 1].station, offset, gang, is_drawn[gang], town)
    rope.move_knot(gang + 1, Knot { point: town.street.point_at(station, offset), station, offset })
  }
}

// A gang is drawn forward if it's pulling, or if a gang further out is and drags it along.
fn drawn_gangs(rope: Rope) -> List<Bool> {
  var is_drawn = List.filled(gang_count, false), is_dragged = false
  for gang in reverse 0..gang_count {
    is_drawn[gang] = is_dragged or rope.haul_of(gang, gang + 1).along > 0
    is_dragged = is_drawn[gang]
  }

  is_drawn
}

fn next_offset(rope: Rope, gang: Int, is_drawn: Bool, town: Town) -> F64 {
  knot = rope.knots[gang + 1]
  side = rope.relay.call_for(gang * gang_size + gang_size / 2).side
  var pace = F64(side.sign) * sidestep_pace + (rope.lane - knot.offset) * homing
  if gang + 1 < gang_count {
    kink = rope.span(gang + 1).unit() - rope.span(gang).unit()
    drag = if is_drawn { straightening } else { straightening / 3.0 }
    pace += drag * town.street.mark_at(knot.station).forward.cross(kink)
  }

  room = town.room_at(knot.station)
  least = elbow_room - room.left + (rope.lane - lanes[0]) * 0.9
  most = room.right - elbow_room - (lanes[3] - rope.lane) * 0.9
  wanted = (knot.offset + pace * tick_seconds).clamp(least, max(least, most))
  wanted.clamp(knot.offset - 3.0 * tick_seconds, knot.offset + 3.0 * tick_seconds)
}

// A drawn gang runs until its span is taut, and any other strolls along with some slack.
fn next_station(
  behind: Knot,
  station: F64,
  offset: F64,
  gang: Int,
  is_drawn: Bool,
  town: Town,
) -> F64 {
  length = span_length(gang)
  gap = behind.point.distance_to(town.street.point_at(station, offset))
  is_hurried = is_drawn or gap < length * if gang == 0 { first_crush_share } else { crush_share }
  pace = if is_hurried { running_pace } else { strolling_pace }
  wanted = if is_drawn { length } else { length * slack_share }
  step = (wanted - gap).clamp(-backing_pace * tick_seconds, pace * tick_seconds)

  // The rope doesn't stretch, so a gang that has gone too far is pulled up short.
  station + min(step, length - gap)
}

// Where a hauler wants to stand. The first span is long enough to cut across the house on the
// inside of a corner, so its gang has to keep to the street.
pub fn place_for(rope: Rope, hauler: Int, town: Town) -> Vector {
  grip = rope.grip(hauler)
  if hauler >= gang_size { return grip }

  // Stations crowd together on the inside of a bend, so the knot's own is too far off to start
  // from.
  near = town.street.locate(grip, rope.knots[1].station).0
  (station, offset) = town.street.locate(grip, near)
  room = town.room_at(station)
  allowed = offset.clamp(shoulder_room - room.left, room.right - shoulder_room)
  grip + town.street.mark_at(station).forward.to_the_right() * (allowed - offset)
}
