// Where the numbered pins go on the map of scrapes. Each has a straight line to its scrape's dot.
import math { pi }
import ./street { Stretch, stretches }
import ./town { Town }
import ./vector { Vector }

// The marks as they're drawn, in meters. A scrape's is a dot, and a stop's is a square.
pub const pin_radius = 6.1
pub const dot_radius = 2.2
pub const halt_size = 5.0

// How far a pin's middle keeps from a dot or a stop, from another pin, and from another's line.
const mark_clearance = 11.0
const pin_clearance = 13.0
const line_clearance = 7.2

// A pin is tried in rings round its dot, the first of which is just behind the houses.
const shortest_line = 15.6
const ring_count = 20
const search_step = 3.0

// On a crowded map no place is free of clutter, so no further ring is tried once this many fit.
const enough_choices = 100

// What counts against a place is weighed in meters of extra line. The swing is in radians.
const swing_cost = 8.0
const blocking_cost = 12.0
const confusing_cost = 60.0

// `away` points from the street into what was scraped.
pub data Dot { place: Vector, away: Vector }

// Returns a pin for each dot. If some dot is walled in by the earlier pins, they all start again
// from further out, where there's more room between them.
pub fn place_pins(dots: [Dot], halts: [Vector], town: Town) -> List<Vector> {
  claim result.size == dots.size
  claim every index, pin in result { fits(pin, index, dots, result[..index], halts) }

  var nearest = shortest_line, pins = List<Vector>()
  while pins.size < dots.size {
    if best_place(pins.size, dots, pins, halts, town, nearest) is some(pin) {
      pins.push(pin)
    } else {
      pins.clear()
      nearest *= 1.5
    }
  }

  pins
}

// The place for the pin of the dot at position `placing`, where `pins` has those of the dots before
// it. A short line straight back is best.
fn best_place(
  placing: Int,
  dots: [Dot],
  pins: [Vector],
  halts: [Vector],
  town: Town,
  nearest: F64,
) -> Vector? {
  claim if result is some(pin) { fits(pin, placing, dots, pins, halts) }

  (dot, streets) = (dots[placing], stretches(town.legs))
  var best: Vector? = none, least = F64.max_value(), choices = 0
  for ring in 0..ring_count {
    if choices >= enough_choices { break }
    length = nearest + F64(ring) * search_step
    steps = (length * pi / search_step).to_int_clamped(1, 100_000)
    for step in -steps..steps {
      swing = F64(step) * search_step / length
      detour = length + swing_cost * swing.abs()
      if detour >= least { continue }
      pin = dot.place + Vector.at_angle(dot.away.angle() + swing) * length
      if not fits(pin, placing, dots, pins, halts) { continue }
      choices += 1
      cost = detour
        + clutter(pin, placing, dots, pins, halts)
        + if is_in_street(pin, streets, town) { confusing_cost } else { 0.0 }
      if cost < least { (best, least) = (some(pin), cost) }
    }
  }

  best
}

// Whether the pin of the dot that's being placed could go there, and hide nothing.
fn fits(pin: Vector, placing: Int, dots: [Dot], pins: [Vector], halts: [Vector]) -> Bool {
  start = dots[placing].place
  for index, other in pins {
    is_apart = pin.distance_to(other) >= pin_clearance
      and pin.distance_to_line(dots[index].place, other) >= line_clearance
      and other.distance_to_line(start, pin) >= line_clearance
    if not is_apart { return false }
  }

  dots.all(dot => pin.distance_to(dot.place) >= mark_clearance)
    and halts.all(halt => pin.distance_to(halt) >= mark_clearance)
}

// How much harder this line, and the lines to come, would be to follow.
fn clutter(pin: Vector, placing: Int, dots: [Dot], pins: [Vector], halts: [Vector]) -> F64 {
  start = dots[placing].place
  var cost = 0.0
  for index, other in dots {
    if index == placing { continue }

    // A dot that's next to this one is only in the way if the line goes toward it.
    gap = other.place.distance_to_line(start, pin)
    if gap < min(2.0 * dot_radius, 0.8 * other.place.distance_to(start)) { cost += confusing_cost }
    if index < placing {
      if lines_cross((start, pin), (other.place, pins[index])) { cost += confusing_cost }
    } else {
      // That dot's own line will want to go straight back.
      way_out = (other.place, other.place + other.away * (2.0 * shortest_line))
      if pin.distance_to_line(way_out.0, way_out.1) < line_clearance { cost += blocking_cost }
      if lines_cross((start, pin), way_out) { cost += blocking_cost }
    }
  }

  cost
    + blocking_cost * F64(halts.count(halt => halt.distance_to_line(start, pin) < halt_size / 2.0))
}

fn lines_cross(first: (Vector, Vector), second: (Vector, Vector)) -> Bool {
  straddles(first, second) and straddles(second, first)
}

// Whether a line's ends are on opposite sides of another.
fn straddles(line: (Vector, Vector), other: (Vector, Vector)) -> Bool {
  along = other.1 - other.0
  along.cross(line.0 - other.0) * along.cross(line.1 - other.0) < 0.0
}

// A pin there would hide the wagon's track.
fn is_in_street(pin: Vector, streets: [Stretch], town: Town) -> Bool {
  for index, street in streets {
    if pin.distance_to_line(street.start, street.end) < town.legs[index].width / 2.0 + pin_radius {
      return true
    }
  }

  false
}
