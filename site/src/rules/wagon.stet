// The wagon. It has no steering, so it rolls straight on unless the ropes skid it round.
import ./quad { Quad }
import ./rope { Haul, Rope }
import ./vector { Vector }

pub const ticks_per_second = 60
pub const tick_seconds = 1.0 / F64(ticks_per_second)

pub const length = 8.0
pub const width = 5.0
pub const top_speed = 7.0

// The force of a thousand rested haulers. The resistances below are shares of it.
const full_tug = 10_000_000.0
const full_acceleration = 1.3
const rolling_resistance = 0.11
const hill_resistance = 0.2
const resistance_per_speed = 0.125
const resistance_per_spin = 0.25

// These are in radians a second, and the seconds that the wagon takes to answer.
const fastest_spin = 0.3
const spin_lag = 0.7

// What the ropes do to the front of the wagon, straight ahead and to its right.
pub data Tug { ahead: Int = 0, across: Int = 0 }

pub data Wagon { center: Vector, forward: Vector, speed: F64 = 0.0, spin: F64 = 0.0 }
  where 0.0 <= speed <= top_speed

pub fn kilometers_an_hour(meters_a_second: F64) -> F64 { meters_a_second * 3.6 }

// The whole number of km/h that's on the gauge, which the advice goes by too.
pub fn Wagon.shown_speed(self) -> Int {
  exact = kilometers_an_hour(@speed)

  // Zero is spelled out because a proof can't tell which way `round` takes a half.
  if exact < 0.5 { 0 } else { exact.round().to_int_clamped(low: 1) }
}

pub fn Wagon.outline(self) -> Quad { Quad.rectangle(@center, @forward, length, width) }

// The place that's `ahead` of the wagon's middle and `across` to its right.
pub fn Wagon.point_at(self, ahead: F64, across: F64) -> Vector {
  @center + @forward * ahead + @forward.to_the_right() * across
}

pub fn Wagon.ahead_of(self, point: Vector) -> F64 { @forward.dot(point - @center) }
pub fn Wagon.right_of(self, point: Vector) -> F64 { @forward.cross(point - @center) }

pub fn Wagon.tug_from(self, ropes: [Rope]) -> Tug {
  // All that counts of a rope is the haul of its taut part, and the way that it leaves the wagon.
  claim result.ahead == ropes.sum(rope => @tug_of(rope.haul(), rope.span(0)).ahead)
  claim result.across == ropes.sum(rope => @tug_of(rope.haul(), rope.span(0)).across)

  // The wagon is never pulled harder than the taut parts are, forward or to either side.
  claim if (every rope in ropes { not rope.is_taut(0) }) { result == Tug {} }
  claim 0 <= result.ahead <= ropes.sum(rope => rope.haul().along)
  claim result.across <= ropes.sum(rope => max(rope.haul().across, 0) + rope.haul().along)
  claim result.across >= ropes.sum(rope => min(rope.haul().across, 0) - rope.haul().along)

  var total = Tug {}
  for rope in ropes {
    tug = @tug_of(rope.haul(), rope.span(0))
    total.ahead += tug.ahead
    total.across += tug.across
  }

  total
}

fn Wagon.tug_of(self, haul: Haul, first_span: Vector) -> Tug {
  // A rope can't push. One that lies beside the wagon or behind it only turns it toward itself.
  claim if haul.along >= 0 and @forward.dot(first_span.unit()) <= 0.0 {
    side = @forward.cross(first_span.unit())
    result.ahead == 0 and if side >= 0.0 { result.across >= 0 } else { result.across <= 0 }
  }

  direction = first_span.unit()
  ahead = (100.0 * @forward.dot(direction)).to_int_clamped(0, 100)
  across = (100.0 * @forward.cross(direction)).to_int_clamped(-100, 100)

  // A rope has to be well off the wagon's line before it does much to turn it.
  turning = haul.along * across * (15 + across.abs() / 2) / 10_000

  // Leaning to one side does less once the rope is 60 degrees off that line, and nothing from 90.
  leaning = haul.across * min(2 * ahead, 100) / 100
  Tug { ahead: haul.along * ahead / 100, across: leaning + turning }
}

// The wagon one tick later.
pub fn Wagon.rolled(self, tug: Tug, is_uphill: Bool) -> Wagon {
  claim if tug == Tug {} { result.speed <= @speed }

  speed = @speed_after(tug, is_uphill)
  spin = @spin_after(tug)
  forward = @turned_by(spin * tick_seconds)
  Wagon { center: @center + forward * (speed * tick_seconds), forward, speed, spin }
}

pub fn Wagon.turned_by(self, radians: F64) -> Vector {
  (@forward + @forward.to_the_right() * radians).unit()
}

fn Wagon.speed_after(self, tug: Tug, is_uphill: Bool) -> F64 {
  skid = if @spin.abs() < fastest_spin { @spin.abs() } else { fastest_spin }
  slope = if is_uphill { hill_resistance } else { 0.0 }
  resistance =
    rolling_resistance + slope + @speed * resistance_per_speed + skid * resistance_per_spin
  change = (F64(tug.ahead) / full_tug - resistance) * full_acceleration * tick_seconds
  (@speed + change).clamp(0.0, top_speed)
}

// Wheels that are rolling skid more easily than wheels that stand still.
fn Wagon.spin_after(self, tug: Tug) -> F64 {
  ease_of_skid = min(0.6 + @speed / 5.0, 1.0)
  wanted = (F64(tug.across) / full_tug).clamp(-1.0, 1.0) * fastest_spin * ease_of_skid
  @spin + (wanted - @spin) * tick_seconds / spin_lag
}
