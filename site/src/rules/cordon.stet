// The wagon together with everyone on foot. Neither can be moved except from here, which is how
// the two are kept apart.
import ./vector { Vector }
import ./wagon { Wagon, tick_seconds }

// Nobody is ever closer to the wagon than this, in meters.
pub const gap = 0.4

// People get out of a strip that reaches this far in front of the wagon, and this far round it.
const foresight = 8.0
const shyness = 1.3

pub fn is_clear(cart: Wagon, person: Vector) -> Bool {
  cart.ahead_of(person).abs() >= wagon.length / 2.0 + gap
    or cart.right_of(person).abs() >= wagon.width / 2.0 + gap
}

pub fn is_in_the_way(cart: Wagon, person: Vector) -> Bool {
  -shyness - wagon.length / 2.0 < cart.ahead_of(person) < wagon.length / 2.0 + foresight
    and cart.right_of(person).abs() < wagon.width / 2.0 + shyness
}

pub type Cordon { pub readonly wagon: Wagon, pub readonly people: List<Vector> }
  // The wagon never reaches anyone.
  claim every person in @people { is_clear(@wagon, person) }

pub fn Cordon.new(wagon: Wagon, take people: List<Vector>) -> Cordon? {
  claim (result is none) == any person in people { not is_clear(wagon, person) }

  if people.all(person => is_clear(wagon, person)) { Cordon { wagon, people } } else { none }
}

// A move that would reach someone isn't made, and the wagon is stopped dead where it was.
pub fn Cordon.move_wagon(edit self, moved: Wagon) -> Bool {
  claim result == every person in @people { is_clear(moved, person) }
  claim identical(
    @wagon,
    if result { moved } else { Wagon { ..old @wagon, speed: 0.0, spin: 0.0 } },
  )
  claim identical(@people, old @people)

  is_safe = @people.all(person => is_clear(moved, person))
  if is_safe { @wagon = moved } else { @stop_wagon() }
  is_safe
}

pub fn Cordon.stop_wagon(edit self) { @wagon = Wagon { ..@wagon, speed: 0.0, spin: 0.0 } }

// How fast someone goes where they want to, and how fast they get out of the way.
pub data Pace { walking: F64, dodging: F64 }

// Moves one person by a tick. Getting out of the wagon's way comes before wherever they were going.
pub fn Cordon.walk(edit self, index: Int, goal: Vector, pace: Pace) {
  claim identical(@wagon, old @wagon) and @people.size == old @people.size
  claim every other, place in old @people { other == index or identical(@people[other], place) }

  // Nobody walks into the wagon's way.
  claim is_in_the_way(@wagon, (old @people)[index]) or not is_in_the_way(@wagon, @people[index])

  person = @people[index]
  next = if is_in_the_way(@wagon, person) {
    step_clear(@wagon, person, pace.dodging * tick_seconds)
  } else {
    step_around(@wagon, person, goal, pace.walking * tick_seconds)
  }

  if is_clear(@wagon, next) { @people[index] = next }
}

// The step is to the nearer side, and a little away from the wagon's middle too.
fn step_clear(cart: Wagon, person: Vector, stride: F64) -> Vector {
  aside = cart.forward.to_the_right() * stride.copysign(cart.right_of(person))
  person + aside + cart.forward * (stride * 0.2).copysign(cart.ahead_of(person))
}

// Someone whose path crosses the wagon's goes along beside it instead, or else waits.
fn step_around(cart: Wagon, person: Vector, goal: Vector, stride: F64) -> Vector {
  direct = person.step_toward(goal, stride)
  if not is_in_the_way(cart, direct) { return direct }
  alongside = person + cart.forward * cart.forward.dot(direct - person)
  if is_in_the_way(cart, alongside) { person } else { alongside }
}
