// The marshal rides at the front with a whistle and a brake, and looks out for anyone who won't get
// clear in time.
import ./cordon { Cordon }
import ./vector { Vector }
import ./wagon { Wagon, tick_seconds }

// The brake takes off this many meters a second in each second.
const braking = 4.0

// The marshal aims to stop this far short, in meters.
const margin = 1.0

// `halts` has each place where the whistle was blown.
pub type Marshal { pub readonly is_halting: Bool = false, pub readonly halts: List<Vector> = [] }

pub fn Marshal.new() -> Marshal { Marshal {} }

// A stop is noted as the brake goes on, at the place where the wagon is, and at no other time.
pub spec fn Marshal.counts_stop_since(self, earlier: Marshal, place: Vector) -> Bool {
  if @is_halting and not earlier.is_halting {
    identical(@halts, earlier.halts + [place])
  } else {
    identical(@halts, earlier.halts)
  }
}

pub fn is_in_danger(cart: Wagon, person: Vector) -> Bool {
  stopping_distance = cart.speed * cart.speed / (2.0 * braking)
  0.0 < cart.ahead_of(person) < wagon.length / 2.0 + margin + stopping_distance
    and cart.right_of(person).abs() < wagon.width / 2.0 + cordon.gap
}

// Once the whistle has gone, the brake stays on until the wagon is still and the way is clear.
pub fn Marshal.look_out(edit self, scene: Cordon) {
  spec sees_danger = any person in scene.people { is_in_danger(scene.wagon, person) }
  spec may_go = scene.wagon.speed == 0.0
    and every person in scene.people { not cordon.is_in_the_way(scene.wagon, person) }
  claim @is_halting == (sees_danger or (old @is_halting and not may_go))
  claim @counts_stop_since(old self, scene.wagon.center)

  if scene.people.any(person => is_in_danger(scene.wagon, person)) {
    @whistle(scene.wagon)
  } else if @is_halting and scene.wagon.speed == 0.0 {
    @is_halting = scene.people.any(person => cordon.is_in_the_way(scene.wagon, person))
  }
}

pub fn Marshal.whistle(edit self, cart: Wagon) {
  claim @is_halting and @counts_stop_since(old self, cart.center)

  if not @is_halting { @halts.push(cart.center) }
  @is_halting = true
}

// The wagon one tick later with its brake on, which holds against any pull.
pub fn braked(cart: Wagon) -> Wagon {
  claim result.speed < cart.speed or result.speed == 0.0

  speed = max(cart.speed - braking * tick_seconds, 0.0)
  Wagon { ..cart, center: cart.point_at(speed * tick_seconds, 0.0), speed, spin: 0.0 }
}
