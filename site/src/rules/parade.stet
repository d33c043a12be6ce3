// A whole parade, which moves on a tick at a time.
import ./arms
import ./calls { Call }
import ./cordon { Cordon, Pace }
import ./marshal { Marshal }
import ./onlookers { Onlooker }
import ./rope { Rope }
import ./scrapes { Scrapes }
import ./town { Town }
import ./vector { Vector }
import ./wagon { Wagon }
import ./walking

pub const start_station = 20.0
pub const most_blasts = 3

const hauler_pace = Pace { walking: 9.0, dodging: 4.0 }
const ticks_between_tracks = 20

// The cordon's people are the haulers, rope by rope, and then the onlookers. `trail` has where the
// wagon has been, and `station` says how far along the street it is now.
pub type Parade {
  pub readonly cordon: Cordon,
  pub readonly ropes: List<Rope>,
  pub readonly onlookers: List<Onlooker>,
  pub readonly marshal: Marshal = Marshal(),
  pub readonly scrapes: Scrapes = Scrapes(),
  pub readonly trail: List<Vector> = [],
  pub readonly station: F64 = start_station,
  pub readonly ticks: Int = 0,
  pub readonly finish_tick: Int? = none,
  pub readonly blasts_left: Int = most_blasts,
}
  // No parade has more than three blasts, and each call that's trumpeted has cost one.
  claim @blasts_left >= 0
  claim every line in @ropes { line.relay.trumpeted.size + @blasts_left == 3 }

pub fn Parade.new(town: Town) -> Parade {
  claim result.blasts_left == 3

  start = town.street.mark_at(start_station)
  cart = Wagon { center: start.point, forward: start.forward }
  ropes = walking.lanes.map(lane => walking.lay_rope(lane, cart, start_station, town))
  watching = onlookers.gather(town)
  var people =
    ropes.flat_map(line => List.filled_by(rope.hauler_count, hauler => line.grip(hauler)))
  for onlooker in watching { people.push(onlooker.goal(head_station(ropes))) }

  Parade {
    cordon: Cordon(cart, people) else panic("someone starts under the wagon"),
    ropes,
    onlookers: watching,
  }
}

fn head_station(ropes: [Rope]) -> F64 { ropes[0].knots[rope.gang_count].station }

pub fn Parade.wagon(self) -> Wagon { @cordon.wagon }

pub fn Parade.is_home(self) -> Bool { @finish_tick is not none }

pub fn Parade.latest_call(self) -> Call { @ropes[0].relay.latest() }

// The strength that's left in the average hauler's arms.
pub fn Parade.arms_percent(self) -> Int {
  total = @ropes.sum(line => line.arms.sum(left => Int(left)))
  whole = @first_onlooker() * arms.fresh
  (total * 100 + whole / 2) / whole
}

// The clock stops at the finish line.
pub fn Parade.seconds(self) -> Int { (@finish_tick else @ticks) / wagon.ticks_per_second }

pub fn clock_time(seconds: Int) -> Text { "{seconds / 60}:{(seconds % 60).zero_pad(2)}" }

expect clock_time(125) == "2:05"

// Where a rope's haulers start among the cordon's people.
pub fn first_hauler(rope_index: Int) -> Int { rope_index * rope.hauler_count }

pub fn Parade.first_onlooker(self) -> Int { first_hauler(@ropes.size) }

// Whether a press of the trumpet would be a blast, if it came with this call.
pub fn Parade.can_trumpet(self, call: Call) -> Bool {
  claim result
    == (@blasts_left > 0
      and @finish_tick is none
      and any line in @ropes { line.relay.can_trumpet(call) })

  @blasts_left > 0 and not @is_home() and @ropes.any(line => line.relay.can_trumpet(call))
}

// `call` is what the player is calling during this tick, and `is_trumpeting` says that they've just
// pressed the trumpet.
pub fn Parade.advance(edit self, call: Call, town: Town, is_trumpeting: Bool = false) {
  // Every rope is given the call, and passes it on by the parade's clock.
  claim @ropes.size == old @ropes.size and every line in @ropes { line.relay.latest() == call }
  claim before Rope.pass_tick(_, tick) { tick == old @ticks }

  // A blast trumpets that call on every rope. Any other press trumpets nothing, and costs nothing.
  spec blasts = is_trumpeting and (old self).can_trumpet(call)
  claim @blasts_left == old @blasts_left - if blasts { 1 } else { 0 }
  claim every index, line in @ropes {
    earlier = (old @ropes)[index].relay.trumpeted
    line.relay.trumpeted == if blasts { earlier + [line.relay.calls.size - 1] } else { earlier }
  }

  // Only taut ropes pull the wagon.
  claim if (every line in @ropes { not line.is_taut(0) }) { @wagon().speed <= old @wagon().speed }

  // The marshal halts a wagon that has been stopped dead, or that has anyone in danger.
  claim if Cordon.move_wagon returned false { @marshal.is_halting }
  claim if (any person in @cordon.people { marshal.is_in_danger(old @wagon(), person) }) {
    @marshal.is_halting
  }

  // The wagon isn't let go until it's still, and nobody is in its way.
  claim if old @marshal.is_halting and not @marshal.is_halting {
    old @wagon().speed == 0.0
      and every person in @cordon.people { not cordon.is_in_the_way(old @wagon(), person) }
  }

  // A halt slows the wagon whatever the ropes do. It's counted where it began, and never forgotten.
  claim if @marshal.is_halting { @wagon().speed < old @wagon().speed or @wagon().speed == 0.0 }
  claim if not old @marshal.is_halting {
    @marshal.counts_stop_since(old @marshal, old @wagon().center)
  }

  claim every index, place in old @marshal.halts { identical(@marshal.halts[index], place) }

  // Every touch of a move that's made is in a scrape, and no scrape is ever lost.
  claim after scrapes.fend_off returned touches {
    old @is_home()
      or Cordon.move_wagon returned false
      or every touch in touches { @scrapes.has_touch(touch.block, old @ticks) }
  }

  claim @scrapes.keeps(old @scrapes)

  // Once it's home the wagon scrapes nothing more, so a map that's made at the line has them all.
  claim if old @is_home() { identical(@scrapes, old @scrapes) }

  // The wagon never rolls or turns into a wall in a tick that has no scrape.
  claim identical(@wagon(), Wagon { ..old @wagon(), speed: 0.0, spin: 0.0 })
    or (any scrape in @scrapes.all { scrape.last_tick == old @ticks })
    or every block in town.blocks { not scrapes.is_against(@wagon(), block) }

  // The clock stops when the wagon first reaches the finish line.
  claim @ticks == old @ticks + 1
  claim @finish_tick
    == if not old @is_home() and @station >= town.street.finish {
      some(@ticks)
    } else {
      old @finish_tick
    }

  is_blast = is_trumpeting and @can_trumpet(call)
  if is_blast { @blasts_left -= 1 }
  for edit line in @ropes {
    line.give(call)
    if is_blast { line.trumpet() }
    line.pass_tick(@ticks)
    walking.walk(edit line, @cordon.wagon, town)
  }

  walk_everyone(edit @cordon, @ropes, @onlookers, town)
  @marshal.look_out(@cordon)
  @move_wagon(town)
  @station = town.street.locate(@wagon().center, @station).0
  if @ticks % ticks_between_tracks == 0 { @trail.push(@wagon().center) }
  @ticks += 1
  if @finish_tick is none and @station >= town.street.finish { @finish_tick = @ticks }
}

fn walk_everyone(edit scene: Cordon, ropes: [Rope], watching: [Onlooker], town: Town) {
  claim identical(scene.wagon, old scene.wagon)

  for index, line in ropes {
    for hauler in 0..rope.hauler_count {
      scene.walk(first_hauler(index) + hauler, walking.place_for(line, hauler, town), hauler_pace)
    }
  }

  head = head_station(ropes)
  for index, onlooker in watching {
    scene.walk(first_hauler(ropes.size) + index, onlooker.goal(head), onlooker.pace())
  }
}

fn Parade.move_wagon(edit self, town: Town) {
  // The wagon gets the ropes' tug and no other, and none at all while the brake is on.
  claim before Wagon.rolled(rolling, tug, _) {
    tug == rolling.tug_from(old @ropes) and not old @marshal.is_halting
  }

  cart = @wagon()
  var moved = if @marshal.is_halting {
    marshal.braked(cart)
  } else {
    cart.rolled(cart.tug_from(@ropes), town.leg_at(@station).is_uphill)
  }

  touches = scrapes.fend_off(edit moved, @station, town)

  // The map is made at the line, so beyond it the wagon is pulled up short of any wall.
  if @is_home() and not touches.is_empty() {
    @cordon.stop_wagon()
  } else if @cordon.move_wagon(moved) {
    for index, touch in touches {
      invariant every earlier in 0..index { @scrapes.has_touch(touches[earlier].block, @ticks) }
      invariant index == 0 or any scrape in @scrapes.all { scrape.last_tick == @ticks }

      @scrapes.record(touch, @ticks)
    }
  } else {
    @marshal.whistle(cart)
  }
}
