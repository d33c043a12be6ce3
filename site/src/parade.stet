// A whole parade, which moves on a tick at a time.
import ./calls { Call }
import ./rope { Rope }
import ./scrapes { Scrapes }
import ./town { Town }
import ./wagon { Wagon }
import ./walking

pub const start_station = 20.0

pub type Parade {
  pub readonly wagon: Wagon,
  pub readonly ropes: List<Rope>,
  pub readonly scrapes: Scrapes = Scrapes(),
  pub readonly station: F64 = start_station,
  pub readonly ticks: Int = 0,
}

pub fn Parade.new(town: Town) -> Parade {
  start = town.street.mark_at(start_station)
  cart = Wagon { center: start.point, forward: start.forward }
  ropes = walking.lanes.map(lane => walking.lay_rope(lane, cart, start_station, town))
  Parade { wagon: cart, ropes }
}

pub fn Parade.is_home(self, town: Town) -> Bool { @station >= town.street.finish }

// `call` is what the player is calling during this tick.
pub fn Parade.advance(edit self, call: Call, town: Town) {
  for edit rope in @ropes {
    rope.give(call)
    rope.pass_tick(@ticks)
    walking.walk(edit rope, @wagon, town)
  }

  @roll(town)
  @station = town.street.locate(@wagon.center, @station).0
  @ticks += 1
}

fn Parade.roll(edit self, town: Town) {
  // Only taut ropes pull the wagon.
  claim if (every rope in @ropes { not rope.is_taut(0) }) { @wagon.speed <= old @wagon.speed }

  @wagon = @wagon.rolled(@wagon.tug_from(@ropes), town.leg_at(@station).is_uphill)
  for touch in scrapes.fend_off(edit @wagon, @station, town) { @scrapes.record(touch, @ticks) }
}
