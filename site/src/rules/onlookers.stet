// The townsfolk who have come to watch.
import random { Rng }
import ./calls { Side }
import ./cordon { Pace }
import ./town { Town }
import ./vector { Vector }

// They make way when the head of the ropes is this many meters off.
const notice = 14.0

// An onlooker waits at `idle`, which may be out in the street, and goes to `curb` for the parade.
// Elders are slow to get out of the way.
pub data Onlooker { station: F64, idle: Vector, curb: Vector, is_elder: Bool }

pub fn Onlooker.pace(self) -> Pace {
  if @is_elder { Pace { walking: 0.9, dodging: 0.7 } } else { Pace { walking: 2.2, dodging: 4.0 } }
}

pub fn Onlooker.goal(self, head_station: F64) -> Vector {
  if @station < head_station + notice { @curb } else { @idle }
}

pub fn gather(town: Town) -> List<Onlooker> {
  var found = List<Onlooker>(), rng = random.new(Int(town.route))
  for meter in 4..town.street.finish.to_int_clamped(0, 10_000) + 60 {
    for side in [Side.left, Side.right] {
      station = F64(meter) + rng.float() * 0.6
      if rng.chance(0.7) { found.push(place(town, station, side, edit rng)) }
    }
  }

  found
}

fn place(town: Town, station: F64, side: Side, edit rng: Rng) -> Onlooker {
  room = town.room_at(station)
  to_wall = if side == :left { room.left } else { room.right }
  offset = (to_wall - 0.45 - rng.float() * 0.7) * F64(side.sign)

  // Elders know better than to stand where the street narrows.
  is_elder = rng.chance(0.15) and to_wall > 7.0
  strays = not is_elder and rng.chance(0.3)
  Onlooker {
    station,
    idle: town.street.point_at(station, if strays { offset * rng.float() } else { offset }),
    curb: town.street.point_at(station, offset),
    is_elder,
  }
}
