import ./calls { Effort, Side }
import ./helpers { bands_of, ease, is_indoors, pull, steady, unguided }
import ./old_caller
import ./rope
import ./routes { Route }
import ./wagon

fn Parade.hold(edit self, call: Call, seconds: Int, town: Town) {
  for _ in 0..seconds * wagon.ticks_per_second { @advance(call, town) }
}

test "the ropes start slack, and tighten from the wagon outward" {
  town = Town(:mill)
  var parade = Parade(town)
  parade.hold(ease, 2, town)
  expect parade.station == start_station and parade.ropes.all(line => line.taut_gangs() == 0)
  parade.hold(pull, 2, town)
  expect parade.ropes.all(line => 10 <= line.taut_gangs() <= 12)
  parade.hold(pull, 3, town)
  expect parade.ropes.all(line => line.taut_gangs() == rope.gang_count)
  expect parade.wagon().speed > 1.5
}

test "the wagon goes on gathering speed after Ease is called, and then the ropes go slack" {
  town = Town(:mill)
  var parade = Parade(town)
  parade.hold(pull, 5, town)
  speed_at_call = parade.wagon().speed
  parade.hold(ease, 1, town)
  expect parade.wagon().speed > speed_at_call
  parade.hold(ease, 4, town)
  expect parade.ropes.all(line => line.taut_gangs() == 0) and parade.wagon().speed > 0.0
}

test "a sideways call moves the near gangs first, and the wagon after them" {
  town = Town(:mill)
  var parade = Parade(town)
  parade.hold(pull, 5, town)
  parade.hold(Call { effort: :pull, side: :right }, 2, town)
  line = parade.ropes[1]
  expect line.knots[4].offset > line.lane + 1.0 and line.knots[25].offset.is_near(line.lane, 0.1)
  expect parade.wagon().center.x < 0.5
  parade.hold(Call { effort: :pull, side: :right }, 3, town)
  expect parade.wagon().center.x > 2.0
}

test "on every rope, a gang moves aside only once the call has nearly reached it" {
  side = each(Side.left, Side.right)
  town = Town(:mill)
  var parade = Parade(town)
  parade.hold(pull, 5, town)
  for second in 1..=3 {
    parade.hold(Call { effort: :pull, side }, 1, town)

    // A call passes six gangs in a second, and the rope drags the next few a little way over.
    for line in parade.ropes {
      expect line.relay.reach(2) == 60 * second
      aside = line.knots.map(knot => (knot.offset - line.lane) * F64(side.sign))
      expect aside[6 * second - 2] > 0.4 and aside[6 * second + 6].abs() < 0.1
    }
  }
}

test "a call that's held too long puts the wagon into the houses on that side" {
  side = each(Side.left, Side.right)
  town = Town(:mill)
  var parade = Parade(town)
  parade.hold(Call { effort: :pull, side }, 16, town)
  expect parade.scrapes.all.size > 0
  expect parade.scrapes.all.all(scrape => town.blocks[scrape.block].side == side)
}

test "a turn that's held for a minute doesn't spin the wagon round to face the start" {
  set_time_limit(3m)
  town = Town(each(Route.all))
  call = Call { effort: each(Effort.steady, Effort.pull), side: each(Side.left, Side.right) }
  var parade = Parade(town)
  for _ in 0..60 {
    parade.hold(call, 1, town)
    expect parade.wagon().forward.dot(town.street.mark_at(parade.station).forward) > 0.0
  }
}

test "two houses that are touched in the same tick each get a scrape" {
  set_time_limit(2m)
  town = Town(each(Route.all))
  var parade = Parade(town), touched = 0
  while touched < 2 and parade.ticks < 7_200 {
    parade.advance(Call { effort: :steady, side: :left }, town)
    touched = parade.scrapes.all.count(scrape => scrape.last_tick == parade.ticks - 1)
  }

  expect touched == 2
}

test "a thousand haulers keep their places on the ropes, and onlookers clear the street for them" {
  town = Town(:mill)
  var parade = Parade(town)
  expect parade.first_onlooker() == 1_000
  for _ in 0..15 {
    parade.hold(pull, 1, town)
    people = parade.cordon.people
    for index, line in parade.ropes {
      expect people[first_hauler(index) + 17].distance_to(line.grip(17)) < 0.01
      head = line.knots[rope.gang_count].point
      expect people[1_000..].all(onlooker => onlooker.distance_to(head) > 1.0)
    }
  }
}

// Each of these parades takes a corner so tightly that a rope's first span cuts across it.
test "haulers keep out of the house on the inside of a corner" {
  set_time_limit(2m)
  right_then_rest = List.filled(15, Call { effort: :pull, side: :right })
    + List.filled(15, pull)
    + List.filled(10, ease)
  always_left = List.filled(1, Call { effort: :steady, side: :left })
  (route, calls) = each((Route.chapel, right_then_rest), (Route.market, always_left))
  town = Town(route)
  var parade = Parade(town), has_cut_corner = false
  for tick in 0..120 * wagon.ticks_per_second {
    parade.advance(calls[tick / wagon.ticks_per_second % calls.size], town)
    for index, line in parade.ropes {
      for hauler in 0..rope.gang_size {
        place = parade.cordon.people[first_hauler(index) + hauler]
        expect not is_indoors(place, town) and place.distance_to(line.grip(hauler)) < 1.5
        has_cut_corner = has_cut_corner or is_indoors(line.grip(hauler), town)
      }
    }
  }

  expect has_cut_corner
}

test "the marshal stops a wagon that's run at an elder, and lets it go once they're clear" {
  town = Town(:mill)
  var parade = Parade(town)

  // An elder stands at the curb where this turn ends up.
  parade.hold(pull, 12, town)
  while not parade.marshal.is_halting and parade.ticks < 1_200 {
    parade.advance(Call { effort: :pull, side: :right }, town)
  }

  expect parade.marshal.halts.size == 1 and parade.wagon().speed > 3.0
  while parade.marshal.is_halting and parade.ticks < 1_800 { parade.advance(pull, town) }

  expect parade.wagon().speed < 0.1
  parade.hold(pull, 3, town)
  expect parade.wagon().speed > 0.2
}

test "a wagon whose tail swings at someone is stopped dead, and that counts as a marshal's stop" {
  town = Town(:mill)
  cart = Wagon { ..Parade(town).wagon(), speed: 0.1, spin: 0.3 }

  // The marshal looks only ahead, and this elder steps aside more slowly than the tail swings.
  place = cart.point_at(-3.9, -2.901)
  var parade = with_one_elder(town, cart, place)
  parade.advance(ease, town)
  expect parade.wagon() == Wagon { ..cart, speed: 0.0, spin: 0.0 }
  expect parade.marshal.is_halting and parade.marshal.halts == [cart.center]
  parade.hold(pull, 4, town)
  expect parade.wagon().speed > 0.5 and parade.marshal.halts == [cart.center]
}

fn with_one_elder(town: Town, cart: Wagon, place: Vector) -> Parade {
  start = Parade(town)
  people = start.cordon.people[..start.first_onlooker()] + [place]
  Parade {
    cordon: Cordon(cart, people) else panic("they start clear"),
    ropes: start.ropes,
    onlookers: [Onlooker { station: start_station, idle: place, curb: place, is_elder: true }],
  }
}

// Holds a call, and presses the trumpet in the first of those ticks.
fn Parade.blast(edit self, call: Call, ticks: Int, town: Town) {
  for tick in 0..ticks { @advance(call, town, is_trumpeting: tick == 0) }
}

test "a blast takes a call to 120 haulers a second, and it stays trumpeted when another follows" {
  town = Town(:mill)
  var parade = Parade(town)
  parade.hold(pull, 1, town)
  expect parade.blasts_left == 3 and bands_of(parade) == Set.of(["60 Pull, 190 Ease"])
  var changed = copy parade
  parade.blast(pull, 60, town)
  expect parade.blasts_left == 2 and bands_of(parade) == Set.of(["180 Pull, 70 Ease"])
  changed.blast(pull, 24, town)
  changed.hold(steady, 1, town)
  expect bands_of(changed) == Set.of(["60 Steady, 168 Pull, 22 Ease"])
}

test "among winded haulers a blast takes a call to 60 a second, where it would reach 30" {
  set_time_limit(2m)
  (town, pull_left) = (Town(:market), Call { effort: :pull, side: :left })
  var parade = Parade(town)
  parade.hold(pull, 30, town)
  parade.hold(pull_left, 2, town)
  expect bands_of(parade) == Set.of(["60 Pull left, 190 Pull"])
  var spoken = copy parade
  parade.blast(pull_left, 60, town)
  spoken.hold(pull_left, 1, town)
  expect bands_of(parade) == Set.of(["120 Pull left, 130 Pull"])
  expect bands_of(spoken) == Set.of(["90 Pull left, 160 Pull"])
}

test "a press costs nothing if everyone has the call, or if it's already trumpeted" {
  town = Town(:mill)
  var parade = Parade(town)
  parade.blast(ease, 1, town)
  parade.hold(pull, 5, town)
  parade.blast(pull, 1, town)
  expect parade.blasts_left == 3
  parade.hold(steady, 1, town)
  parade.blast(steady, 10, town)
  parade.blast(steady, 50, town)
  expect parade.blasts_left == 2 and bands_of(parade) == Set.of(["180 Steady, 70 Pull"])
}

test "the fourth press of a parade does nothing" {
  town = Town(:mill)
  var parade = Parade(town), arrivals = List<(Text, Int)>()
  for tick in 0..20 * 60 {
    before = parade.ropes[0].relay.heard.last()
    call = if tick / 300 % 2 == 0 { pull } else { steady }
    parade.advance(call, town, is_trumpeting: tick % 300 == 60)
    if parade.ropes[0].relay.heard.last() != before {
      arrivals.push(((F64(parade.ticks) / 60.0).to_fixed(1), parade.blasts_left))
    }
  }

  expect arrivals == [("2.6", 2), ("7.6", 1), ("12.6", 0), ("19.2", 0)]
}

test "pressing at every tick makes the same parade as just the three presses that are blasts" {
  town = Town(:mill)
  var eager = Parade(town), sparing = Parade(town)
  for tick in 0..20 * 60 {
    call = if tick / 300 % 2 == 0 { pull } else { steady }
    eager.advance(call, town, is_trumpeting: true)
    sparing.advance(call, town, is_trumpeting: [0, 300, 600].has(tick))
  }

  expect eager == sparing and eager.blasts_left == 0
}

test "a press after the line does nothing" {
  set_time_limit(2m)
  home = unguided(10)
  var parade = copy home.parade, unpressed = copy home.parade
  parade.blast(pull, 60, home.town)
  unpressed.hold(pull, 1, home.town)
  expect parade == unpressed
}

test "a trumpeted call waits behind a spoken one, which every hauler still acts on" {
  town = Town(:mill)
  var parade = Parade(town)
  parade.hold(pull, 1, town)
  parade.blast(steady, 120, town)
  expect parade.blasts_left == 2 and bands_of(parade) == Set.of(["179 Steady, 1 Pull, 70 Ease"])
}

test "the README's first parade goes as it says, though its second of Pull is only roughly one" {
  set_time_limit(2m)
  (town, pulling_ticks) = (Town(:mill), each(30, 60, 120))
  var parade = Parade(town)
  while not parade.is_home() {
    parade.advance(if parade.ticks < pulling_ticks { pull } else { steady }, town)
  }

  expect 44 <= parade.scrapes.all[0].first_tick / 60 <= 46 and 123 <= parade.seconds() <= 124
  expect town.blocks[parade.scrapes.all[0].block].prop is none
  expect parade.scrapes.all.size == 4 and parade.marshal.halts.size == 2
}

test "the corners can't be taken without calling, but the wagon still grinds home" {
  set_time_limit(2m)
  town = Town(:mill)
  var parade = Parade(town)
  while not parade.is_home() and parade.ticks < 200 * wagon.ticks_per_second {
    parade.advance(Call { effort: :steady }, town)
  }

  expect parade.is_home() and parade.scrapes.all.size >= 2
}

// Steady gives 55% of the full tug, and rolling takes 11% and the hill 20%. Each meter a second
// takes 12.5% more, so rested haulers settle at 3.5 m/s on the flat and 1.9 m/s uphill. They
// have 88% of that after 16 seconds, which is before the ropes reach a corner.
test "the same call gets far less speed on Chapel Hill than in the street below it" {
  set_time_limit(2m)
  town = Town(:chapel)
  (station, settled) = each((20.0, 3.5), (135.0, 1.9))
  var parade = Parade(town)
  while parade.station < station { parade.advance(old_caller.next_call(parade, town), town) }
  for _ in 0..10 * wagon.ticks_per_second { parade.advance(Call { effort: :ease }, town) }
  for _ in 0..16 * wagon.ticks_per_second { parade.advance(Call { effort: :steady }, town) }

  expect parade.wagon().speed.is_near(settled * 0.88, 0.1)
}
