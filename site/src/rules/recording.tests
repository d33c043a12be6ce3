import random { Rng }
import ./calls { Effort, Side }
import ./helpers { hold_call, pull, steady, unguided }
import ./parade { clock_time }
import ./routes { Route }

// Calls that change every few seconds, and sometimes at once.
fn wild_calls(count: Int, edit rng: Rng) -> List<Call> {
  var given = List<Call>()
  while given.size < count {
    effort = [Effort.ease, Effort.steady, Effort.pull, Effort.pull][rng.below(4)]
    call = Call { effort, side: Side.all[rng.below(3)] }
    given.grow_by(if rng.chance(0.3) { 1 } else { rng.below(300) }, call)
  }

  given[..count]
}

test "each moment is the one that happened, in whatever order they're visited" {
  set_time_limit(2m)
  town = Town(each(Route.all))
  var rng = random.new(Int(town.route))
  var visits: List<Int> = [0, 1, snapshot_ticks - 1, snapshot_ticks, snapshot_ticks + 1, 2999, 3000]
  for _ in 0..20 { visits.push(rng.below(3000)) }

  // The plain parade knows nothing of recordings.
  var recording = Recording(town), plain = Parade(town), happened = Map<Int, Parade>()
  happened[0] = plain
  for call in wild_calls(3000, edit rng) {
    is_trumpeting = rng.chance(0.005)
    recording.advance(call, is_trumpeting: is_trumpeting)
    plain.advance(call, town, is_trumpeting: is_trumpeting)
    if visits.has(plain.ticks) { happened[plain.ticks] = plain }
  }

  expect recording.parade == plain and not plain.scrapes.all.is_empty() and plain.blasts_left == 0
  var moment = recording.parade_at(0), shuffled = copy visits
  rng.shuffle(edit shuffled)
  for tick in visits.sorted() + shuffled {
    recording.wind(edit moment, tick)
    expect happened.get(tick) == moment
  }
}

// These figures come from the game as it was before it had a trumpet.
test "a parade with no blast goes as it always has" {
  set_time_limit(2m)
  (route, expected) = each(
    (Route.mill, "-1.340416 -91.695451 2044876 7343"),
    (Route.market, "-6.662041 -80.937891 366855 6620"),
    (Route.chapel, "5.249315 -89.128118 2338375 7500"),
  )
  town = Town(route)
  var parade = Parade(town), rng = random.new(Int(route))
  for call in wild_calls(4000, edit rng) { parade.advance(call, town) }

  (center, line) = (parade.wagon().center, parade.ropes[0])
  (arms, heard) = (line.arms.sum(left => Int(left)), line.relay.heard.sum())
  expect "{center.x.to_fixed(6)} {center.y.to_fixed(6)} {arms} {heard}" == expected
}

test "a recording has each call and each stop at its time, and ends at the line" {
  set_time_limit(2m)
  var recording = unguided(1)
  at_line = copy recording.parade
  hold_call(edit recording, pull, 400)
  expect recording.end() == at_line.ticks and recording.parade_at(recording.end()) == at_line
  expect recording.spells() == [
    Spell { call: pull, first_tick: 0, ticks: 60 },
    Spell { call: steady, first_tick: 60, ticks: at_line.ticks - 60 },
  ]
  expect recording.halt_ticks().map(tick => clock_time(tick / 60)) == ["0:51", "1:36"]
  for tick in recording.halt_ticks() {
    expect not recording.parade_at(tick).marshal.is_halting
    expect recording.parade_at(tick + 1).marshal.is_halting
  }
}

test "a parade that hasn't set off has only its first moment" {
  recording = Recording(Town(:mill))
  expect recording.parade_at(0) == recording.parade
  expect recording.spells().is_empty() and recording.halt_ticks().is_empty()
}

test "taking over and giving the same calls makes the same recording, however often it's done" {
  set_time_limit(2m)
  town = Town(each(Route.all))
  var rng = random.new(Int(town.route)), first = Recording(town)
  for call in wild_calls(2000, edit rng) { first.advance(call, is_trumpeting: rng.chance(0.005)) }

  expect first.parade.blasts_left == 0
  var again = copy first
  for tick in [2000, 1234, 5 * snapshot_ticks, 5 * snapshot_ticks - 1, 0] {
    again = again.taken_over_at(tick)
    for frame in first.frames[tick..] {
      again.advance(frame.call, is_trumpeting: frame.is_trumpeting)
    }

    expect again.is_practice and again.parade == first.parade
    expect again.frames == first.frames and again.snapshots == first.snapshots
  }
}

test "taking over drops what came later, and the new calls are the ones that are seen again" {
  set_time_limit(2m)
  var practice = unguided(1).taken_over_at(20 * 60)
  hold_call(edit practice, pull, 400)
  expect practice.halt_ticks().is_empty() and practice.parade.scrapes.all.is_empty()
  expect practice.spells().map(spell => spell.ticks) == [60, 19 * 60, 400]
  expect practice.parade_at(practice.end()) == practice.parade
}
