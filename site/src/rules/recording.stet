// A parade, together with all that it takes to see any moment of it again.
import ./calls { Call }
import ./parade { Parade }
import ./town { Town }
import ./wagon { Wagon, ticks_per_second }

// A parade always goes the same way for the same calls, so any moment can be worked out from the
// snapshot before it. This is the most ticks that that takes.
const snapshot_ticks = 3 * ticks_per_second

// The call that was given in one tick, and how things stood at its end. `halts` counts the
// marshal's stops, and `furthest_leg` is the position of the furthest street that had been entered.
pub data Frame { call: Call, wagon: Wagon, halts: Int, furthest_leg: Int }

// `parade` is the latest moment. It rolls on beyond the finish line, but the frames end there.
pub type Recording {
  pub readonly town: Town,
  pub readonly parade: Parade,
  pub readonly frames: List<Frame> = [],
  pub readonly is_practice: Bool = false,
  snapshots: List<Frozen<Parade>>,
}

pub fn Recording.new(take town: Town) -> Recording {
  parade = Parade(town)
  Recording { town, parade, snapshots: [Frozen.of(parade)] }
}

// The last moment that can be seen again.
pub fn Recording.end(self) -> Int { @frames.size }

fn Recording.furthest_leg(self) -> Int { @frames.last()?.furthest_leg else 0 }

pub fn Recording.advance(edit self, call: Call) {
  was_home = @parade.is_home()
  @parade.advance(call, @town)
  if was_home { return }
  @frames.push(Frame {
    call,
    wagon: @parade.wagon(),
    halts: @parade.marshal.halts.size,
    furthest_leg: max(@furthest_leg(), @town.street.mark_at(@parade.station).leg),
  })

  if @frames.size % snapshot_ticks == 0 { @snapshots.push(Frozen.of(@parade)) }
}

pub fn Recording.parade_at(self, tick: Int) -> Parade {
  require 0 <= tick <= @end()

  var moment = copy @snapshots[tick / snapshot_ticks].value
  @play_on(edit moment, tick)
  moment
}

// Turns one moment of this parade into another, by the shortest way.
pub fn Recording.wind(self, edit moment: Parade, tick: Int) {
  require 0 <= tick <= @end()

  if tick - tick % snapshot_ticks <= moment.ticks <= tick {
    @play_on(edit moment, tick)
  } else {
    moment = @parade_at(tick)
  }
}

fn Recording.play_on(self, edit moment: Parade, tick: Int) {
  for index in moment.ticks..tick { moment.advance(@frames[index].call, @town) }
}

// The practice parade that goes on from one moment of this one.
pub fn Recording.taken_over_at(self, tick: Int) -> Recording {
  require 0 <= tick <= @end()

  Recording {
    town: @town,
    parade: @parade_at(tick),
    frames: @frames[..tick],
    is_practice: true,
    snapshots: @snapshots[..tick / snapshot_ticks + 1],
  }
}

// A call that was held for some ticks on end.
pub data Spell { call: Call, first_tick: Int, ticks: Int }

pub fn Recording.spells(self) -> List<Spell> {
  var found = List<Spell>()
  for tick, frame in @frames {
    if found.last()?.call != frame.call {
      found.push(Spell { call: frame.call, first_tick: tick, ticks: 0 })
    }

    found[found.size - 1].ticks += 1
  }

  found
}

// The tick in which each of the marshal's stops began.
pub fn Recording.halt_ticks(self) -> List<Int> {
  var found = List<Int>()
  for tick, frame in @frames {
    if frame.halts > found.size { found.push(tick) }
  }

  found
}

// The time on the clock, in ticks, as each street after the first was first entered.
pub fn Recording.entries(self) -> List<Int> {
  List.filled_by(@furthest_leg(), leg => @frames.partition_point(it => it.furthest_leg <= leg) + 1)
}

pub fn Recording.wagon_at(self, tick: Int) -> Wagon {
  if tick == 0 { @snapshots[0].wagon() } else { @frames[tick - 1].wagon }
}
