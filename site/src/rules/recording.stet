// A parade, together with all that it takes to see any moment of it again.
import ./calls { Call }
import ./parade { Parade }
import ./town { Town }
import ./wagon { Wagon, ticks_per_second }

// A parade always goes the same way for the same calls and blasts, so any moment can be worked out
// from the snapshot before it. This is the most ticks that that takes.
const snapshot_ticks = 3 * ticks_per_second

// The call that was given in one tick, whether the trumpet was pressed, and how things stood at its
// end. `halts` counts the marshal's stops, and `furthest_leg` is the position of the furthest
// street that had been entered.
pub data Frame { call: Call, is_trumpeting: Bool, wagon: Wagon, halts: Int, furthest_leg: Int }

// `parade` is the latest moment. It rolls on beyond the finish line, but the frames end there.
// `history` has every moment up to the line, just as it happened. Only proofs can read it.
pub type Recording {
  pub readonly town: Town,
  pub readonly parade: Parade,
  pub readonly frames: List<Frame> = [],
  pub readonly is_practice: Bool = false,
  pub readonly history: ProofOnly<List<Parade>>,
  snapshots: List<Frozen<Parade>>,
}
  claim @history.size == @frames.size + 1
  claim every tick, moment in @history { moment.ticks == tick }
  claim @parade.is_home() or identical(@parade, @history[@frames.size])
  claim every tick, frame in @frames {
    not @history[tick].is_home()
      and identical(
        @history[tick + 1],
        advanced(@history[tick], frame.call, frame.is_trumpeting, @town),
      )
  }
  claim @snapshots.size == @frames.size / snapshot_ticks + 1
  claim every index, snapshot in @snapshots {
    identical(snapshot.value, @history[index * snapshot_ticks])
  }

// The parade one tick later, for claims to use.
fn advanced(parade: Parade, call: Call, is_trumpeting: Bool, town: Town) -> Parade {
  var later = copy parade
  later.advance(call, town, is_trumpeting: is_trumpeting)
  later
}

pub fn Recording.new(take town: Town) -> Recording {
  claim not result.is_practice and result.end() == 0

  parade = Parade(town)
  Recording { town, parade, history: proof_only([parade]), snapshots: [Frozen.of(parade)] }
}

// The last moment that can be seen again.
pub fn Recording.end(self) -> Int { @frames.size }

fn Recording.furthest_leg(self) -> Int { @frames.last()?.furthest_leg else 0 }

pub fn Recording.advance(edit self, call: Call, is_trumpeting: Bool = false) {
  // How a parade goes on depends on the call, the trumpet and the town alone. Practice stays so.
  claim identical(@parade, advanced(old @parade, call, is_trumpeting, @town))
  claim identical(@town, old @town) and @is_practice == old @is_practice

  // Each moment up to the line is added to the history, which never changes otherwise.
  claim identical(
    @history,
    if old @parade.is_home() { old @history } else { old @history + [@parade] },
  )
  claim old @parade.is_home() or @frames[old @end()].call == call
  claim old @parade.is_home() or @frames[old @end()].is_trumpeting == is_trumpeting

  (was_home, furthest_leg) = (@parade.is_home(), @furthest_leg())
  @parade.advance(call, @town, is_trumpeting: is_trumpeting)
  if was_home { return }
  @frames.push(Frame {
    call,
    is_trumpeting,
    wagon: @parade.wagon(),
    halts: @parade.marshal.halts.size,
    furthest_leg: max(furthest_leg, @town.street.mark_at(@parade.station).leg),
  })

  @history = proof_only(@history + [@parade])
  if @frames.size % snapshot_ticks == 0 { @snapshots.push(Frozen.of(@parade)) }
}

pub fn Recording.parade_at(self, tick: Int) -> Parade {
  require 0 <= tick <= @end()
  claim identical(result, @history[tick])

  var moment = copy @snapshots[tick / snapshot_ticks].value
  @play_on(edit moment, tick)
  moment
}

pub spec fn Recording.has_moment(self, moment: Parade) -> Bool {
  0 <= moment.ticks <= @end() and identical(moment, @history[moment.ticks])
}

// Turns one moment of this parade into another, by the shortest way.
pub fn Recording.wind(self, edit moment: Parade, tick: Int) {
  require 0 <= tick <= @end()
  proved require @has_moment(moment)
  claim identical(moment, @history[tick])

  if tick - tick % snapshot_ticks <= moment.ticks <= tick {
    @play_on(edit moment, tick)
  } else {
    moment = @parade_at(tick)
  }
}

fn Recording.play_on(self, edit moment: Parade, tick: Int) {
  proved require @has_moment(moment) and tick <= @end()

  // No jump takes longer in a long parade than in a short one.
  proved require 0 <= tick - moment.ticks < snapshot_ticks
  claim identical(moment, @history[tick])

  for index in moment.ticks..tick {
    frame = @frames[index]
    moment.advance(frame.call, @town, is_trumpeting: frame.is_trumpeting)
  }
}

// The practice parade that goes on from one moment of this one.
pub fn Recording.taken_over_at(self, tick: Int) -> Recording {
  require 0 <= tick <= @end()
  claim result.is_practice and identical(result.town, @town)
  claim identical(result.parade, @history[tick]) and identical(result.history, @history[..tick + 1])
  claim identical(result.frames, @frames[..tick])

  Recording {
    town: @town,
    parade: @parade_at(tick),
    frames: @frames[..tick],
    is_practice: true,
    history: proof_only(@history[..tick + 1]),
    snapshots: @snapshots[..tick / snapshot_ticks + 1],
  }
}

// Two parades that share a moment, as one that's taken over does, stay the same for as long as
// they're given the same calls and blasts.
pub proof fn same_calls_end_the_same(first: Recording, second: Recording, from: Int, to: Int) {
  require 0 <= from <= to <= min(first.end(), second.end())
  require identical(first.town, second.town)
    and identical(first.history[from], second.history[from])
  require every tick in from..to {
    first.frames[tick].call == second.frames[tick].call
      and first.frames[tick].is_trumpeting == second.frames[tick].is_trumpeting
  }

  claim identical(first.history[to], second.history[to])

  if from < to { same_calls_end_the_same(first, second, from, to - 1) }
}

// A call that was held for some ticks on end.
pub data Spell { call: Call, first_tick: Int, ticks: Int }

pub fn Recording.spells(self) -> List<Spell> {
  var found = List<Spell>()
  for tick, frame in @frames {
    if found.last()?.call != frame.call {
      found.push(Spell { call: frame.call, first_tick: tick, ticks: 0 })
    }

    found[found.size - 1].ticks += 1
  }

  found
}

// The tick in which each of the marshal's stops began.
pub fn Recording.halt_ticks(self) -> List<Int> {
  var found = List<Int>()
  for tick, frame in @frames {
    if frame.halts > found.size { found.push(tick) }
  }

  found
}

// The time on the clock, in ticks, as each street after the first was first entered.
pub fn Recording.entry_ticks(self) -> List<Int> {
  List.filled_by(@furthest_leg(), leg => @frames.partition_point(it => it.furthest_leg <= leg) + 1)
}

pub fn Recording.wagon_at(self, tick: Int) -> Wagon {
  if tick == 0 { @snapshots[0].wagon() } else { @frames[tick - 1].wagon }
}
