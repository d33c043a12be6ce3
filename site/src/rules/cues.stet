// The moments in a parade that make a sound.
import ./calls { Call }
import ./parade { Parade, start_station }
import ./town { Town }

// The band keeps time with the wheels, and plays a note for each stretch of this many meters.
const meters_per_beat = 0.85

const ticks_between_creaks = 10

pub type Cue = beat(Int) | call(Call) | crunch | creak | whistle | bell | fanfare

// As much of a parade as it takes to tell what has happened since.
pub data Pulse {
  ticks: Int,
  beats: Int,
  call: Call,
  scrapes: Int,
  is_grinding: Bool,
  halts: Int,
  is_late: Bool,
  is_home: Bool,
}

pub fn Pulse.new(parade: Parade, town: Town) -> Pulse {
  Pulse {
    ticks: parade.ticks,
    beats: ((parade.station - start_station) / meters_per_beat).to_int_clamped(0, 100_000),
    call: parade.latest_call(),
    scrapes: parade.scrapes.all.size,
    is_grinding: parade.scrapes.ongoing(parade.ticks) is not none,
    halts: parade.marshal.halts.size,
    is_late: parade.seconds() >= town.route.bell_seconds,
    is_home: parade.is_home(),
  }
}

pub fn between(before: Pulse, after: Pulse) -> List<Cue> {
  var cues = List<Cue>()
  if after.ticks <= before.ticks { return cues }
  if after.beats > before.beats and not after.is_home { cues.push(:beat(after.beats)) }
  if after.call != before.call { cues.push(:call(after.call)) }
  if after.scrapes > before.scrapes { cues.push(:crunch) }
  if after.is_grinding
      and after.ticks / ticks_between_creaks > before.ticks / ticks_between_creaks {
    cues.push(:creak)
  }

  if after.halts > before.halts { cues.push(:whistle) }
  if after.is_late and not before.is_late { cues.push(:bell) }
  if after.is_home and not before.is_home { cues.push(:fanfare) }
  cues
}

test "each thing that happens in an unguided parade sounds once, and starting again is silent" {
  set_time_limit(2m)
  town = Town(:mill)
  var parade = Parade(town), heard = List<Cue>()
  while not parade.is_home() {
    before = Pulse(parade, town)
    parade.advance(Call { effort: :steady }, town)
    heard.append(between(before, Pulse(parade, town)))
  }

  expect heard.count(cue => cue == :crunch) == parade.scrapes.all.size
  expect heard.count(cue => cue == :whistle) == parade.marshal.halts.size
  expect heard.filter(cue => cue is :call(_) | :bell | :fanfare)
    == [:call(Call { effort: :steady }), :bell, :fanfare]
  expect between(Pulse(parade, town), Pulse(Parade(town), town)).is_empty()
}
