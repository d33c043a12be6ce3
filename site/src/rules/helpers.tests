import ./calls { Call }
import ./old_caller
import ./parade { Parade }
import ./recording { Recording }
import ./report { Report }
import ./routes { Route }
import ./town { Town }
import ./vector { Vector }
import ./wagon { ticks_per_second }

// How far a place is inside a house or a stall, which is zero in the street.
pub fn depth_indoors(place: Vector, town: Town) -> F64 {
  var depth = 0.0
  for block in town.blocks {
    is_near = (block.center.x - place.x).abs() < 12.0 and (block.center.y - place.y).abs() < 12.0
    if is_near { depth = max(depth, -block.outline.clearance(place)) }
  }

  depth
}

pub fn is_indoors(place: Vector, town: Town) -> Bool { depth_indoors(place, town) > 0.0 }

// Who has which call, from the wagon outward. Ropes that are alike are listed once.
pub fn bands_of(parade: Parade) -> Set<Text> {
  Set.of(parade.ropes.map(line => {
    line.relay.bands().map(band => "{band.haulers} {band.call.words()}").join(", ")
  }))
}

pub const pull = Call { effort: :pull }
pub const steady = Call { effort: :steady }
pub const ease = Call { effort: :ease }

pub fn hold_call(edit recording: Recording, call: Call, ticks: Int) {
  for _ in 0..ticks { recording.advance(call) }
}

pub fn drift_home(edit recording: Recording) {
  while not recording.parade.is_home() { recording.advance(steady) }
}

// Miller's Lane, with some seconds of Pull and then no keys. That gets home in 2:03 after one
// second, and in 1:56 after ten. With `until`, it stops short at that second.
pub fn unguided(seconds: Int, until: Int? = none) -> Recording {
  var recording = Recording(Town(:mill))
  hold_call(edit recording, pull, seconds * 60)
  if until is some(last) {
    hold_call(edit recording, steady, (last - seconds) * 60)
  } else {
    drift_home(edit recording)
  }

  recording
}

// The results of a parade with no scrapes.
pub fn report_of(route: Route, seconds: Int, halts: Size) -> Report {
  Report { route, seconds, scrapes: [], halts: List.filled(halts, Vector {}), trail: [] }
}

// The old caller has five minutes to get there.
pub fn drive_home(edit parade: Parade, town: Town) {
  deadline = parade.ticks + 300 * ticks_per_second
  while not parade.is_home() and parade.ticks < deadline {
    parade.advance(old_caller.next_call(parade, town), town)
  }
}
