import ./helpers { unguided }
import ./old_caller
import ./town { Town }

test "a ghost that's saved and read follows its parade by the clock, and stays at the line" {
  set_time_limit(2m)
  recording = unguided(1)
  raced = json.decode<Ghost>(json.encode(Ghost(recording)))
  expect raced.fits(:mill) and not raced.fits(:market)
  var moment = recording.parade_at(0)
  for tick in 0..=recording.end() {
    recording.wind(edit moment, tick)
    expect raced.wagon_at(tick).center.distance_to(moment.wagon().center) < 0.15
    expect raced.wagon_at(tick).forward.distance_to(moment.wagon().forward) < 0.02
  }

  expect raced.wagon_at(raced.ticks).center.distance_to(moment.wagon().center) < 0.01
  expect raced.wagon_at(raced.ticks + 10_000) == raced.wagon_at(raced.ticks)
}

test "a parade on any route makes a ghost that fits it" {
  set_time_limit(2m)
  town = Town(each(Route.all))
  var recording = Recording(town)
  while not recording.parade.is_home() {
    recording.advance(old_caller.next_call(recording.parade, town))
  }

  expect Ghost(recording).fits(town.route)
}

fn ghost_of(ticks: Int, take entry_ticks: List<Int>) -> Ghost {
  Ghost {
    ticks,
    entry_ticks,
    track: List.filled((ticks + 19) / 10, Pose { x: 0, y: 0, heading: 0 }),
  }
}

test "a ghost is saved under the names that players' browsers already have" {
  pose = `{"x":0,"y":0,"heading":0}`
  saved = `{"ticks":9,"entries":[3,6],"track":[` + pose + "," + pose + "]}"
  expect json.decode<Ghost>(saved) == ghost_of(9, [3, 6])
  expect json.encode(ghost_of(9, [3, 6])) == saved
}

test "only a faster parade takes the place of a ghost that fits, if only by a tick" {
  var kept: Ghost? = none
  keep_faster(edit kept, ghost_of(100, [10, 20]), :mill)
  keep_faster(edit kept, ghost_of(101, [11, 21]), :mill)
  keep_faster(edit kept, ghost_of(100, [12, 22]), :mill)
  expect kept?.entry_ticks == [10, 20]
  keep_faster(edit kept, ghost_of(99, [13, 23]), :mill)
  expect kept?.entry_ticks == [13, 23]
}

test "a ghost with the wrong streets gives way to any parade" {
  entry_ticks: List<Int> = each([], [10], [20, 10], [-1, 10], [10, 51], [10, 20, 30])
  var kept: Ghost? = ghost_of(50, entry_ticks)
  keep_faster(edit kept, ghost_of(100, [10, 20]), :mill)
  expect kept?.ticks == 100
}

test "a ghost whose track doesn't last as long as it does can't be read" {
  saved = json.encode(ghost_of(100, [10, 20]))
  expect json.try_decode<Ghost>(saved) is not none
  for ticks in ["0", "-5", "90", "101", "9007199254740991", "-9223372036854775808"] {
    expect json.try_decode<Ghost>(saved.replace("100", ticks)) is none
  }
}
