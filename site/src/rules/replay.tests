import ./calls { Call }
import ./helpers { drift_home, hold_call, pull, steady, unguided }
import ./parade { clock_time }
import ./town { Town }

fn replay_of_ticks(ticks: Int) -> Replay {
  var recording = Recording(Town(:mill))
  hold_call(edit recording, pull, ticks)
  Replay(recording)
}

fn ticks_after(edit replay: Replay, waited: Int) -> Int {
  for _ in 0..waited { replay.pass_tick() }

  replay.moment.ticks
}

test "a replay plays, pauses, runs at four times speed, and stops at its end" {
  var replay = replay_of_ticks(401)
  expect ticks_after(edit replay, 60) == 60
  replay.pause()
  expect ticks_after(edit replay, 60) == 60
  replay.play()
  replay.switch_speed()
  expect ticks_after(edit replay, 60) == 300
  expect ticks_after(edit replay, 60) == 401 and not replay.is_playing
  expect replay.moment == replay.recording.parade
  replay.play()
  replay.switch_speed()
  expect ticks_after(edit replay, 10) == 10
}

test "a jump stops at each end" {
  var replay = replay_of_ticks(401), reached = List<Int>()
  for tick in [-1, 300, 402, 101, -199] {
    replay.go_to(tick)
    reached.push(replay.moment.ticks)
  }

  expect reached == [0, 300, 401, 101, 0]
}

test "a scrape is watched from ten seconds before it, or from the start if that's nearer" {
  var recording = Recording(Town(:mill))
  hold_call(edit recording, Call { effort: :pull, side: :left }, 20 * 60)
  (first, second) = (recording.parade.scrapes.all[0], recording.parade.scrapes.all[1])
  var replay = Replay(recording)
  replay.go_before_scrape(2)
  expect replay.moment.ticks == second.first_tick - 600
  replay.go_before_scrape(1)
  expect first.first_tick < 600 and replay.moment.ticks == 0
}

test "the ropes can be taken during a marshal's halt, and up to the line, but not at it" {
  set_time_limit(2m)
  var replay = Replay(unguided(1))
  replay.go_to(52 * 60)
  var practice = replay.take_ropes() else panic("0:52 is before the line")
  expect practice.is_practice and practice.parade.marshal.is_halting
  while practice.parade.marshal.is_halting { practice.advance(steady) }

  expect clock_time(practice.parade.seconds()) == "0:53"
  drift_home(edit practice)
  expect practice.parade == replay.recording.parade and practice.halt_ticks().size == 2
  replay.go_to(practice.end() - 1)
  expect replay.take_ropes() is not none
  replay.go_to(practice.end())
  expect replay.take_ropes() is none
}

fn bands_of(parade: Parade) -> Set<Text> {
  Set.of(parade.ropes.map(line => {
    line.relay.bands().map(band => "{band.haulers} {band.call.words()}").join(", ")
  }))
}

test "calls that are on their way go on traveling when the ropes are taken" {
  var recording = Recording(Town(:market))
  hold_call(edit recording, pull, 10 * 60)
  hold_call(edit recording, Call { effort: :ease }, 2 * 60)
  var replay = Replay(recording)
  replay.go_to(12 * 60)
  var practice = replay.take_ropes() else panic("0:12 is before the line")
  expect practice.parade.arms_percent() == 67
  expect bands_of(practice.parade) == Set.of(["120 Ease, 130 Pull"])
  hold_call(edit practice, Call { effort: :steady, side: :left }, 60)
  expect bands_of(practice.parade) == Set.of(["60 Steady left, 120 Ease, 70 Pull"])
}
