import ./calls { Call }
import ./helpers { bands_of, drift_home, hold_call, pull, steady, unguided }
import ./parade { clock_time }
import ./town { Town }

fn replay_of_ticks(ticks: Int) -> Replay {
  var recording = Recording(Town(:mill))
  hold_call(edit recording, pull, ticks)
  Replay(recording)
}

fn ticks_after(edit replay: Replay, waited: Int) -> Int {
  for _ in 0..waited { replay.pass_tick() }

  replay.moment.ticks
}

test "a replay plays, pauses, runs at four times speed, and stops at its end" {
  var replay = replay_of_ticks(401)
  expect ticks_after(edit replay, 60) == 60
  replay.pause()
  expect ticks_after(edit replay, 60) == 60
  replay.play()
  replay.switch_speed()
  expect ticks_after(edit replay, 60) == 300
  expect ticks_after(edit replay, 60) == 401 and not replay.is_playing
  expect replay.moment == replay.recording.parade
  replay.play()
  replay.switch_speed()
  expect ticks_after(edit replay, 10) == 10
}

test "a jump stops at each end" {
  var replay = replay_of_ticks(401), reached = List<Int>()
  for tick in [-1, 300, 402, 101, -199] {
    replay.go_to(tick)
    reached.push(replay.moment.ticks)
  }

  expect reached == [0, 300, 401, 101, 0]
}

test "a scrape is watched from ten seconds before it, or from the start if that's nearer" {
  var recording = Recording(Town(:mill))
  hold_call(edit recording, Call { effort: :pull, side: :left }, 20 * 60)
  (first, second) = (recording.parade.scrapes.all[0], recording.parade.scrapes.all[1])
  var replay = Replay(recording)
  replay.go_before_scrape(2)
  expect replay.moment.ticks == second.first_tick - 600
  replay.go_before_scrape(1)
  expect first.first_tick < 600 and replay.moment.ticks == 0
}

test "the ropes can be taken during a marshal's halt, and up to the line, but not at it" {
  set_time_limit(2m)
  var replay = Replay(unguided(1))
  replay.go_to(52 * 60)
  var practice = replay.take_ropes() else panic("0:52 is before the line")
  expect practice.is_practice and practice.parade.marshal.is_halting
  while practice.parade.marshal.is_halting { practice.advance(steady) }

  expect clock_time(practice.parade.seconds()) == "0:53"
  drift_home(edit practice)
  expect practice.parade == replay.recording.parade and practice.halt_ticks().size == 2
  replay.go_to(practice.end() - 1)
  expect replay.take_ropes() is not none
  replay.go_to(practice.end())
  expect replay.take_ropes() is none
}

test "calls that are on their way go on traveling when the ropes are taken" {
  var recording = Recording(Town(:market))
  hold_call(edit recording, pull, 10 * 60)
  hold_call(edit recording, Call { effort: :ease }, 2 * 60)
  var replay = Replay(recording)
  replay.go_to(12 * 60)
  var practice = replay.take_ropes() else panic("0:12 is before the line")
  expect practice.parade.arms_percent() == 67
  expect bands_of(practice.parade) == Set.of(["120 Ease, 130 Pull"])
  hold_call(edit practice, Call { effort: :steady, side: :left }, 60)
  expect bands_of(practice.parade) == Set.of(["60 Steady left, 120 Ease, 70 Pull"])
}

test "taking the ropes leaves the blasts that were left then, and a trumpeted call stays so" {
  var recording = Recording(Town(:mill))
  hold_call(edit recording, pull, 60)
  recording.advance(pull, is_trumpeting: true)
  hold_call(edit recording, pull, 300)
  recording.advance(steady, is_trumpeting: true)
  var replay = Replay(recording), left = List<Int?>()
  for tick in [362, 60, 361, 61] {
    replay.go_to(tick)
    left.push(replay.take_ropes()?.parade.blasts_left)
  }

  expect left == [1, 3, 2, 2]
  var practice = replay.take_ropes() else panic("0:01 is before the line")
  hold_call(edit practice, steady, 59)
  expect bands_of(practice.parade) == Set.of(["59 Steady, 121 Pull, 70 Ease"])
}
