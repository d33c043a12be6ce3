import ./calls { Call }
import ./helpers { hold_call, pull }
import ./town { Town }

fn replay_of_ticks(ticks: Int) -> Replay {
  var recording = Recording(Town(:mill))
  hold_call(edit recording, pull, ticks)
  Replay(recording)
}

fn ticks_after(edit replay: Replay, waited: Int) -> Int {
  for _ in 0..waited { replay.pass_tick() }

  replay.moment.ticks
}

test "a replay plays, pauses, runs at four times speed, and stops at its end" {
  var replay = replay_of_ticks(401)
  expect ticks_after(edit replay, 60) == 60
  replay.pause()
  expect ticks_after(edit replay, 60) == 60
  replay.play()
  replay.switch_speed()
  expect ticks_after(edit replay, 60) == 300
  expect ticks_after(edit replay, 60) == 401 and not replay.is_playing
  expect replay.moment == replay.recording.parade
  replay.play()
  replay.switch_speed()
  expect ticks_after(edit replay, 10) == 10
}

test "a jump stops at each end" {
  var replay = replay_of_ticks(401), reached = List<Int>()
  for tick in [-1, 300, 402, 101, -199] {
    replay.go_to(tick)
    reached.push(replay.moment.ticks)
  }

  expect reached == [0, 300, 401, 101, 0]
}

test "a scrape is watched from ten seconds before it, or from the start if that's nearer" {
  var recording = Recording(Town(:mill))
  hold_call(edit recording, Call { effort: :pull, side: :left }, 20 * 60)
  (first, second) = (recording.parade.scrapes.all[0], recording.parade.scrapes.all[1])
  var replay = Replay(recording)
  replay.go_before_scrape(2)
  expect replay.moment.ticks == second.first_tick - 600
  replay.go_before_scrape(1)
  expect first.first_tick < 600 and replay.moment.ticks == 0
}
