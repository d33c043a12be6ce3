import ./helpers { hold_call, pull }
import ./town { Town }

fn replay_of_ticks(ticks: Int) -> Replay {
  var recording = Recording(Town(:mill))
  hold_call(edit recording, pull, ticks)
  Replay(recording)
}

fn ticks_after(edit replay: Replay, waited: Int) -> Int {
  for _ in 0..waited { replay.pass_tick() }

  replay.moment.ticks
}

test "a replay plays, pauses, runs at four times speed, and stops at its end" {
  var replay = replay_of_ticks(401)
  expect ticks_after(edit replay, 60) == 60
  replay.pause()
  expect ticks_after(edit replay, 60) == 60
  replay.play()
  replay.switch_speed()
  expect ticks_after(edit replay, 60) == 300
  expect ticks_after(edit replay, 60) == 401 and not replay.is_playing
  expect replay.moment == replay.recording.parade
  replay.play()
  replay.switch_speed()
  expect ticks_after(edit replay, 10) == 10
}

test "a jump stops at each end" {
  var replay = replay_of_ticks(401), reached = List<Int>()
  for tick in [-1, 300, 402, 101, -199] {
    replay.go_to(tick)
    reached.push(replay.moment.ticks)
  }

  expect reached == [0, 300, 401, 101, 0]
}
