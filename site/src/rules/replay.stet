// Watching a recorded parade.
import ./parade { Parade }
import ./recording { Recording }
import ./wagon { ticks_per_second }

pub const fast_speed = 4

// A scrape is watched from this long before it.
const lead_up_ticks = 10 * ticks_per_second

pub type Replay {
  pub readonly recording: Recording,
  pub readonly moment: Parade,
  pub readonly is_playing: Bool = true,
  pub readonly is_fast: Bool = false,
}
  // However it was reached, the moment that's shown is one that happened.
  claim @recording.has_moment(@moment)

pub fn Replay.new(take recording: Recording) -> Replay {
  claim identical(result.recording, recording) and result.moment.ticks == 0

  Replay { moment: recording.parade_at(0), recording }
}

pub fn Replay.is_at_end(self) -> Bool { @moment.ticks == @recording.end() }

// It stops at whichever end the tick is beyond.
pub fn Replay.go_to(edit self, tick: Int) {
  claim @moment.ticks == max(0, min(tick, @recording.end()))
  claim identical(@recording, old @recording)

  @recording.wind(edit @moment, tick.clamp(0, @recording.end()))
}

// Scrapes are numbered from 1, as on the map.
pub fn Replay.go_before_scrape(edit self, number: Int) {
  @go_to(@recording.parade.scrapes.all[number - 1].first_tick - lead_up_ticks)
}

// Playing from the end starts over.
pub fn Replay.play(edit self) {
  if @is_at_end() { @go_to(0) }
  @is_playing = true
}

pub fn Replay.pause(edit self) { @is_playing = false }

pub fn Replay.switch_speed(edit self) { @is_fast = not @is_fast }

// The ropes can be taken at any moment before the finish line.
pub fn Replay.can_take_ropes(self) -> Bool { not @moment.is_home() }

pub fn Replay.take_ropes(self) -> Recording? {
  claim (result is none) == @moment.is_home()
  claim if result is some(practice) {
    practice.is_practice and identical(practice.parade, @moment) and practice.end() == @moment.ticks
  }

  if @can_take_ropes() { @recording.taken_over_at(@moment.ticks) } else { none }
}

// One tick of the watcher's own time goes by.
pub fn Replay.pass_tick(edit self) {
  if not @is_playing { return }
  @go_to(@moment.ticks + if @is_fast { fast_speed } else { 1 })
  if @is_at_end() { @pause() }
}
