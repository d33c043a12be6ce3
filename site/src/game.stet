// The state of the page, and everything that changes it.
import storage
import ./ghosts
import ./rules/calls { Call }
import ./rules/controls { Control, Held, Holder }
import ./rules/ghost { Ghost }
import ./rules/old_caller
import ./rules/recording { Recording }
import ./rules/records { Records }
import ./rules/replay { Replay }
import ./rules/report { Report }
import ./rules/routes { Route }
import ./rules/town { Town }
import ./rules/wagon { ticks_per_second }

// A stalled tab gets no frames, so a long gap counts as this many milliseconds.
const longest_frame = 250.0

// The wagon rolls on into the harvest field for this long before the map is shown.
const closing_ticks = 2 * ticks_per_second

// The count before a parade that's taken over goes on.
const count_ticks = 3 * ticks_per_second

pub type Phase = title | playing | paused | finished(Report)

// How far a parade has got. Only one that's taken over begins with a count. Each is judged at the
// line, and its report waits until the wagon has rolled on.
type Headway = counting(ticks_left: Int) | under_way | rolling_on(Report)

// All that goes with one parade, and starts afresh with the next.
data Outing {
  headway: Headway = :under_way,

  // The ghost that's being raced. The saved one may change meanwhile, as it does at the line.
  rival: Ghost? = none,
  held: Held = Held(),

  // The call that was being given when the trumpet was pressed. It waits here for the next tick, by
  // which time the player may have gone on to another.
  blast_due: Call? = none,
}

pub var phase = Phase.title
pub var town = Town(:mill)

// The recording changes in every tick, so it's kept apart from the outing, which seldom does.
pub var recorded = Recording(@town)
var outing = Outing {}

// A replay covers the results or the paused parade, which wait as they are until it's left.
pub var watched: Replay? = none
var is_timeline_held = false

// The moment that's on the screen.
pub live current = if @watched is some(watched) { watched.moment } else { @recorded.parade }

pub live held = @outing.held
pub live rival = @outing.rival

pub live count = if @outing.headway is :counting(left) {
  left.ceil_div(ticks_per_second)
} else {
  0
}

pub live ghost_wagon = if ghosts.are_shown and @watched is none {
  @rival?.wagon_at(@recorded.parade.ticks)
} else {
  none
}

live saved = storage.slot("records", Records {})
pub live best_so_far = @saved.value

pub fn start(route: Route) {
  if route != @town.route { @town = Town(route) }
  set_out(:playing, Recording(@town), Outing { rival: ghosts.saved_for(route) })
}

pub fn take_ropes() {
  practice = @watched?.take_ropes() else return
  saved_ghost = ghosts.saved_for(@town.route)
  set_out(:playing, practice, Outing { headway: :counting(count_ticks), rival: saved_ghost })
}

pub fn show_title() { set_out(:title, Recording(@town), Outing {}) }

// Every parade begins here, so none keeps anything of the last.
fn set_out(take first_phase: Phase, take recording: Recording, take fresh: Outing) {
  @phase = first_phase
  @recorded = recording
  @outing = fresh
  @watched = none
}

// A key that's let go during a pause is never heard of, so a pause lets go of them all.
pub fn pause() {
  let_go()
  if @phase == :playing { @phase = :paused }
  if edit @watched is some(watched) { watched.pause() }
}

pub fn resume() {
  if @phase == :paused { @phase = :playing }
}

pub fn press(holder: Holder, control: Control) {
  if @phase == :playing { @outing.held.press(holder, control) }
}

pub fn release(holder: Holder) { @outing.held.release(holder) }

pub fn let_go() { @outing.held = Held() }

pub fn trumpet() {
  if @phase != :playing or @count > 0 or is_before_first_call() { return }
  call = @held.call()
  if @outing.blast_due is none and @recorded.parade.can_trumpet(call) { @outing.blast_due = call }
}

fn is_before_first_call() -> Bool { @recorded.end() == 0 and @held.is_empty() }

pub fn watch() {
  @watched = Replay(@recorded)
  @is_timeline_held = false
}

pub fn watch_scrape(number: Int) {
  watch()
  if edit @watched is some(watched) { watched.go_before_scrape(number) }
}

pub fn stop_watching() { @watched = none }

pub fn play_or_pause() {
  if edit @watched is some(watched) {
    if watched.is_playing { watched.pause() } else { watched.play() }
  }
}

pub fn switch_speed() {
  if edit @watched is some(watched) { watched.switch_speed() }
}

pub fn go_to(tick: Int) {
  if edit @watched is some(watched) { watched.go_to(tick) }
}

pub fn skip(seconds: Int) { go_to(@current.ticks + seconds * ticks_per_second) }

// A replay doesn't run on from under the pointer that's dragging it.
pub fn hold_timeline(is_held: Bool) { @is_timeline_held = is_held }

task pause_when_away {
  loop {
    await Window.wait_for(["blur"])
    pause()
  }
}

task keep_time {
  run while @phase is :title | :playing or (@watched?.is_playing == true and not @is_timeline_held)

  var last_frame = await Window.next_frame(), ticks_owed = 0.0
  loop {
    now = await Window.next_frame()
    ticks_owed += min(now - last_frame, longest_frame) * F64(ticks_per_second) / 1000.0
    last_frame = now

    // Rounding to the nearest tick keeps to one in each frame, on a screen of about the same rate.
    while ticks_owed > 0.5 {
      pass_tick()
      ticks_owed -= 1.0
    }
  }
}

// Time goes by for a replay, or else for the parade, unless that's paused or over.
fn pass_tick() {
  if edit @watched is some(watched) {
    watched.pass_tick()
  } else if @phase == :title {
    tick_behind_title()
  } else if @phase == :playing {
    tick_parade()
  }
}

fn tick_behind_title() {
  if Window.matches_media("(prefers-reduced-motion: reduce)") { return }
  @recorded.advance(old_caller.next_call(@recorded.parade, @town))
  if @recorded.parade.is_home() { show_title() }
}

fn tick_parade() {
  match @outing.headway {
    :counting(left) => @outing.headway = if left > 1 { :counting(left - 1) } else { :under_way }
    :under_way => {
      haul()
      if has_been_home_for(0) { judge_at_line(@recorded) }
    }
    :rolling_on(report) => {
      haul()
      if has_been_home_for(closing_ticks) { @phase = :finished(report) }
    }
  }
}

fn has_been_home_for(ticks: Int) -> Bool {
  @recorded.parade.finish_tick == @recorded.parade.ticks - ticks
}

// Gives the player's call for one tick. The parade waits for the first.
fn haul() {
  if @outing.blast_due is some(call) {
    @recorded.advance(call, is_trumpeting: true)
    @outing.blast_due = none
  } else if not is_before_first_call() {
    @recorded.advance(@held.call())
  }
}

// The record and the ghost are saved at the line, since the player may leave before the map is
// shown. The record goes first, in case there's no room for both.
fn judge_at_line(finished: Recording) {
  proved require finished.parade.finish_tick == finished.parade.ticks

  outcome = Report(finished.parade, @town, finished.is_practice)
  if not finished.is_practice {
    @saved.change(it => it.add(outcome))
    ghosts.save_if_faster(outcome.route, Ghost(finished))
  }

  @outing.headway = :rolling_on(outcome)
}
