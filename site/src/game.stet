// The state of the page, and everything that changes it.
import storage
import ./ghosts
import ./rules/calls { Call }
import ./rules/controls { Control, Held, Holder }
import ./rules/ghost { Ghost }
import ./rules/old_caller
import ./rules/recording { Recording }
import ./rules/records { Records }
import ./rules/replay { Replay }
import ./rules/report { Report }
import ./rules/routes { Route }
import ./rules/town { Town }
import ./rules/wagon { ticks_per_second }

// A stalled tab gets no frames, so a long gap counts as this many milliseconds.
const longest_frame = 250.0

// The wagon rolls on into the harvest field for this long before the map is shown.
const closing_ticks = 2 * ticks_per_second

// The count before a parade that's taken over goes on.
const count_ticks = 3 * ticks_per_second

pub type Phase = title | playing | paused | finished(Report)

pub var phase = Phase.title
pub var town = Town(:mill)
pub var recorded = Recording(@town)
pub var held = Held()

// The call that was being given when the trumpet was pressed. It waits here for the next tick, by
// which time the player may have gone on to another.
var blast_due: Call? = none

// A replay covers the results or the paused parade, which wait as they are until it's left.
pub var watched: Replay? = none
var is_timeline_held = false

// The moment that's on the screen.
pub live current = if @watched is some(watched) { watched.moment } else { @recorded.parade }

// The ghost that's being raced. The saved one may change meanwhile, as it does at the line.
pub var rival: Ghost? = none

pub live ghost_wagon = if ghosts.are_shown and @watched is none and @phase != :title {
  @rival?.wagon_at(@recorded.parade.ticks)
} else {
  none
}

var count_ticks_left = 0
pub live count = @count_ticks_left.ceil_div(ticks_per_second)

// The report waits here while the wagon rolls on.
var report_at_line: Report? = none

live saved = storage.slot("records", Records {})
pub live best_so_far = @saved.value

pub fn start(route: Route) {
  set_out(route)
  @rival = ghosts.saved_for(route)
  @phase = :playing
}

pub fn show_title() {
  set_out(@town.route)
  @phase = :title
}

fn set_out(route: Route) {
  if route != @town.route { @town = Town(route) }
  @recorded = Recording(@town)
  @held = Held()
  @blast_due = none
  @count_ticks_left = 0
}

// A key that's let go during a pause is never heard of, so a pause lets go of them all.
pub fn pause() {
  let_go()
  if @phase == :playing { @phase = :paused }
  if edit @watched is some(watched) { watched.pause() }
}

pub fn resume() {
  if @phase == :paused { @phase = :playing }
}

pub fn press(holder: Holder, control: Control) {
  if @phase == :playing { @held.press(holder, control) }
}

pub fn release(holder: Holder) { @held.release(holder) }

pub fn let_go() { @held = Held() }

pub fn trumpet() {
  if @phase != :playing or @count_ticks_left > 0 or is_before_first_call() { return }
  call = @held.call()
  if @blast_due is none and @recorded.parade.can_trumpet(call) { @blast_due = call }
}

fn is_before_first_call() -> Bool { @recorded.end() == 0 and @held.is_empty() }

pub fn watch() {
  @watched = Replay(@recorded)
  @is_timeline_held = false
}

pub fn watch_scrape(number: Int) {
  watch()
  if edit @watched is some(watched) { watched.go_before_scrape(number) }
}

pub fn stop_watching() { @watched = none }

pub fn take_ropes() {
  @recorded = @watched?.take_ropes() else return
  @watched = none
  @rival = ghosts.saved_for(@town.route)
  @blast_due = none
  @count_ticks_left = count_ticks
  @phase = :playing

  // A pointer that was held at the line may have been let go unheard.
  let_go()
}

pub fn play_or_pause() {
  if edit @watched is some(watched) {
    if watched.is_playing { watched.pause() } else { watched.play() }
  }
}

pub fn switch_speed() {
  if edit @watched is some(watched) { watched.switch_speed() }
}

pub fn go_to(tick: Int) {
  if edit @watched is some(watched) { watched.go_to(tick) }
}

pub fn skip(seconds: Int) { go_to(@current.ticks + seconds * ticks_per_second) }

// A replay doesn't run on from under the pointer that's dragging it.
pub fn hold_timeline(is_held: Bool) { @is_timeline_held = is_held }

task pause_when_away {
  loop {
    await Window.wait_for(["blur"])
    pause()
  }
}

task keep_time {
  run while @phase is :title | :playing or (@watched?.is_playing == true and not @is_timeline_held)

  var last_frame = await Window.next_frame(), ticks_owed = 0.0
  loop {
    now = await Window.next_frame()
    ticks_owed += min(now - last_frame, longest_frame) * F64(ticks_per_second) / 1000.0
    last_frame = now

    // Rounding to the nearest tick keeps to one in each frame, on a screen of about the same rate.
    while ticks_owed > 0.5 {
      match @phase {
        :title => tick_behind_title()
        :playing => tick()
        :paused | :finished(_) => if edit @watched is some(watched) { watched.pass_tick() }
      }

      ticks_owed -= 1.0
    }
  }
}

fn tick_behind_title() {
  if Window.matches_media("(prefers-reduced-motion: reduce)") { return }
  @recorded.advance(old_caller.next_call(@recorded.parade, @town))
  if @recorded.parade.is_home() { set_out(@town.route) }
}

// The parade waits for the count, and for the player's first call.
fn tick() {
  if @count_ticks_left > 0 {
    @count_ticks_left -= 1
    return
  }

  blast = @blast_due.take()
  if blast is none and is_before_first_call() { return }
  @recorded.advance(blast else @held.call(), is_trumpeting: blast is not none)
  if @recorded.parade.is_home() { wind_up(@recorded) }
}

// The record and the ghost are saved at the line, since the player may leave before the map is
// shown. The record goes first, in case there's no room for both.
fn wind_up(finished: Recording) {
  parade = finished.parade
  if parade.finish_tick == parade.ticks {
    outcome = Report(parade, @town, finished.is_practice)
    if not finished.is_practice {
      @saved.change(it => it.add(outcome))
      ghosts.save_if_faster(outcome.route, Ghost(finished))
    }

    @report_at_line = outcome
  } else if parade.finish_tick == parade.ticks - closing_ticks {
    @phase = :finished(@report_at_line.take() else panic("a parade that's home has been judged"))
  }
}
