// Which presses count. A held key's repeats don't, and nor does a press that comes too early for
// the results. A tap does, whatever other fingers are on the screen.
import browser
import ./game

// A press that begins sooner than this after the results come up was meant as a call.
const settling_time = 1s

// A finger that lifts more than this many pixels from where it went down was sliding or pinching.
const widest_tap = 16.0

// Space and Escape act once for each press, in a parade and its pause menu. Either may still be
// down when one gives way to the other, and mustn't then press a button or undo the pause. A call's
// key is left to repeat, which is how one that's held all through a pause counts again.
pub fn drop_repeat(event: KeyEvent) -> Bool {
  // The pause menu leaves Shift with Escape to the browser.
  is_escape = event.key == "Escape" and not (event.shift and game.phase == :paused)
  is_dropped = event.repeat and (event.code == "Space" or is_escape)
  if is_dropped { event.prevent_default() }
  is_dropped
}

// The results stay up under a replay, so there's no second wait on coming back from one.
live are_results_up = game.phase is :finished(_)
var are_results_settled = false

task settle_results {
  restart on @are_results_up

  @are_results_settled = false
  if @are_results_up {
    await sleep(settling_time)
    @are_results_settled = true
  }
}

// Holds the results, and keeps from them any press that began before they had settled.
pub view SettlingSection(children: view(), ...section) {
  // The pointers that are down, and went down once the results had settled.
  var timely_pointers = Set<Int>()
  var was_last_lift_timely = false

  // These listeners hear a press before any control does. A click with no count is from a key or a
  // screen reader, and any other comes just after its pointer lifts.
  fn ignore_early_presses(results: HTMLElement) {
    results.on_pointerdown(down => {
      if @are_results_settled { _ = @timely_pointers.add(down.pointer_id) }
    }, capture: true)

    results.on_pointerup(up => {
      @was_last_lift_timely = @timely_pointers.swap_remove(up.pointer_id)
    }, capture: true)

    results.on_click(click => {
      is_timely = if click.detail == 0 { @are_results_settled } else { @was_last_lift_timely }
      if not is_timely { swallow(click) }
    }, capture: true)

    results.on_keydown(key => {
      is_timely = @are_results_settled and not key.repeat
      if key.key is "Enter" | " " and not is_timely { swallow(key) }
    }, capture: true)
  }

  <section ... on.mount={ignore_early_presses(element)}>children()</section>
}

fn swallow(event: Event) {
  event.prevent_default()
  event.stop_propagation()
}

// Where each finger has gone down, since the screen was last clear of them.
var landings = Map<Int, (F64, F64)>()

task note_landings {
  window.on_touchstart(start => {
    if start.touches.size == 1 { @landings = Map() }
    for touch in start.changed_touches {
      @landings[touch.identifier] = (touch.screen_x, touch.screen_y)
    }
  }, passive: true)
}

fn has_stayed_put(touch: Touch) -> Bool {
  (x, y) = @landings.get(touch.identifier) else return false
  (touch.screen_x - x).hypot(touch.screen_y - y) <= widest_tap
}

// A browser makes no click for a tap that shares the screen with another finger, and a finger is on
// a call for much of a parade. This says whether a touchend is such a tap, and cancels it, so that
// no browser makes a click of it after all.
fn take_shared_tap(handle: EventHandle) -> Bool {
  end = browser.event_of(handle)?.as<TouchEvent>() else return false
  if @landings.size < 2 { return false }
  if end.cancelable { end.prevent_default() }
  end.changed_touches.any(touch => touch.target == end.target and has_stayed_put(touch))
}

// A button that any finger can press.
pub view TapButton(on.press, children: view(), disabled: Bool = false, ...button) {
  <button
    ...
    disabled={disabled}
    on.click={on.press()}
    on.touchend={if take_shared_tap(event.handle) and not disabled { on.press() }}
  >
    children()
  </button>
}

// A switch that any finger can flip.
pub view TapSwitch(is_on: Bool, on.flip: Bool, children: view()) {
  <label on.touchend={if take_shared_tap(event.handle) { on.flip(not is_on) }}>
    <input type="checkbox" role="switch" checked={is_on} on.change={on.flip(checked)}/>
    children()
  </label>
}
