// A browser makes no click for a tap that shares the screen with another finger, and a finger is on
// a call for much of a parade. This makes up for those taps, and leaves all the others to it.
import browser

// A finger that lifts more than this many pixels from where it went down was sliding or pinching.
const widest_tap = 16.0

// Where each finger has gone down, since the screen was last clear of them.
var landings = Map<Int, (F64, F64)>()

task note_landings {
  window.on_touchstart(start => {
    if start.touches.size == 1 { @landings = Map() }
    for touch in start.changed_touches {
      @landings[touch.identifier] = (touch.screen_x, touch.screen_y)
    }
  }, passive: true)
}

fn has_stayed_put(touch: Touch) -> Bool {
  (x, y) = @landings.get(touch.identifier) else return false
  (touch.screen_x - x).hypot(touch.screen_y - y) <= widest_tap
}

// Whether a touchend is such a tap. It's canceled too, so that no browser makes a click of it.
pub fn take_shared_tap(handle: EventHandle) -> Bool {
  end = browser.event_of(handle)?.as<TouchEvent>() else return false
  if @landings.size < 2 { return false }
  if end.cancelable { end.prevent_default() }
  end.changed_touches.any(touch => touch.target == end.target and has_stayed_put(touch))
}

// A button that any finger can press.
pub view TapButton(on.press, children: view(), disabled: Bool = false, ...button) {
  <button
    ...
    disabled={disabled}
    on.click={on.press()}
    on.touchend={if take_shared_tap(event.handle) and not disabled { on.press() }}
  >
    children()
  </button>
}
