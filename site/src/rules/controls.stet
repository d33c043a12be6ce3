// What the player is holding down, and the call that it makes.
import ./calls { Call, Effort, Side }

pub table Control | label: Str | effort: Effort? | side: Side? {
  pull            | "Pull"     | :pull           | none
  left            | "Left"     | none            | :left
  ease            | "Ease"     | :ease           | none
  right           | "Right"    | none            | :right
}

// Keys go by their place on the keyboard, so W, A, S and D work in any layout.
pub table control_for_key(code: Str) -> Control? {
  "ArrowUp" or "KeyW"    => :pull
  "ArrowLeft" or "KeyA"  => :left
  "ArrowDown" or "KeyS"  => :ease
  "ArrowRight" or "KeyD" => :right
  else                   => none
}

pub type Holder = key(Text) | pointer(Int)

// The presses are in the order that they began.
pub type Held { presses: List<(Holder, Control)> = [] }

pub fn Held.new() -> Held { Held {} }

pub fn Held.is_empty(self) -> Bool { @presses.is_empty() }

pub fn Held.has(self, control: Control) -> Bool { @presses.any(press => press.1 == control) }

// A key that's held down repeats, and that isn't a new press.
pub fn Held.press(edit self, holder: Holder, control: Control) {
  if not @presses.has((holder, control)) { @presses.push((holder, control)) }
}

pub fn Held.release(edit self, holder: Holder) { @presses.retain(press => press.0 != holder) }

// With nothing held the call is Steady. Of two opposite presses, the later one counts.
pub fn Held.call(self) -> Call {
  claim result.effort == (@presses.filter_map(press => press.1.effort).last() else :steady)
  claim result.side == (@presses.filter_map(press => press.1.side).last() else :straight)

  var call = Call { effort: :steady }
  for (_, control) in @presses {
    call = Call { effort: control.effort else call.effort, side: control.side else call.side }
  }

  call
}
