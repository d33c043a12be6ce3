// The state of the page, and everything that changes it.
import ./rules/old_caller
import ./rules/parade { Parade }
import ./rules/town { Town }
import ./rules/wagon { ticks_per_second }

// A hidden or stalled tab gets no frames, so a long gap counts as this many milliseconds.
const longest_frame = 250.0

pub var town = Town(:mill)
pub var current = Parade(@town)

task keep_time {
  var last_frame = await Window.next_frame(), ticks_owed = 0.0
  loop {
    now = await Window.next_frame()
    ticks_owed += min(now - last_frame, longest_frame) * F64(ticks_per_second) / 1000.0
    last_frame = now
    while ticks_owed > 0.5 {
      tick()
      ticks_owed -= 1.0
    }
  }
}

fn tick() {
  @current.advance(old_caller.next_call(@current, @town), @town)
}
