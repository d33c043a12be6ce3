// The color of each call. The haulers wear these, and the gauges and buttons match them.
import ../rules/calls { Call, Effort, Side }

pub table effort_color(effort: Effort) -> Literal {
  :ease   => "#4f9be0"
  :steady => "#fff1d0"
  :pull   => "#f4553a"
}

pub table side_color(side: Side) -> Literal? {
  :left     => "#1fb877"
  :straight => none
  :right    => "#b565f0"
}

// A sideways call shows as its side, whatever the effort.
pub fn call_color(call: Call) -> Literal { side_color(call.side) else effort_color(call.effort) }
