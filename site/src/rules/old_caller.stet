// A caller who knows the town. They drive the parade behind the title, and their choice of side is
// the lesson in turning on Miller's Lane, so a change to it changes what players are told. They
// also show in the tests that every route can be finished without a scrape.
import ./arms
import ./calls { Call, Effort, Side }
import ./parade { Parade }
import ./town { Town }

// They change their call no more often than a person could.
const ticks_between_calls = 30

pub fn next_call(parade: Parade, town: Town) -> Call {
  latest = parade.latest_call()
  if parade.ticks % ticks_between_calls != 0 { return latest }
  Call { effort: choose_effort(parade, town, latest.effort), side: choose_side(parade, town) }
}

fn choose_effort(parade: Parade, town: Town, latest: Effort) -> Effort {
  left = parade.ropes[0].arms[0]
  if left < 3_500 or (latest == :ease and left < 9_000) { return :ease }

  // The nearest hauler can be rested before Ease has even reached the far end of a winded rope.
  if latest == :ease and parade.arms_percent() < 45 { return :ease }
  is_laboring = town.leg_at(parade.station + 8.0).is_uphill or parade.wagon().speed < 1.5
  is_keen = left > if latest == :pull { arms.tiring - 1_000 } else { arms.tiring }
  if is_laboring or (is_keen and parade.wagon().speed < 4.2) { :pull } else { :steady }
}

// They aim at the middle of the street some way ahead, and allow for the turn that's still to come.
pub fn choose_side(parade: Parade, town: Town) -> Side {
  cart = parade.wagon()
  station = parade.station + 10.0 + 3.0 * cart.speed
  room = town.room_at(station - 4.0)
  aim = town.street.point_at(station, (room.right - room.left) / 2.0)
  off_course = cart.right_of(aim).atan2(cart.ahead_of(aim)) - cart.spin * 2.5
  if off_course > 0.12 { :right } else if off_course < -0.12 { :left } else { :straight }
}
