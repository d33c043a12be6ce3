// What's kept of a route's fastest parade. It has the wagon's track and not the calls, so racing it
// takes no second parade, and it can be joined at any moment.
import json { Json }
import ./recording { Recording }
import ./routes { Route }
import ./vector { Vector }
import ./wagon { Wagon }

const ticks_between_poses = 10

// These are in centimeters, and in thousandths of a radian, which keeps a saved ghost small.
data Pose { x: Int, y: Int, heading: Int }
Pose is Json

fn pose_of(cart: Wagon) -> Pose {
  Pose {
    x: nearest_whole(cart.center.x * 100.0),
    y: nearest_whole(cart.center.y * 100.0),
    heading: nearest_whole(cart.forward.angle() * 1000.0),
  }
}

fn nearest_whole(number: F64) -> Int { number.round().to_int() else panic("the wagon is lost") }

fn Pose.center(self) -> Vector { Vector { x: F64(@x), y: F64(@y) } / 100.0 }
fn Pose.forward(self) -> Vector { Vector.at_angle(F64(@heading) / 1000.0) }

// It got home after `ticks`, and first entered each later street at one of `entry_ticks`. The track
// has evenly timed poses from the start, and then the one at the line.
pub type Ghost { pub readonly ticks: Int, pub readonly entry_ticks: List<Int>, track: List<Pose> }
  claim @ticks > 0 and @track.size - 2 == (@ticks - 1) / ticks_between_poses

// The ghosts in players' browsers have these times under the name "entries".
pub Ghost is Json { entry_ticks as "entries" }

pub fn Ghost.new(recording: Recording) -> Ghost {
  // Only an ordinary parade that got home can become a ghost.
  proved require recording.parade.is_home() and not recording.is_practice
  require recording.end() > 0
  claim result.ticks == recording.end()

  ticks = recording.end()
  track = List.filled_by((ticks - 1) / ticks_between_poses + 2, index => {
    pose_of(recording.wagon_at(min(index * ticks_between_poses, ticks)))
  })

  Ghost { ticks, entry_ticks: recording.entry_ticks(), track }
}

// One that has been damaged may still be read, and have the wrong streets.
pub fn Ghost.fits(self, route: Route) -> Bool {
  times = [0] + @entry_ticks + [@ticks]
  @entry_ticks.size == route.legs().size - 1 and times == times.sorted()
}

// It stays at the line once it's home.
pub fn Ghost.wagon_at(self, tick: Int) -> Wagon {
  require tick >= 0

  index = min(tick, @ticks - 1) / ticks_between_poses
  (before, after) = (@track[index], @track[index + 1])
  since = index * ticks_between_poses
  share = F64(min(tick, @ticks) - since) / F64(min(ticks_between_poses, @ticks - since))
  Wagon {
    center: before.center().mix(after.center(), share),
    forward: before.forward().mix(after.forward(), share).unit(),
  }
}

// An exact tie keeps the older one.
pub fn keep_faster(edit kept: Ghost?, latest: Ghost, route: Route) {
  spec stands = old kept is some(older) and older.fits(route) and older.ticks <= latest.ticks
  claim identical(kept, if stands { old kept } else { some(latest) })

  if kept is some(older) and older.fits(route) and older.ticks <= latest.ticks { return }
  kept = latest
}
