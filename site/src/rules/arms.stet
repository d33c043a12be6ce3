// What one hauler does on hearing a call, and what it costs them.
import ./calls { Call, Effort }

pub const fresh = 10_000
pub type Arms = Int where 0 <= it <= fresh

// Below the first of these a hauler weakens, and below the second they're slow to hear a call.
pub const tiring = 7_000
pub const winded = 2_500

// The gauge of their arms changes color here.
pub const tiring_percent = tiring * 100 / fresh

// The force of one rested hauler who pulls as hard as they can.
pub const full_force = 10_000
pub type Force = Int where 0 <= it <= full_force

type Percent = Int where 0 <= it <= 100

// The share of their strength that a hauler puts along the rope, and across it.
table shares(effort: Effort, is_sideways: Bool) -> (Percent, Percent) {
  :ease   | _     => (0, 0)
  :steady | false => (55, 0)
  :steady | true  => (55, 65)
  :pull   | false => (100, 0)
  :pull   | true  => (90, 100)
}

// What a hauler's arms gain in a tick.
table recovery(effort: Effort, is_sideways: Bool) -> Int {
  :ease   | _     => 22
  :steady | false => 3
  :steady | true  => -2
  :pull   | false => -7
  :pull   | true  => -9
}

fn strength(arms: Arms) -> Percent { 40 + 60 * min(arms, tiring) / tiring }

pub fn pull_along(call: Call, arms: Arms) -> Force {
  claim (result == 0) == (call.effort == :ease)

  shares(call.effort, call.side != :straight).0 * strength(arms)
}

// This is positive to the right.
pub fn pull_across(call: Call, arms: Arms) -> Int {
  claim (result < 0) == (call.effort != :ease and call.side == :left)
  claim (result > 0) == (call.effort != :ease and call.side == :right)

  shares(call.effort, call.side != :straight).1 * strength(arms) * call.side.sign
}

pub fn after_tick(call: Call, arms: Arms) -> Arms {
  claim if call.effort == :ease { result > arms or result == fresh }
  claim if call.effort == :pull { result < arms or result == 0 }

  (arms + recovery(call.effort, call.side != :straight)).clamp(0, fresh)
}

pub proof fn rest_never_weakens(call: Call, tired: Arms, rested: Arms) {
  claim if tired <= rested { pull_along(call, tired) <= pull_along(call, rested) }
}

expect pull_along(Call { effort: :pull }, fresh) == full_force
expect pull_along(Call { effort: :pull }, 0) < pull_along(Call { effort: :steady }, fresh)
expect pull_across(Call { effort: :pull, side: :left }, 3_500) == -7_000
