// The one thing that's most worth telling the player just now.
import ./calls { Side }
import ./old_caller
import ./parade { Parade }
import ./town { Town }

// A corner is announced from this many meters off. A hill is announced sooner, until it's that
// near.
const corner_distance = 50.0
const hill_distance = 80.0

// These are percentages of the strength in rested arms.
const stop_pulling_percent = 65
pub const spent_percent = 30
const rested_percent = 85

const idle_words = "Let go of Ease to set off."

// A corner's distance is in meters, rounded up to the next ten.
pub type Advice =
  | begin
  | home
  | halted
  | scraping(name: Text, away: Side, is_idle: Bool)
  | idle
  | stop_pulling
  | spent
  | resting
  | call_now(Side)
  | call_instead_of_ease(Side)
  | let_go
  | corner(side: Side, distance: Int)
  | hill_ahead
  | climbing

pub fn Advice.words(self) -> Text {
  match self {
    :begin => "Hold ↑ Pull to set off."
    :home => "Harvest home!"
    :halted => "The marshal has stopped you until the way is clear."
    :scraping(name, away, is_idle) => {
      warning = "Scraping {name}! Call {away.name}."
      if is_idle { "{warning} {idle_words}" } else { warning }
    }
    :idle => idle_words
    :stop_pulling => "They're tiring. Let go of Pull, and save some for the corners."
    :spent => "Their arms are spent. Hold ↓ Ease to rest them."
    :resting => "Their arms are coming back…"
    :call_now(side) => "Hold {key_for(side)} now."
    :call_instead_of_ease(side) => "Let go of Ease, and hold {key_for(side)} now."
    :let_go => "Let go. The far haulers will finish the turn."
    :corner(side, distance) => "Corner to the {side.name} in {distance} m."
    :hill_ahead => "A hill is coming. Save their arms for it."
    :climbing => "Uphill! This needs a good pull."
  }
}

fn key_for(side: Side) -> Str {
  if side == :left { "← Left" } else { "→ Right" }
}

pub fn Advice.is_urgent(self) -> Bool { self is :halted | :scraping(_, _, _) | :spent }

pub fn advise(parade: Parade, town: Town) -> Advice? {
  // News of their arms never hides a scrape, a corner or a lesson in turning.
  claim if result is some(:stop_pulling | :spent | :resting) {
    parade.scrapes.ongoing(parade.ticks) is none
      and corner_ahead(parade.station, town) is none
      and (town.route != :mill
        or (turn_to_call(parade, town) is none and parade.latest_call().side == :straight))
  }

  // Whoever holds Ease is never left standing, rested, with no word to let go of it, unless it's
  // the marshal who is holding them. Nobody else is told to set off that way.
  spec is_free_to_go = parade.ticks != 0 and not parade.is_home() and not parade.marshal.is_halting
  spec is_easing = is_free_to_go and parade.latest_call().effort == :ease
  spec is_stranded = is_easing and parade.arms_percent() >= 85 and parade.wagon().speed * 3.6 < 0.5
  claim if is_stranded {
    result is some(said) and said.words().contains("Let go of Ease")
  }

  claim if result is some(:idle | :scraping(_, _, true)) { is_stranded }

  // Slack ropes can't turn the wagon, so a lesson in turning speaks of Ease just when that's held.
  claim if result is some(:call_now(_)) { not is_easing }
  claim if result is some(:call_instead_of_ease(_)) { is_easing }

  // The first of these that applies is the advice.
  if parade.ticks == 0 { return :begin }
  if parade.is_home() { return :home }
  if parade.marshal.is_halting { return :halted }

  // A wagon can come to rest touching a wall, and then its scrape lasts until it sets off.
  is_idle = is_rested_and_standing(parade)
  if parade.scrapes.ongoing(parade.ticks) is some(scrape) {
    block = town.blocks[scrape.block]
    return :scraping(block.name, if block.side == :left { :right } else { :left }, is_idle)
  }

  // Only the first route has lessons in turning. Idle haulers won't finish a turn.
  has_lessons = town.route == :mill
  if has_lessons and turn_to_call(parade, town) is some(lesson) { return lesson }
  if is_idle { return :idle }
  if has_lessons and parade.latest_call().side != :straight { return :let_go }

  // A hill comes before a corner, unless there's news of their arms, which hides it.
  news = news_of_arms(parade, town)
  if news is none and is_hill_ahead(parade.station, town) { return :hill_ahead }
  if corner_ahead(parade.station, town) is some(corner) { return corner }
  if news is not none { return news }
  if town.leg_at(parade.station).is_uphill { :climbing } else { none }
}

// The call is Ease, which has no more to give them, and the gauge shows 0 km/h.
fn is_rested_and_standing(parade: Parade) -> Bool {
  parade.latest_call().effort == :ease
    and parade.wagon().shown_speed() == 0
    and parade.arms_percent() >= rested_percent
}

// The old caller says when to call a turn.
fn turn_to_call(parade: Parade, town: Town) -> Advice? {
  side = old_caller.choose_side(parade, town)
  if side == :straight { return none }
  if parade.latest_call().effort == :ease { :call_instead_of_ease(side) } else { :call_now(side) }
}

// Only the first route says to stop pulling before their arms are spent.
fn news_of_arms(parade: Parade, town: Town) -> Advice? {
  (effort, percent) = (parade.latest_call().effort, parade.arms_percent())
  if effort == :ease and percent < rested_percent { return :resting }
  if percent < spent_percent { return :spent }
  is_overdone = effort == :pull and percent < stop_pulling_percent
  if town.route == :mill and is_overdone { :stop_pulling } else { none }
}

fn is_hill_ahead(station: F64, town: Town) -> Bool {
  not town.leg_at(station).is_uphill
    and town.leg_at(station + hill_distance).is_uphill
    and not town.leg_at(station + corner_distance).is_uphill
}

fn corner_ahead(station: F64, town: Town) -> Advice? {
  for bend in town.street.bends {
    distance = bend.station - station
    if 0.0 < distance <= corner_distance {
      tens = (distance / 10.0).ceil().to_int_clamped(1, 100)
      return :corner(if bend.turn < 0.0 { :left } else { :right }, tens * 10)
    }
  }

  none
}
