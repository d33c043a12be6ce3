// The one thing that's most worth telling the player just now.
import ./calls { Side }
import ./old_caller
import ./parade { Parade }
import ./town { Town }

// Corners and hills are announced from this many meters off.
const warning_distance = 50.0

// These are percentages of the strength in rested arms.
const tiring_percent = 65
pub const spent_percent = 30
const rested_percent = 85

// A corner's distance is in meters, rounded up to the next ten.
pub type Advice =
  | begin
  | home
  | halted
  | scraping(name: Text, away: Side)
  | idle_against(name: Text, away: Side)
  | idle
  | tiring
  | spent
  | resting
  | call_now(Side)
  | call_instead_of_ease(Side)
  | let_go
  | corner(side: Side, distance: Int)
  | hill_ahead
  | climbing

pub fn Advice.words(self) -> Text {
  match self {
    :begin => "Hold ↑ Pull to set off."
    :home => "Harvest home!"
    :halted => "The marshal has stopped you until the way is clear."
    :scraping(name, away) => "Scraping {name}! Call {away.name}."
    :idle_against(name, away) => "Scraping {name}! Call {away.name}. Let go of Ease to set off."
    :idle => "Let go of Ease to set off."
    :tiring => "They're tiring. Let go of Pull, and save some for the corners."
    :spent => "Their arms are spent. Hold ↓ Ease to rest them."
    :resting => "Their arms are coming back…"
    :call_now(side) => "Hold {key_for(side)} now."
    :call_instead_of_ease(side) => "Let go of Ease, and hold {key_for(side)} now."
    :let_go => "Let go. The far haulers will finish the turn."
    :corner(side, distance) => "Corner to the {side.name} in {distance} m."
    :hill_ahead => "A hill is coming. Save their arms for it."
    :climbing => "Uphill! This needs a good pull."
  }
}

fn key_for(side: Side) -> Str {
  if side == :left { "← Left" } else { "→ Right" }
}

pub fn Advice.is_urgent(self) -> Bool {
  self is :halted | :scraping(_, _) | :idle_against(_, _) | :spent
}

pub fn advise(parade: Parade, town: Town) -> Advice? {
  // News of their arms never hides a scrape, a corner or a lesson in turning.
  claim if result is some(:tiring | :spent | :resting) {
    parade.scrapes.ongoing(parade.ticks) is none
      and corner_ahead(parade.station, town) is none
      and (town.route != :mill or lesson_for(parade, town) is none)
  }

  // Whoever holds Ease is never left standing, rested, with no word to let go of it, unless it's
  // the marshal who is holding them. Nobody else is told to set off that way.
  spec is_free_to_go = parade.ticks != 0 and not parade.is_home() and not parade.marshal.is_halting
  spec is_easing = is_free_to_go and parade.latest_call().effort == :ease
  spec is_stranded = is_easing and parade.arms_percent() >= 85 and parade.wagon().speed * 3.6 < 0.5
  claim if is_stranded {
    result is some(said) and said.words().contains("Let go of Ease")
  }

  claim if result is some(:idle | :idle_against(_, _)) { is_stranded }

  // Slack ropes can't turn the wagon, so a lesson in turning speaks of Ease just when that's held.
  claim if result is some(:call_now(_)) { not is_easing }
  claim if result is some(:call_instead_of_ease(_)) { is_easing }

  if parade.ticks == 0 { return :begin }
  if parade.is_home() { return :home }
  if parade.marshal.is_halting { return :halted }

  // A wagon can come to rest touching a wall, and then its scrape lasts until it sets off.
  if parade.scrapes.ongoing(parade.ticks) is some(scrape) {
    block = town.blocks[scrape.block]
    away: Side = if block.side == :left { :right } else { :left }
    if is_idle(parade) { return :idle_against(block.name, away) }
    return :scraping(block.name, away)
  }

  if town.route == :mill and lesson_for(parade, town) is some(lesson) { return lesson }
  if is_idle(parade) { return :idle }
  if news_of_arms(parade, town) is some(news) {
    return corner_ahead(parade.station, town) else news
  }

  road_ahead(parade.station, town)
}

// The gauge shows 0 km/h, and Ease has no more to give them.
fn is_idle(parade: Parade) -> Bool {
  parade.latest_call().effort == :ease
    and parade.wagon().speed * 3.6 < 0.5
    and parade.arms_percent() >= rested_percent
}

// On the first route, the old caller says when to call. Idle haulers won't finish a turn.
fn lesson_for(parade: Parade, town: Town) -> Advice? {
  (side, call) = (old_caller.choose_side(parade, town), parade.latest_call())
  if side != :straight {
    return if call.effort == :ease { :call_instead_of_ease(side) } else { :call_now(side) }
  }

  if call.side != :straight and not is_idle(parade) { :let_go } else { none }
}

// Only the first route warns that they're tiring.
fn news_of_arms(parade: Parade, town: Town) -> Advice? {
  (effort, percent) = (parade.latest_call().effort, parade.arms_percent())
  if effort == :ease and percent < rested_percent { return :resting }
  if percent < spent_percent { return :spent }
  if town.route == :mill and effort == :pull and percent < tiring_percent { :tiring } else { none }
}

fn road_ahead(station: F64, town: Town) -> Advice? {
  is_climbing = town.leg_at(station).is_uphill
  if not is_climbing
      and town.leg_at(station + 80.0).is_uphill
      and not town.leg_at(station + warning_distance).is_uphill {
    return :hill_ahead
  }

  if corner_ahead(station, town) is some(corner) { return corner }
  if is_climbing { :climbing } else { none }
}

fn corner_ahead(station: F64, town: Town) -> Advice? {
  for bend in town.street.bends {
    distance = bend.station - station
    if 0.0 < distance <= warning_distance {
      tens = (distance / 10.0).ceil().to_int_clamped(1, 100)
      return :corner(if bend.turn < 0.0 { :left } else { :right }, tens * 10)
    }
  }

  none
}
