// Whole parades, however they're called, harm nobody and keep the crowd in the street.
import random
import ./calls { Call, Effort, Side }
import ./cordon { Cordon }
import ./helpers { depth_indoors, drive_home }
import ./old_caller { next_call }
import ./parade { Parade, first_hauler }
import ./rope
import ./routes { Route }
import ./town { Town }
import ./wagon { ticks_per_second }

// These look at the outlines, and don't use the tests that the parade itself goes by.
fn expect_no_harm(parade: Parade, town: Town) {
  outline = parade.wagon().outline()
  for person in parade.cordon.people {
    expect person.distance_to(outline.center()) > 6.0 or outline.clearance(person) > 0.39
  }

  for index, block in town.blocks {
    depth = outline.overlap(block.outline)?.depth else 0.0
    expect depth < 0.1
    expect depth < 0.02 or parade.scrapes.all.any(scrape => scrape.block == index)
  }
}

// Whoever was beside the wagon, or up to 8 m in front, has gone at least an elder's step aside.
fn expect_crowd_stepped_clear(before: Cordon, after: Cordon) {
  (center, forward) = (before.wagon.center, before.wagon.forward)
  for index, person in before.people {
    aside = forward.cross(person - center).abs()
    if aside < 3.79 and -5.29 < forward.dot(person - center) < 11.99 {
      expect forward.cross(after.people[index] - center).abs() > aside + 0.011
    }
  }
}

// Only onlookers go indoors, and they come out again once the wagon has gone by.
fn expect_few_indoors(parade: Parade, town: Town) {
  for index, person in parade.cordon.people {
    depth = depth_indoors(person, town)
    if depth > 0.0 {
      expect index >= parade.first_onlooker()
      expect depth < 4.5 and person.distance_to(parade.wagon().center) < 15.0
    }
  }
}

// A scrape begins where the wagon meets the block that it names.
fn expect_scrapes_in_place(parade: Parade, town: Town) {
  for scrape in parade.scrapes.all {
    if scrape.first_tick == parade.ticks - 1 {
      expect town.blocks[scrape.block].outline.clearance(scrape.start).abs() < 0.2
      expect parade.wagon().outline().clearance(scrape.start).abs() < 0.2
    }
  }
}

fn advance_watched(edit parade: Parade, call: Call, town: Town) {
  before = copy parade.cordon
  parade.advance(call, town)
  expect_crowd_stepped_clear(before, parade.cordon)
  expect_scrapes_in_place(parade, town)
  if parade.ticks % 60 == 0 { expect_few_indoors(parade, town) }
}

fn after_wild_calling(town: Town, seed: Int) -> Parade {
  var parade = Parade(town), rng = random.new(seed)
  for _ in 0..24 {
    effort = [Effort.ease, Effort.steady, Effort.pull, Effort.pull][rng.below(4)]
    call = Call { effort, side: Side.all[rng.below(3)] }
    for tick in 0..rng.between(1, 600) {
      if not parade.is_home() { advance_watched(edit parade, call, town) }
      if tick % 10 == 0 { expect_no_harm(parade, town) }
    }
  }

  parade
}

test "wild calling harms nobody, and never gets the wagon stuck for good" {
  set_time_limit(4m)
  town = Town(each(Route.all))
  var parade = after_wild_calling(town, each(0..3))
  drive_home(edit parade, town)
  expect parade.is_home()
}

test "a crowd that's spent at the foot of the hill can be rested and got home" {
  set_time_limit(2m)
  town = Town(:chapel)
  var parade = after_wild_calling(town, 18)
  expect parade.arms_percent() < 10 and parade.station < 100.0
  drive_home(edit parade, town)
  expect parade.is_home()
}

fn hold_near_corner(edit parade: Parade, call: Call, seconds: Int, town: Town) {
  for _ in 0..seconds * ticks_per_second {
    parade.advance(call, town)

    // Only the first gangs can be near the wagon.
    for index in 0..parade.ropes.size {
      first = first_hauler(index)
      for place in parade.cordon.people[first..first + rope.gang_size] {
        expect depth_indoors(place, town) == 0.0
      }
    }
  }
}

test "haulers keep to the street when the wagon coasts up to them at a corner" {
  town = Town(:market)
  var parade = Parade(town)
  for _ in 0..17 * ticks_per_second { parade.advance(next_call(parade, town), town) }

  hold_near_corner(edit parade, Call { effort: :pull, side: :left }, 2, town)
  hold_near_corner(edit parade, Call { effort: :ease }, 9, town)
}

test "haulers keep to the street at every corner, however early it's cut and eased into" {
  set_time_limit(4m)
  town = Town(each(Route.all))
  var parade = Parade(town)
  for bend in town.street.bends {
    inward = if bend.turn < 0.0 { Side.left } else { Side.right }
    while parade.station < bend.station - 15.0 {
      for _ in 0..ticks_per_second { parade.advance(next_call(parade, town), town) }
      if parade.station < bend.station - 45.0 { continue }
      var trial = copy parade
      hold_near_corner(edit trial, Call { effort: :pull, side: inward }, 2, town)
      hold_near_corner(edit trial, Call { effort: :ease }, 9, town)
    }
  }
}

test "a wagon that gets home unscratched stays so, though it's swerving at the last house" {
  set_time_limit(2m)
  town = Town(:chapel)
  swerve = Call { effort: :pull, side: :right }
  var parade = Parade(town)
  for _ in 0..123 * ticks_per_second { parade.advance(next_call(parade, town), town) }
  for _ in 0..6 * ticks_per_second { parade.advance(swerve, town) }
  while not parade.is_home() { parade.advance(Call { effort: :ease }, town) }

  expect parade.scrapes.all.is_empty()
  for _ in 0..2 * ticks_per_second {
    parade.advance(Call { effort: :ease }, town)
    expect parade.scrapes.all.size == 0
    expect_no_harm(parade, town)
  }
}
