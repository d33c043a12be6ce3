// How a parade went.
import json { Json }
import ./parade { Parade }
import ./pins { Dot, dot_radius, halt_size, pin_radius, place_pins }
import ./routes { Route }
import ./scrapes { Scrape }
import ./town { Town }
import ./vector { Vector }
import ./wagon { ticks_per_second }

pub table Ribbon | title: Str        | condition: Str {
  unscratched    | "Not a scratch"   | "Get home with no scrapes"
  punctual       | "Before the bell" | "Get home before the town bell rings"
  courteous      | "No whistle"      | "Get home with no marshal's stop"
}

pub Ribbon is Json

// A scrape as it's listed. It happened at `place`, and its number goes at `pin`.
pub data ListedScrape {
  key number: Int,
  place: Vector,
  pin: Vector,
  seconds: Int,
  street: Text,
  what: Text,
  speed: F64,
}

pub data Report {
  route: Route,
  seconds: Int,
  scrapes: List<ListedScrape>,
  halts: List<Vector>,
  trail: List<Vector>,
  is_practice: Bool = false,
}

pub fn Report.new(parade: Parade, town: Town, is_practice: Bool) -> Report {
  // A parade is judged as it crosses the finish line, and at no other time.
  proved require parade.finish_tick == parade.ticks

  // Every scrape is there, numbered in order, and at the place where it happened.
  claim result.scrapes.size == parade.scrapes.all.size
  claim every index, scrape in parade.scrapes.all {
    result.scrapes[index].number == index + 1
      and identical(result.scrapes[index].place, scrape.start)
  }

  // No pin covers a scrape's dot, a stop or another pin, and no pin's line runs under another. A
  // square's corners are less than three quarters of its size from its middle.
  claim every index, scrape in result.scrapes {
    (every other in result.scrapes {
      scrape.pin.distance_to(other.place) > pin_radius + dot_radius
    })
      and (every halt in result.halts {
        scrape.pin.distance_to(halt) > pin_radius + 0.75 * halt_size
      })
      and every earlier in 0..index {
        other = result.scrapes[earlier]
        scrape.pin.distance_to(other.pin) > 2.0 * pin_radius
          and scrape.pin.distance_to_line(other.place, other.pin) > pin_radius
          and other.pin.distance_to_line(scrape.place, scrape.pin) > pin_radius
      }
  }

  // Every stop is there too, and a ribbon is won just when an ordinary parade earned it.
  claim identical(result.halts, parade.marshal.halts)
  claim result.route == town.route and result.seconds == parade.seconds()
  claim result.is_practice == is_practice
  claim result.has_won(:unscratched) == (not is_practice and parade.scrapes.all.is_empty())
  claim result.has_won(:courteous) == (not is_practice and parade.marshal.halts.is_empty())
  claim if parade.finish_tick is some(crossed) {
    result.seconds == crossed / ticks_per_second
      and result.has_won(:punctual)
        == (not is_practice and crossed < town.route.bell_seconds * ticks_per_second)
  }

  all = parade.scrapes.all
  placed = place_pins(all.map(scrape => dot_for(scrape, town)), parade.marshal.halts, town)
  listed = List.filled_by(all.size, index => listing_of(all[index], index + 1, placed[index], town))
  Report {
    route: town.route,
    seconds: parade.seconds(),
    scrapes: listed,
    halts: parade.marshal.halts,
    trail: parade.trail + [parade.wagon().center],
    is_practice,
  }
}

fn dot_for(scrape: Scrape, town: Town) -> Dot {
  Dot { place: scrape.start, away: -town.blocks[scrape.block].outline.outward(0) }
}

fn listing_of(scrape: Scrape, number: Int, pin: Vector, town: Town) -> ListedScrape {
  block = town.blocks[scrape.block]
  ListedScrape {
    number,
    place: scrape.start,
    pin,
    seconds: scrape.first_tick / ticks_per_second,
    street: town.legs[block.leg].name,
    what: block.name,
    speed: scrape.speed,
  }
}

pub fn Report.has_won(self, ribbon: Ribbon) -> Bool {
  if @is_practice { return false }
  match ribbon {
    :unscratched => @scrapes.is_empty()
    :punctual => @seconds < @route.bell_seconds
    :courteous => @halts.is_empty()
  }
}

pub fn Report.verdict(self) -> Str {
  if Ribbon.all.all(ribbon => @has_won(ribbon)) { return "They'll sing of this one for years." }
  match @scrapes.size {
    0 => "The paint is as fresh as it was this morning."
    1..=2 => "Nothing that a lick of paint won't hide."
    3..=6 => "The carpenter will eat well this winter."
    else => "The streets are a little wider than they were."
  }
}
