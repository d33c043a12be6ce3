// One rope and its haulers, who hold it in gangs of ten. Each gang ends at a knot, and the rope
// between one knot and the next is a span.
import ./arms { Arms }
import ./calls { Call, Relay }
import ./vector { Vector }

pub const gang_size = 10
pub const gang_count = 25
pub const hauler_count = gang_size * gang_count

// The first gang's span is longer, because nobody hauls right in front of the wheels.
pub const gang_length = 2.3
pub const bare_length = 10.0

// A span is taut if it's within this much of its full length.
const taut_tolerance = 0.06

pub data Knot { point: Vector, station: F64, offset: F64 }

// The first knot is the hitch on the wagon. `lane` is where the rope lies in an empty street.
pub type Rope {
  pub readonly lane: F64,
  pub readonly relay: Relay,
  pub readonly arms: List<Arms>,
  pub readonly knots: List<Knot>,
}
  claim @relay.heard.size == hauler_count and @arms.size == hauler_count
  claim @knots.size == gang_count + 1

pub fn Rope.new(lane: F64, take knots: List<Knot>) -> Rope {
  require knots.size == gang_count + 1

  Rope { lane, relay: Relay(hauler_count), arms: List.filled(hauler_count, arms.fresh), knots }
}

pub fn span_length(gang: Int) -> F64 {
  if gang == 0 { bare_length + gang_length } else { gang_length }
}

pub fn Rope.span(self, gang: Int) -> Vector { @knots[gang + 1].point - @knots[gang].point }

pub fn Rope.is_taut(self, gang: Int) -> Bool {
  @span(gang).length() >= span_length(gang) - taut_tolerance
}

pub fn Rope.move_knot(edit self, index: Int, knot: Knot) { @knots[index] = knot }

pub fn Rope.give(edit self, call: Call) { @relay.give(call) }

pub fn Rope.trumpet(edit self) { @relay.trumpet() }

// A winded hauler takes a call only on every other tick.
spec fn Rope.is_slow(self, hauler: Int, tick: Int) -> Bool {
  @arms[hauler] < arms.winded and tick % 2 != 0
}

// Calls move on by one voice, or two if they're trumpeted, and at half that speed among winded
// haulers. Arms tire or rest.
pub fn Rope.pass_tick(edit self, tick: Int) {
  claim @relay.calls == old @relay.calls and @relay.trumpeted == old @relay.trumpeted
  claim every hauler in 0..hauler_count {
    is_told = (old @relay).has_news(hauler)
      or ((old @relay).is_in_earshot(hauler) and not (old self).is_slow(hauler - 1, tick))
    takes_it = is_told and not (old self).is_slow(hauler, tick)
    @relay.heard[hauler] == (old @relay).heard[hauler] + if takes_it { 1 } else { 0 }
  }

  // Each hauler tires or rests by the newest call that has reached them.
  claim every hauler in 0..hauler_count {
    @arms[hauler] == arms.after_tick(@newest_heard(hauler), (old @arms)[hauler])
  }

  @relay.pass_on(@arms.map(left => left >= arms.winded or tick % 2 == 0))
  for hauler in 0..hauler_count {
    @arms[hauler] = arms.after_tick(@relay.call_for(hauler), @arms[hauler])
  }
}

// How many gangs are joined to the wagon by taut rope all the way.
pub fn Rope.taut_gangs(self) -> Int {
  claim 0 <= result <= gang_count
  claim every gang in 0..result { @is_taut(gang) }
  claim result == gang_count or not @is_taut(result)

  for gang in 0..gang_count {
    if not @is_taut(gang) { return gang }
  }

  gang_count
}

// A force along the rope, and another across it to the right.
pub data Haul { along: Int = 0, across: Int = 0 }

spec fn Rope.newest_heard(self, hauler: Int) -> Call { @relay.calls[@relay.heard[hauler]] }

// What reaches the wagon. Whoever is beyond a slack span adds nothing, however hard they pull.
pub fn Rope.haul(self) -> Haul {
  spec joined = range_list(0, @taut_gangs() * gang_size)
  claim result.along == joined.sum(hauler => arms.pull_along(@newest_heard(hauler), @arms[hauler]))
  claim result.across
    == joined.sum(hauler => arms.pull_across(@newest_heard(hauler), @arms[hauler]))
  claim result.along >= 0
  claim if not @is_taut(0) { result == Haul {} }

  @haul_of(0, @taut_gangs())
}

// What the gangs from `first` up to `end` put into the rope, whether or not it's taut.
pub fn Rope.haul_of(self, first: Int, end: Int) -> Haul {
  var total = Haul {}
  for hauler in first * gang_size..end * gang_size {
    call = @relay.call_for(hauler)
    total.along += arms.pull_along(call, @arms[hauler])
    total.across += arms.pull_across(call, @arms[hauler])
  }

  total
}

// The point on the rope that a hauler holds.
pub fn Rope.point_at(self, hauler: Int) -> Vector {
  gang = hauler / gang_size
  from_end = gang_length * F64(gang_size - hauler % gang_size) / F64(gang_size)
  @knots[gang + 1].point - @span(gang) * (from_end / span_length(gang))
}

// Where a hauler stands. They take each side of the rope in turn, some closer than others.
pub fn Rope.grip(self, hauler: Int) -> Vector {
  arms_length = 0.25 + 0.05 * F64(hauler * hauler % 11)
  to_the_right = if hauler % 2 == 0 { -arms_length } else { arms_length }
  @point_at(hauler) + @span(hauler / gang_size).unit().to_the_right() * to_the_right
}
