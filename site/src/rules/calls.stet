// The calls that the player gives, and how they pass from one voice to the next along a rope.

pub table Effort | word: Str {
  ease           | "Ease"
  steady         | "Steady"
  pull           | "Pull"
}

pub table Side | sign: Int {
  left         | -1
  straight     | 0
  right        | 1
}

pub data Call { effort: Effort, side: Side = :straight }

pub fn Call.words(self) -> Text {
  if @side == :straight { @effort.word } else { "{@effort.word} {@side.name}" }
}

// What everyone is doing before the first call is given.
pub const at_rest = Call { effort: :ease }

// `calls` has every call so far, numbered from the oldest. `heard` has the number of the newest one
// that has reached each hauler, starting with the hauler who is nearest to the wagon. `trumpeted`
// has the numbers of the calls that have had a blast.
pub type Relay {
  pub readonly calls: List<Call>,
  pub readonly heard: List<Int>,
  pub readonly trumpeted: List<Int> = [],
}
  claim @calls.size > 0
  // A call is spoken when it's first given, whatever came before it.
  claim every number in @trumpeted { 0 <= number < @calls.size }
  claim every number in @heard { 0 <= number < @calls.size }
  // Calls never overtake: nobody has heard a call before everyone nearer the wagon has.
  claim every far in 0..@heard.size {
    every near in 0..far { @heard[near] >= @heard[far] }
  }

pub fn Relay.new(haulers: Size) -> Relay {
  claim result.heard.size == haulers and result.calls == [at_rest] and result.trumpeted.is_empty()

  Relay { calls: [at_rest], heard: List.filled(haulers, 0) }
}

pub fn Relay.latest(self) -> Call { @calls[@calls.size - 1] }

// A key that's held is one call, so repeating the latest call adds nothing.
pub fn Relay.give(edit self, call: Call) {
  claim @latest() == call
  claim @calls == if old @latest() == call { old @calls } else { old @calls + [call] }
  claim @heard == old @heard and @trumpeted == old @trumpeted

  if call != @latest() { @calls.push(call) }
}

// Whether a blast would be of any use to a call that's about to be given.
pub fn Relay.can_trumpet(self, call: Call) -> Bool {
  spec newest = @calls.size - 1
  claim result
    == (call != @calls[newest]
      or (not @trumpeted.has(newest) and any number in @heard { number != newest }))

  latest = @calls.size - 1
  call != @latest() or (not @trumpeted.has(latest) and @reach(latest) < @heard.size)
}

// Trumpets the latest call.
pub fn Relay.trumpet(edit self) {
  claim @trumpeted == old @trumpeted + [@calls.size - 1]
  claim @calls == old @calls and @heard == old @heard

  @trumpeted.push(@calls.size - 1)
}

// The call that a hauler acts on, which is the newest that has reached them.
pub fn Relay.call_for(self, hauler: Int) -> Call {
  require 0 <= hauler < @heard.size
  claim result == @calls[@heard[hauler]]

  @calls[@heard[hauler]]
}

// How many haulers a call has reached.
pub fn Relay.reach(self, number: Int) -> Int {
  claim every hauler in 0..@heard.size { (hauler < result) == (@heard[hauler] >= number) }

  @heard.partition_point(newest => newest >= number)
}

// A run of neighbors who are acting on the same call.
pub data Band { call: Call, haulers: Int }

// The calls that are being acted on, from the wagon outward.
pub fn Relay.bands(self) -> List<Band> {
  var found = List<Band>()
  for number in reverse (@heard.last() else 0)..=(@heard.first() else 0) {
    haulers = @reach(number) - @reach(number + 1)
    if haulers > 0 { found.push(Band { call: @calls[number], haulers }) }
  }

  found
}

// The newest call known to the voice that a hauler listens to. The first hauler listens to the
// player.
pub spec fn Relay.known_behind(self, hauler: Int) -> Int {
  require 0 <= hauler < @heard.size

  if hauler == 0 { @calls.size - 1 } else { @heard[hauler - 1] }
}

// Whether the voice behind a hauler already knows a call that they don't.
pub spec fn Relay.has_news(self, hauler: Int) -> Bool {
  require 0 <= hauler < @heard.size

  @known_behind(hauler) > @heard[hauler]
}

// Whether a hauler's next call is trumpeted, and only the voice behind them is still to take it.
pub spec fn Relay.is_in_earshot(self, hauler: Int) -> Bool {
  require 0 <= hauler < @heard.size

  hauler > 0
    and @trumpeted.has(@heard[hauler] + 1)
    and @heard[hauler - 1] == @heard[hauler]
    and @has_news(hauler - 1)
}

// Each hauler who is listening takes the next call from the voice behind them, if there is one. A
// trumpeted call goes on to a second hauler, if they're listening too and have had the one before.
pub fn Relay.pass_on(edit self, is_listening: [Bool]) {
  require is_listening.size == @heard.size
  claim @calls == old @calls and @trumpeted == old @trumpeted and @heard.size == old @heard.size
  claim every hauler in 0..@heard.size {
    is_told =
      (old self).has_news(hauler) or ((old self).is_in_earshot(hauler) and is_listening[hauler - 1])
    @heard[hauler] == (old @heard)[hauler] + if is_told and is_listening[hauler] { 1 } else { 0 }
  }

  // Nobody misses a call or goes back to an older one, however fast they're given.
  claim every hauler in 0..@heard.size { 0 <= @heard[hauler] - (old @heard)[hauler] <= 1 }

  // A blast never hurries any other call, whether it's ahead or behind.
  claim every hauler in 0..@heard.size {
    @trumpeted.has(@heard[hauler]) or @heard[hauler] <= (old self).known_behind(hauler)
  }

  // A trumpeted call gains two haulers if both are listening and have had the call before it. No
  // call ever gains more.
  claim every number in @trumpeted {
    front = (old self).reach(number)
    has_room = front + 2 <= (old self).reach(number - 1)
    if has_room and is_listening[front] and is_listening[front + 1] { @reach(number) == front + 2 }
  }

  claim every number in 0..@calls.size { @reach(number) <= (old self).reach(number) + 2 }

  // Going from the far end means that each hauler hears only what was known before this.
  for hauler in reverse 0..@heard.size {
    next = @heard[hauler] + 1
    carries_further =
      @trumpeted.has(next) and hauler > 0 and @heard[hauler - 1] < next and is_listening[hauler - 1]
    voice = hauler - if carries_further { 2 } else { 1 }
    known = if voice < 0 { @calls.size - 1 } else { @heard[voice] }
    if known >= next and is_listening[hauler] { @heard[hauler] = next }
  }
}
