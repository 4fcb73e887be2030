// The shutter: a first curtain uncovers the film, and a second one follows and covers it again.
// A moment is a count of whole microseconds since the first curtain was released.
import ./curtain { Strip, Tension, factory_tension, strip_count, time_to_reach, top_strip }

// How long the second curtain is held back. This is what a camera's speed dial sets.
pub const shortest_delay = 1_000
pub const longest_delay = 32_000

pub type Delay = Int where shortest_delay <= it <= longest_delay

pub table Curtain | title: Str {
  first           | "First"
  second          | "Second"
}

pub data Shutter {
  first_tension: Tension = factory_tension,
  second_tension: Tension = factory_tension,
  delay: Delay,
}

// A strip is `waiting` behind the first curtain alone, `covered` by the second alone, and
// `overlapped` when both are over it.
pub type StripState = waiting | open | covered | overlapped

// When the first curtain gets to a strip.
pub fn Shutter.uncovered_at(self, strip: Strip) -> Int { time_to_reach(@first_tension, strip) }

// When the second curtain gets to a strip. It can overtake the first, so this may be the earlier of
// the two moments, and then the strip is never open.
pub fn Shutter.covered_at(self, strip: Strip) -> Int {
  @delay + time_to_reach(@second_tension, strip)
}

// The moment by which both curtains have crossed the film.
pub fn Shutter.closed_at(self) -> Int {
  claim every strip: Strip {
    @uncovered_at(strip) <= result and @covered_at(strip) <= result
  }

  prove every strip: Strip {
    @uncovered_at(strip) <= @uncovered_at(top_strip)
      and @covered_at(strip) <= @covered_at(top_strip)
  } by {
    // Neither curtain turns back, so each gets to the top strip last.
    passes_in_order(self, strip, top_strip)
  }

  max(@uncovered_at(top_strip), @covered_at(top_strip))
}

pub fn Shutter.state(self, strip: Strip, moment: Int) -> StripState {
  claim (result == :open) == lets_light_in(self, strip, moment)

  match (moment < @uncovered_at(strip), @covered_at(strip) <= moment) {
    (true, false) => :waiting
    (false, false) => :open
    (false, true) => :covered
    (true, true) => :overlapped
  }
}

pub fn Shutter.exposure(self, strip: Strip) -> Int {
  claim result == microseconds_lit(self, strip, @closed_at())
  claim result >= 0

  proof light_adds_up(self, strip, @closed_at())
  max(@covered_at(strip) - @uncovered_at(strip), 0)
}

// The part of a strip's exposure that it has had before this moment.
pub fn Shutter.exposure_by(self, strip: Strip, moment: Int) -> Int {
  claim result == microseconds_lit(self, strip, moment)
  claim if moment >= @closed_at() { result == @exposure(strip) }

  // Counting one microsecond at a time comes to the same as subtracting.
  proof light_adds_up(self, strip, moment)
  from = @uncovered_at(strip)
  moment.clamp(from, from + @exposure(strip)) - from
}

// Every strip's exposure, from the bottom up.
pub fn Shutter.exposures(self) -> List<Int> {
  claim result.size == strip_count
  claim every strip: Strip { result[strip] == @exposure(strip) }

  List.filled_by(strip_count, strip => @exposure(strip))
}

// The first curtain is over a strip until its edge gets there, and the second is from then on.
pub spec fn is_behind_first(shutter: Shutter, strip: Strip, moment: Int) -> Bool {
  moment < time_to_reach(shutter.first_tension, strip)
}

pub spec fn is_behind_second(shutter: Shutter, strip: Strip, moment: Int) -> Bool {
  shutter.delay + time_to_reach(shutter.second_tension, strip) <= moment
}

// Light reaches a strip when the first curtain has got there and the second one hasn't.
pub spec fn lets_light_in(shutter: Shutter, strip: Strip, moment: Int) -> Bool {
  time_to_reach(shutter.first_tension, strip) <= moment
    and moment < shutter.delay + time_to_reach(shutter.second_tension, strip)
}

// Counts a strip's light the slow way, one microsecond at a time.
spec fn microseconds_lit(shutter: Shutter, strip: Strip, until: Int) -> Int {
  decreases until

  if until <= 0 { return 0 }
  microseconds_lit(shutter, strip, until - 1)
    + (if lets_light_in(shutter, strip, until - 1) { 1 } else { 0 })
}

proof fn light_adds_up(shutter: Shutter, strip: Strip, until: Int) {
  decreases until

  spec from = shutter.uncovered_at(strip)
  claim microseconds_lit(shutter, strip, until)
    == max(min(until, shutter.covered_at(strip)) - from, 0)

  if until > 0 { light_adds_up(shutter, strip, until - 1) }
}

pub proof fn passes_in_order(shutter: Shutter, lower: Strip, higher: Strip) {
  require lower <= higher
  claim shutter.uncovered_at(lower) <= shutter.uncovered_at(higher)
  claim shutter.covered_at(lower) <= shutter.covered_at(higher)

  curtain.never_turns_back(shutter.first_tension, lower, higher)
  curtain.never_turns_back(shutter.second_tension, lower, higher)
}

// A curtain's travel depends on its own spring and its own release, and never on the other's.
pub proof fn each_curtain_keeps_its_own_time(shutter: Shutter, other: Shutter, strip: Strip) {
  claim if shutter.first_tension == other.first_tension {
    shutter.uncovered_at(strip) == other.uncovered_at(strip)
  }

  claim if shutter.second_tension == other.second_tension {
    shutter.covered_at(strip) - shutter.delay == other.covered_at(strip) - other.delay
  }
}

// A slit that has closed never opens again further up.
pub proof fn stays_closed(shutter: Shutter, lower: Strip, higher: Strip) {
  require lower <= higher
  claim if shutter.exposure(lower) == 0 { shutter.exposure(higher) == 0 }

  if lower < higher and shutter.exposure(lower) == 0 {
    curtain.a_lead_only_grows(shutter.first_tension, shutter.second_tension, lower, higher)
  }
}

// Springs that match give an even picture, however weak or strong they both are.
pub proof fn matched_springs_expose_evenly(shutter: Shutter, strip: Strip) {
  require shutter.first_tension == shutter.second_tension
  claim shutter.exposure(strip) == shutter.delay
}
