// One curtain, pulled across the film by its spring. Times are in whole microseconds.

// The film is 24 mm high, and is divided into level strips. Curtains cross them in order, from the
// bottom of the picture to the top.
pub const strip_count = 96
pub const bottom_strip = 0
pub const top_strip = strip_count - 1

pub type Strip = Int where bottom_strip <= it <= top_strip

// A spring's pull, as a percentage of what it had when it left the factory.
pub const weakest_tension = 60
pub const factory_tension = 100
pub const strongest_tension = 140

pub type Tension = Int where weakest_tension <= it <= strongest_tension

// A curtain starts from rest, this many strips before it gets to the bottom strip.
const run_up = 5

// This is chosen so that a factory spring brings its curtain to the top strip in 12 ms.
const inertia = 144_000_000

// The time from a curtain's release until its edge gets to a strip. A steady pull gives a steady
// acceleration, so the distance grows with the square of the time.
pub fn time_to_reach(tension: Tension, strip: Strip) -> Int {
  claim 0 < result < 16_000

  (inertia * (run_up + strip) / tension).isqrt()
}

// How many strips above the bottom of the film the edge is, some time after its release. This is
// the same motion, for drawing a curtain between one strip and the next. It's scaled so that the
// edge enters the film as it gets to the bottom strip, and clears it as it gets to the top one.
pub fn edge_height(tension: Tension, since_release: Int) -> F64 {
  time = F64(max(since_release, 0))
  strips_passed = time * time * F64(tension) / F64(inertia) - F64(run_up)
  strips_passed * F64(strip_count) / F64(top_strip)
}

// Every other claim measures time by `time_to_reach`, so this pins it down in figures of its own.
// It's 1,200 × √(distance × 100 ÷ tension), rounded down to a whole microsecond.
pub proof fn accelerates_steadily(tension: Tension, strip: Strip) {
  spec time = time_to_reach(tension, strip)
  claim time * time * tension
    <= 1_200 * 1_200 * 100 * (strip + 5)
    < (time + 1) * (time + 1) * tension
}

pub proof fn never_turns_back(tension: Tension, lower: Strip, higher: Strip) {
  require lower <= higher
  claim time_to_reach(tension, lower) <= time_to_reach(tension, higher)
}

pub proof fn tighter_is_never_slower(weaker: Tension, stronger: Tension, strip: Strip) {
  require weaker <= stronger
  claim time_to_reach(stronger, strip) <= time_to_reach(weaker, strip)
}

// Even the weakest spring is less than a fifth of the longest delay behind the strongest.
pub proof fn never_far_behind(tension: Tension, other: Tension, strip: Strip) {
  claim time_to_reach(tension, strip) - time_to_reach(other, strip) < 6_400
}

// A curtain that's the quicker to one strip keeps at least that lead at every strip above it.
// That's only true of a lead that's large enough to outweigh the rounding to whole microseconds.
pub proof fn a_lead_only_grows(slower: Tension, quicker: Tension, lower: Strip, higher: Strip) {
  spec (slow_low, slow_high) = (time_to_reach(slower, lower), time_to_reach(slower, higher))
  spec (quick_low, quick_high) = (time_to_reach(quicker, lower), time_to_reach(quicker, higher))

  require lower < higher and slow_low - quick_low >= 1_000

  claim slow_high - quick_high >= slow_low - quick_low

  // Apart from rounding, both curtains' times grow in the same ratio from one strip to the other.
  square_grows_with_distance(slower, lower, higher)
  square_grows_with_distance(quicker, higher, lower)
  roots_compare(slow_low, slow_high + 1, quick_low + 1, quick_high, run_up + lower, run_up + higher)

  // And a strip takes much longer to cross than that rounding could hide.
  prove time_to_reach(quicker, lower + 1) >= quick_low + 20
  never_turns_back(quicker, lower + 1, higher)
  prove (slow_low - quick_low - 1) * (quick_high - quick_low - 1) >= quick_low + 1
}

// The square of a curtain's time is in proportion to its distance, apart from rounding.
proof fn square_grows_with_distance(tension: Tension, one: Strip, other: Strip) {
  spec (rounded_down, rounded_up) = (time_to_reach(tension, one), time_to_reach(tension, other) + 1)
  claim rounded_down * rounded_down * (run_up + other) < rounded_up * rounded_up * (run_up + one)

  spec (under, over) = (rounded_down * rounded_down, rounded_up * rounded_up)
  prove tension * under <= inertia * (run_up + one)

  // That was the time rounded down, and this is the one rounded up.
  prove inertia * (run_up + other) < tension * over

  // Multiplying each by the other's distance gives them a side in common.
  prove tension * (under * (run_up + other)) <= inertia * (run_up + one) * (run_up + other)
  prove inertia * (run_up + other) * (run_up + one) < tension * (over * (run_up + one))
}

// If a ÷ b is under √(near ÷ far), and c ÷ d is over it, then a ÷ b is under c ÷ d.
proof fn roots_compare(a: Int, b: Int, c: Int, d: Int, near: Int, far: Int) {
  require a > 0, b > 0, c > 0, d > 0, near > 0, far > 0
  require a * a * far < b * b * near, d * d * near < c * c * far
  claim a * d < b * c

  prove a * a * far * (d * d) < b * b * near * (d * d)
  prove d * d * near * (b * b) < c * c * far * (b * b)

  // Chaining those, and dividing by `far`, leaves the square of the claim.
  prove (a * d) * (a * d) < (b * c) * (b * c)
}
