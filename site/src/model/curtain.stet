// One curtain, pulled across the film by its spring. Times are in whole microseconds.

// The film is 24 mm high, and is divided into level strips. Curtains cross them in order, from the
// bottom of the picture to the top.
pub const strip_count = 96
pub const bottom_strip = 0
pub const top_strip = strip_count - 1

pub type Strip = Int where bottom_strip <= it <= top_strip

// A spring's pull, as a percentage of what it had when it left the factory.
pub const weakest_tension = 60
pub const factory_tension = 100
pub const strongest_tension = 140

pub type Tension = Int where weakest_tension <= it <= strongest_tension

// A curtain starts from rest, this many strips below the middle of the bottom strip.
const run_up = 5

// This is chosen so that a factory spring brings its curtain to the top strip in 12 ms.
const inertia = 144_000_000

// The time from a curtain's release until its edge passes the middle of a strip. A steady pull
// gives a steady acceleration, so the distance grows with the square of the time.
pub fn time_to_reach(tension: Tension, strip: Strip) -> Int {
  claim 0 < result < 16_000

  (inertia * (run_up + strip) / tension).isqrt()
}

// How many strips above the bottom of the film the edge is, some time after its release. This is
// the same motion, for drawing a curtain between one strip and the next.
pub fn edge_height(tension: Tension, since_release: Int) -> F64 {
  time = F64(max(since_release, 0))
  time * time * F64(tension) / F64(inertia) - F64(run_up) + 0.5
}

pub proof fn never_turns_back(tension: Tension, lower: Strip, higher: Strip) {
  require lower <= higher
  claim time_to_reach(tension, lower) <= time_to_reach(tension, higher)
}

pub proof fn tighter_is_never_slower(weaker: Tension, stronger: Tension, strip: Strip) {
  require weaker <= stronger
  claim time_to_reach(stronger, strip) <= time_to_reach(weaker, strip)
}
