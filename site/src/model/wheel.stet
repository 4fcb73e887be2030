// A wheel that rolls across the picture. Its lengths are in the frame's units.
import ./curtain { Strip }
import ./frame
import ./shutter { Shutter, stays_closed }

// In kilometers an hour, where a positive speed is to the right.
pub const fastest = 200

pub type RoadSpeed = Int where -fastest <= it <= fastest

// The wheel covers these strips exactly, and is 85 cm across in real life.
pub const lowest_strip = 8
pub const highest_strip = 75
pub const diameter = F64(highest_strip - lowest_strip + 1) * frame.strip_height
pub const radius = diameter / 2.0
pub const hub_y = frame.top_of(highest_strip) + radius

const hub_strip = (lowest_strip + highest_strip) / 2
const units_per_meter = diameter / 0.85

// A strip is drawn as the average of several instants, which are at most this far apart on the
// road.
const blur_step = 1.5
const most_instants = 16

// `turn` is in radians, clockwise.
pub data Pose { x: F64, turn: F64 }

// How much later the top of the wheel is recorded than the bottom, and what that does to it.
pub data Lean { lag: Int, centimeters: F64, degrees: F64 }

fn distance(speed: RoadSpeed, microseconds: F64) -> F64 {
  F64(speed) / 3.6 * units_per_meter * microseconds / 1_000_000.0
}

fn middle_of_exposure(shutter: Shutter, strip: Strip) -> Int {
  shutter.uncovered_at(strip) + shutter.exposure(strip) / 2
}

// The photographer's timing is perfect, so the hub is always recorded in the middle of the picture.
pub fn pose(shutter: Shutter, speed: RoadSpeed, moment: F64) -> Pose {
  rolled = distance(speed, moment - F64(middle_of_exposure(shutter, hub_strip)))
  Pose { x: frame.width / 2.0 + rolled, turn: rolled / radius }
}

// The poses that a strip has seen before this moment, spread evenly over the time that it was open.
pub fn poses_seen(shutter: Shutter, speed: RoadSpeed, strip: Strip, moment: Int) -> List<Pose> {
  open_for = F64(shutter.exposure_by(strip, moment))
  if open_for == 0.0 { return [] }
  count = (distance(speed, open_for).abs() / blur_step).ceil().to_int_clamped(1, most_instants)

  // A long blur would show as a row of separate wheels, so there each strip's instants are
  // staggered by the golden ratio.
  stagger = if count == most_instants { (F64(strip) * 0.618).floor_mod(1.0) } else { 0.5 }
  start = F64(shutter.uncovered_at(strip))
  List.filled_by(
    count,
    i => pose(shutter, speed, start + open_for * (F64(i) + stagger) / F64(count)),
  )
}

// Whether the slit closes before it has passed all of the wheel. A lean or a blur then means
// nothing.
pub fn is_cut_off(shutter: Shutter) -> Bool {
  claim result == (any strip in lowest_strip..=highest_strip { shutter.exposure(strip) == 0 })

  prove every strip in lowest_strip..=highest_strip {
    if shutter.exposure(strip) == 0 { shutter.exposure(highest_strip) == 0 }
  } by {
    stays_closed(shutter, strip, highest_strip)
  }

  shutter.exposure(highest_strip) == 0
}

pub fn lean(shutter: Shutter, speed: RoadSpeed) -> Lean {
  lag = middle_of_exposure(shutter, highest_strip) - middle_of_exposure(shutter, lowest_strip)
  shift = distance(speed, F64(lag)).abs()
  Lean {
    lag,
    centimeters: 100.0 * shift / units_per_meter,
    degrees: shift.atan2(diameter).to_degrees(),
  }
}

// How far the wheel rolls while the strip through its hub is open.
pub fn smear_centimeters(shutter: Shutter, speed: RoadSpeed) -> F64 {
  100.0 * distance(speed, F64(shutter.exposure(hub_strip))).abs() / units_per_meter
}
