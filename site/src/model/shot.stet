// One photograph: a shutter, and what it was pointed at.
import ./curtain { Strip }
import ./shutter { Shutter }

pub type Subject = harbor

pub data Shot { shutter: Shutter, subject: Subject }

// A timeline grows in steps, so that it holds still for most changes to a spring.
const shortest_timeline = 16_000
const timeline_step = 4_000

// The last moment that's worth showing.
pub fn Shot.ends_at(self) -> Int {
  claim result >= @shutter.closed_at()

  max(@shutter.closed_at(), shortest_timeline).round_up(timeline_step)
}

// The light that a strip has had before this moment, where 1 is a correct exposure. The aperture is
// taken to be set for the delay, so a healthy shutter gives 1 at every speed.
pub fn Shot.light(self, strip: Strip, moment: Int) -> F64 {
  F64(@shutter.exposure_by(strip, moment)) / F64(@shutter.delay)
}
