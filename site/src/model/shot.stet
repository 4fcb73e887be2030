// One photograph: a shutter, and what it was pointed at.
import ./shutter { Shutter }

pub type Subject = harbor

pub data Shot { shutter: Shutter, subject: Subject }

// A timeline grows in steps, so that it holds still for most changes to a spring.
const shortest_timeline = 16_000
const timeline_step = 4_000

// The last moment that's worth showing.
pub fn Shot.ends_at(self) -> Int {
  claim result >= @shutter.closed_at()

  max(@shutter.closed_at(), shortest_timeline).round_up(timeline_step)
}
