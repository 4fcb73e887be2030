// One photograph: a shutter, and what it was pointed at.
import ./curtain { Strip }
import ./flash
import ./shutter { Shutter, lets_light_in }
import ./wheel { RoadSpeed }

// The parlor is dark, and has the moment of its flash, if one is fired.
pub type Subject = harbor | parlor(flash_at: Int?) | track(RoadSpeed)

pub data Shot { shutter: Shutter, subject: Subject }

// A timeline grows in steps, so that it holds still for most changes to a spring.
const shortest_timeline = 16_000
const timeline_step = 4_000

// The most that the parlor's own light gives a strip, as a share of a correct exposure.
const room_light = 0.08

pub fn Shot.flash_at(self) -> Int? {
  if @subject is :parlor(moment) { moment } else { none }
}

// Whether the room is lit at this moment. A flash takes no time, so no curtain moves during it.
pub fn Shot.is_flashing(self, moment: Int) -> Bool {
  claim result == (@subject == :parlor(moment))

  // A flash that isn't safe is never seen through a frame that's wholly open.
  claim if result and (every strip: Strip { lets_light_in(@shutter, strip, moment) }) {
    @subject is :parlor(some(fired)) and flash.is_safe(@shutter, fired)
  }

  @flash_at() == moment
}

// Whether the flash has lit a strip by this moment.
pub fn Shot.has_flashed(self, strip: Strip, moment: Int) -> Bool {
  claim result
    == (@subject is :parlor(some(fired))
      and fired <= moment
      and lets_light_in(@shutter, strip, fired))

  @flash_at() is some(fired) and fired <= moment and @shutter.state(strip, fired) == :open
}

// The last moment that's worth showing.
pub fn Shot.ends_at(self) -> Int {
  claim result >= @shutter.closed_at()
  claim if @flash_at() is some(fired) { result >= fired }

  last_event = max(@shutter.closed_at(), @flash_at() else 0)
  max(last_event, shortest_timeline).round_up(timeline_step)
}

// The light that a strip has had before this moment, where 1 is a correct exposure. The aperture is
// taken to be set for the delay, so a healthy shutter gives 1 at every speed.
pub fn Shot.light(self, strip: Strip, moment: Int) -> F64 {
  // In daylight, that's the strip's time so far as a share of the delay.
  spec time = @shutter.exposure_by(strip, moment)
  claim if @subject is not :parlor(_) { result == F64(time) / F64(@shutter.delay) }

  // In the parlor, it's all that's needed if the flash reached the strip. If not, the room's own
  // light can't be taken for the flash, however long the slit lingers.
  claim if @has_flashed(strip, moment) { result == 1.0 }
  claim if @subject is :parlor(_) and not @has_flashed(strip, moment) { 0.0 <= result <= 0.1 }

  if @has_flashed(strip, moment) { return 1.0 }
  share = F64(@shutter.exposure_by(strip, moment)) / F64(@shutter.delay)
  if @subject is :parlor(_) { room_light * min(share, 1.0) } else { share }
}

// The finished picture is lit by the flash from edge to edge exactly when that flash is called
// safe.
pub proof fn safe_flash_lights_it_all(shutter: Shutter, fired: Int, moment: Int) {
  require moment >= fired

  spec shot = Shot { shutter, subject: :parlor(fired) }
  claim flash.is_safe(shutter, fired) == (every strip: Strip { shot.has_flashed(strip, moment) })
  claim flash.is_safe(shutter, fired) == (every strip: Strip { shot.light(strip, moment) == 1.0 })
}
