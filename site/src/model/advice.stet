// Which of a camera's marked speeds can be trusted.
import ./camera { Camera }
import ./curtain { Strip }
import ./dial { Speed }
import ./flash { contact_moment }
import ./shutter { Shutter, lets_light_in }

pub type Lighting = daylight | flash

// A flash is taken to be timed by the camera.
pub fn is_good(shutter: Shutter, lighting: Lighting) -> Bool {
  claim if lighting == :daylight { result == is_within_a_fifth(shutter) }
  claim if lighting == :flash { result == is_open_at_contact(shutter) }

  match lighting {
    :daylight =>
      shutter.exposures().all(exposure => 5 * (exposure - shutter.delay).abs() < shutter.delay)
    :flash => flash.is_safe(shutter, contact_moment(shutter))
  }
}

// The fastest marked speed that's good, along with every slower one.
pub fn fastest_good_speed(camera: Camera, lighting: Lighting) -> Speed {
  // The advice never allows a speed that's bad, and never rules out one that's good.
  claim every speed: Speed {
    (speed.delay >= result.delay) == is_good(camera.at(speed.delay), lighting)
  }

  // However bad the springs are, 1/30 is good.
  var fastest = Speed.thirtieth
  for speed in Speed.all.reversed() {
    if not is_good(camera.at(speed.delay), lighting) { break }
    fastest = speed
  }

  fastest
}

pub spec fn is_within_a_fifth(shutter: Shutter) -> Bool {
  every strip: Strip {
    4 * shutter.delay < 5 * shutter.exposure(strip) < 6 * shutter.delay
  }
}

// Whether the whole frame is open as the first curtain gets to the top strip.
pub spec fn is_open_at_contact(shutter: Shutter) -> Bool {
  every strip: Strip { lets_light_in(shutter, strip, shutter.uncovered_at(95)) }
}
