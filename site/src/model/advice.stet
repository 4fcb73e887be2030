// Which of a camera's marked speeds can be trusted.
import ./camera { Camera }
import ./curtain { Strip }
import ./dial { Speed, x_delay }
import ./flash { contact_moment }
import ./shutter { Delay, Shutter, lets_light_in }

pub type Lighting = daylight | flash

// A flash is taken to be timed by the camera.
pub fn is_good(shutter: Shutter, lighting: Lighting) -> Bool {
  claim if lighting == :daylight { result == is_within_a_fifth(shutter) }
  claim if lighting == :flash { result == is_open_at_contact(shutter) }

  match lighting {
    :daylight =>
      shutter.exposures().all(exposure => 5 * (exposure - shutter.delay).abs() < shutter.delay)
    :flash => flash.is_safe(shutter, contact_moment(shutter))
  }
}

// The fastest marked speed that's good, along with every slower one.
pub fn fastest_good_speed(camera: Camera, lighting: Lighting) -> Speed {
  // The advice never allows a speed that's bad, and never rules out one that's good.
  claim every speed: Speed {
    (speed.delay >= result.delay) == is_good(camera.at(speed.delay), lighting)
  }

  // This is why the search always finds one.
  proof slowest_speed_is_good(camera, lighting)
  fastest = Speed.all.first_where(speed => is_good(camera.at(speed.delay), lighting))
    else panic("1/30 is always good")

  prove every speed: Speed {
    if speed.delay >= fastest.delay { is_good(camera.at(speed.delay), lighting) }
  } by {
    if speed.delay >= fastest.delay {
      slower_is_no_worse(camera, lighting, fastest.delay, speed.delay)
    }
  }

  fastest
}

// The same for flash, but with X on the dial as well as the marked speeds.
pub fn shortest_flash_delay(camera: Camera) -> Delay {
  // X takes the place of 1/60, but only on a camera that's safe at X.
  spec marked = fastest_good_speed(camera, :flash)
  claim result
    == (if marked == :sixtieth and is_open_at_contact(camera.at(10_000)) {
      10_000
    } else {
      marked.delay
    })

  // Nobody who follows the advice gets a black bar, and no safe speed is ruled out.
  claim every delay: Delay {
    if delay >= result { is_open_at_contact(camera.at(delay)) }
  }

  claim every speed: Speed {
    if is_open_at_contact(camera.at(speed.delay)) { speed.delay >= result }
  }

  claim if is_open_at_contact(camera.at(10_000)) { 10_000 >= result }

  without_x = fastest_good_speed(camera, :flash).delay
  if is_good(camera.at(x_delay), :flash) { min(x_delay, without_x) } else { without_x }
}

// However bad the springs are, there's always a speed to advise.
pub proof fn slowest_speed_is_good(camera: Camera, lighting: Lighting) {
  claim is_good(camera.at(32_000), lighting)

  prove every strip: Strip { (camera.at(32_000).exposure(strip) - 32_000).abs() < 6_400 } by {
    curtain.never_far_behind(camera.first_tension, camera.second_tension, strip)
    curtain.never_far_behind(camera.second_tension, camera.first_tension, strip)
  }
}

proof fn slower_is_no_worse(camera: Camera, lighting: Lighting, shorter: Delay, longer: Delay) {
  require shorter <= longer and is_good(camera.at(shorter), lighting)
  claim is_good(camera.at(longer), lighting)
}

pub spec fn is_within_a_fifth(shutter: Shutter) -> Bool {
  every strip: Strip {
    4 * shutter.delay < 5 * shutter.exposure(strip) < 6 * shutter.delay
  }
}

// Whether the whole frame is open as the first curtain gets to the top strip.
pub spec fn is_open_at_contact(shutter: Shutter) -> Bool {
  every strip: Strip { lets_light_in(shutter, strip, shutter.uncovered_at(95)) }
}
