// How figures and findings are put into words.
import ./model/advice { fastest_good_speed, shortest_flash_delay }
import ./model/camera { Camera }
import ./model/curtain { Strip, Tension, factory_tension, strip_count, top_strip }
import ./model/diagnosis { diagnose }
import ./model/dial { mark_at, x_delay }
import ./model/flash
import ./model/shutter { Delay, Shutter, lets_light_in }
import ./model/wheel { RoadSpeed }

// The space is one that never ends a line.
pub fn microseconds(time: Int) -> Text { "{time.with_commas()}\u{a0}µs" }

fn strips(count: Int) -> Text { count.with_noun("strip", "strips") }

// Joins two or more items, as in "a, b and c".
pub fn listed(items: [Text]) -> Text {
  require items.size >= 2

  last = items.size - 1
  "{items[..last].join(", ")} and {items[last]}"
}

// What the curtains are doing at this moment.
pub fn progress(shutter: Shutter, moment: Int) -> Text {
  claim (result == "The whole frame is open, and neither curtain is in the way.")
    == (every strip: Strip { lets_light_in(shutter, strip, moment) })

  band = flash.band(shutter, moment)
  if band.behind_first == strip_count {
    return "The film is in the dark, behind the first curtain."
  }

  if band.behind_second == strip_count {
    return "It’s over. The second curtain has covered the film."
  }

  if band.lit == strip_count {
    return "The whole frame is open, and neither curtain is in the way."
  }

  if band.behind_second == 0 {
    return "The first curtain has uncovered {strips(band.lit)} so far."
  }

  if band.behind_first == 0 {
    return "The second curtain has {strips(band.lit)} left to cover."
  }

  "Both curtains are crossing the film. Light gets in only through the slit between them, "
    + "which is {strips(band.lit)} wide."
}

pub fn finding(shutter: Shutter) -> Text {
  top = shutter.exposure(top_strip)
  shortfall = "The top strip gets {microseconds(top)} in place of {shutter.delay.with_commas()}."
  match diagnose(shutter) {
    :even => "An even picture. Every strip gets exactly {microseconds(shutter.delay)}."
    :passable => "Nobody would notice. {shortfall}"
    :dark_top => "A dark edge: the second curtain is gaining on the first. {shortfall}"
    :pale_top => "A washed-out edge: the second curtain is falling behind. {shortfall}"
    :blank(count) => "The second curtain catches the first, and the slit closes. That leaves {strips(count)} with no light at all."
  }
}

pub fn short_finding(shutter: Shutter) -> Text {
  match diagnose(shutter) {
    :even => "even"
    :passable => "looks fine"
    :dark_top => "dark top"
    :pale_top => "pale top"
    :blank(_) => "slit closes"
  }
}

pub table Verdict | text: Str  | is_good: Bool {
  passed          | "Pass"     | true
  failed          | "Fail"     | false
  safe            | "Safe"     | true
  not_safe        | "Not safe" | false
}

pub fn daylight_verdict(shutter: Shutter) -> Verdict {
  claim result.text == (if advice.is_within_a_fifth(shutter) { "Pass" } else { "Fail" })
  claim result.is_good == advice.is_within_a_fifth(shutter)

  if advice.is_good(shutter, :daylight) { :passed } else { :failed }
}

pub fn flash_verdict(shutter: Shutter, fired: Int) -> Verdict {
  claim (result.text == "Safe") == (every strip: Strip { lets_light_in(shutter, strip, fired) })
  claim result.text == "Safe" or result.text == "Not safe"
  claim result.is_good == (result.text == "Safe")

  if flash.is_safe(shutter, fired) { :safe } else { :not_safe }
}

// The verdict on a flash that the camera times.
pub fn contact_verdict(shutter: Shutter) -> Verdict {
  claim result.text == (if advice.is_open_at_contact(shutter) { "Safe" } else { "Not safe" })
  claim result.is_good == advice.is_open_at_contact(shutter)

  flash_verdict(shutter, flash.contact_moment(shutter))
}

pub fn flash_finding(shutter: Shutter, fired: Int) -> Text {
  band = flash.band(shutter, fired)
  var sentences: List<Text> = [
    "At {microseconds(fired)} the flash lit {band.lit} of {strip_count} strips.",
  ]
  if band.behind_first > 0 {
    sentences.push("The first curtain still hid {band.behind_first}.")
  }

  if band.behind_second > 0 {
    sentences.push("The second curtain had covered {band.behind_second}.")
  }

  if band.behind_both > 0 { sentences.push("They overlapped on {band.behind_both}.") }

  sentences.join(" ")
}

pub fn flash_chance(shutter: Shutter) -> Text {
  window =
    flash.safe_window(shutter) else return "With these settings, the whole frame is never open."
  "The whole frame is open from {window.from.with_commas()} until {microseconds(window.until)}."
}

// What to add to a flash's finding while the dial is at X.
pub fn x_remark(shutter: Shutter) -> Str? {
  claim (result is none) == (shutter.delay != 10_000)

  // X is called safe just when the camera's own flash would find the whole frame open.
  claim (result == "This is X, the safe speed for flash.")
    == (shutter.delay == 10_000 and advice.is_open_at_contact(shutter))

  if shutter.delay != x_delay { return none }
  if contact_verdict(shutter).is_good { return "This is X, the safe speed for flash." }
  "This is X, too fast for these springs."
}

fn direction(speed: RoadSpeed) -> Str {
  if speed < 0 { "left" } else { "right" }
}

pub fn road_speed(speed: RoadSpeed) -> Text {
  if speed == 0 { "standing still" } else { "{speed.abs()} km/h to the {direction(speed)}" }
}

pub fn wheel_finding(shutter: Shutter, speed: RoadSpeed) -> Text {
  if wheel.is_cut_off(shutter) {
    return "The slit closes before it gets to the top of the wheel. Match the springs to see it all."
  }

  lean = wheel.lean(shutter, speed)
  lag = "The top of the wheel is recorded {microseconds(lean.lag)} after the bottom."
  if speed == 0 { return "{lag} It hasn’t moved, so it comes out round." }
  "{lag} By then it has rolled {lean.centimeters.to_fixed(0)} cm, "
    + "so it leans {lean.degrees.to_fixed(0)}° to the {direction(speed)}."
}

pub fn smear(shutter: Shutter, speed: RoadSpeed) -> Text {
  // A blur is given just when all of the wheel is in the picture.
  claim result.ends_with(" blur")
    == (every strip in wheel.lowest_strip..=wheel.highest_strip { shutter.exposure(strip) > 0 })

  if wheel.is_cut_off(shutter) { return "slit closes" }
  "{wheel.smear_centimeters(shutter, speed).to_fixed(0)} cm blur"
}

// How far an exposure is from the delay, to the nearest tenth of a stop.
pub fn stops(exposure: Int, delay: Delay) -> Text {
  if exposure == 0 { return "no light" }
  tenths = (10.0 * (F64(exposure) / F64(delay)).log2()).round()
  sign = if tenths < 0.0 { "−" } else if tenths > 0.0 { "+" } else { "" }
  "{sign}{(tenths.abs() / 10.0).to_fixed(1)}"
}

pub fn condition(tension: Tension) -> Str {
  if tension == factory_tension { return "as new" }
  if tension < factory_tension { "tired" } else { "overwound" }
}

pub fn speeds_to_use(camera: Camera) -> Text {
  "In daylight, use {fastest_good_speed(camera, :daylight).mark} or slower. "
    + "With flash, use {mark_at(shortest_flash_delay(camera))} or slower."
}
