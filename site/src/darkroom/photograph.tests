// These read all 96 strips of a picture, and compare them with a plain account of the shutter that
// shares no code with the model.
import test_tabs { BrowserTab, TestColor, wait }
import ../helpers/benches { part, set_delay, set_springs, slider, text_of }
import ../helpers/pictures { open_painted, strip_colors }

with test_tabs

data Camera { first: Int, second: Int, delay: Int }

// The time that a curtain takes to get to a strip.
fn travel(tension: Int, strip: Int) -> Int {
  (1_200.0 * (F64(strip + 5) * 100.0 / F64(tension)).sqrt() + 1e-6).floor()
    .to_int_clamped(0, 99_999)
}

fn Camera.opens(self, strip: Int) -> Int { travel(@first, strip) }

fn Camera.shuts(self, strip: Int) -> Int { @delay + travel(@second, strip) }

fn Camera.open_strips(self, moment: Int) -> List<Bool> {
  List.filled_by(96, strip => @opens(strip) <= moment < @shuts(strip))
}

fn set_up(tab: BrowserTab, lesson: Str, camera: Camera) {
  set_springs(tab, lesson, camera.first, camera.second)
  set_delay(tab, lesson, camera.delay)
}

// Takes the two sides of a picture in turn.
fn margin(strip: Int) -> F64 {
  if strip % 2 == 0 { 5.0 } else { 355.0 }
}

// In its margins, the parlor's darkest color adds up to 286 under the flash. Its brightest stays
// under 100 without it.
fn lit_strips(tab: BrowserTab, canvas: Str) -> List<Bool> {
  strip_colors(tab, canvas, margin).map(found => found.r + found.g + found.b > 250)
}

test "a flash picture is lit on just the strips that were open, and is safe if that's all of them" {
  set_time_limit(120s)
  tab = open_painted()
  healthy = Camera { first: 100, second: 100, delay: 16_000 }
  for (camera, fired, verdict) in [
    (healthy, 11_999, "Not safe."),
    (healthy, 12_000, "Safe."),
    (healthy, 18_682, "Safe."),
    (healthy, 18_683, "Not safe."),
    (Camera { first: 127, second: 100, delay: 8_000 }, 10_660, "Safe."),
    (Camera { first: 80, second: 90, delay: 2_000 }, 9_000, "Not safe."),
    (Camera { first: 70, second: 100, delay: 1_000 }, 10_000, "Not safe."),
    (Camera { first: 140, second: 60, delay: 1_000 }, 4_000, "Not safe."),
  ] {
    set_up(tab, "flash", camera)
    tab.type(slider("flash", "Time"), "{fired}")
    tab.press_in("Fire the flash now", "enter")
    tab.press_in(slider("flash", "Time"), "end")
    lit = lit_strips(tab, part("flash", ".print canvas"))
    expect lit == camera.open_strips(fired)
    expect text_of(tab, "flash", ".finding b") == verdict
    expect lit.has(false) == (verdict == "Not safe.")
  }
}

test "a frame on the contact sheet is captioned safe just when it has no dark strip" {
  set_time_limit(120s)
  tab = open_painted()
  set_springs(tab, "flash", 127, 100)
  wait(1s)
  for index, mark in ["1/1000", "1/500", "1/250", "1/125", "1/60", "1/30"] {
    camera = Camera { first: 127, second: 100, delay: 1_000 << index }
    lit = lit_strips(tab, part("flash", "canvas[aria-label='At {mark}']"))
    expect lit == camera.open_strips(camera.opens(95))
    expect tab.is_visible("{mark}, {if lit.has(false) { "Not safe" } else { "Safe" }}")
  }
}

// One of the scene's colors, as film shows it after this share of a correct exposure.
fn developed(scene: Int, white: Int, light: F64) -> F64 {
  if light <= 1.0 { return F64(scene) * (1.0 - (1.0 - light).pow(1.6)) }
  F64(scene) + F64(white - scene) * (1.0 - 1.0 / (light * light)).pow(2.2)
}

// The browser rounds both a shade's opacity and the blend to one of 256 levels.
fn is_developed(found: TestColor, scene: TestColor, light: F64) -> Bool {
  [(found.r, scene.r, 255), (found.g, scene.g, 252), (found.b, scene.b, 244)].all(
    ((level, was, white)) => (F64(level) - developed(was, white, light)).abs() <= 1.5
  )
}

test "in daylight, every strip is as dark or as pale as its own time makes it" {
  set_time_limit(120s)
  tab = open_painted()
  print = part("springs", ".print canvas")
  set_springs(tab, "springs", 100, 100)
  scene = strip_colors(tab, print, margin)
  expect scene.all(found => found.r + found.g + found.b > 150)

  for (camera, moment) in [
    (Camera { first: 87, second: 100, delay: 1_000 }, 16_000),
    (Camera { first: 140, second: 60, delay: 1_000 }, 20_000),
    (Camera { first: 70, second: 100, delay: 1_000 }, 16_000),
    (Camera { first: 110, second: 90, delay: 4_000 }, 11_500),
  ] {
    set_up(tab, "springs", camera)
    tab.type(slider("springs", "Time"), "{moment}")
    for strip, found in strip_colors(tab, print, margin) {
      time = max(min(moment, camera.shuts(strip)) - camera.opens(strip), 0)
      expect is_developed(found, scene[strip], F64(time) / F64(camera.delay))
    }
  }
}

test "a frame that's captioned safe has no dark strip while a slider is still moving" {
  set_time_limit(120s)
  tab = open_painted()
  set_springs(tab, "flash", 60, 100)
  wait(1s)
  for first in 70..=130 by 10 {
    tab.type(slider("flash", "First spring"), "{first}")
    wait(30ms)
  }

  expect tab.is_visible("1/125, Safe")
  expect not lit_strips(tab, part("flash", "canvas[aria-label='At 1/125']")).has(false)
}
