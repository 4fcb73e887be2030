import test_tabs { BrowserTab, TestColor, css, open_tab, wait }
import ../helpers/benches {
  button, clock, finding, flashes_seen, is_room_lit, part, set_delay, set_springs, settings, slider,
  text_of,
}
import ../helpers/pictures { becomes_color, color, strip_colors }

with test_tabs

const print = part("flash", ".print canvas")
const wallpaper = (160, 190, 160)

fn fire_at(tab: BrowserTab, moment: Int) {
  tab.type(slider("flash", "Time"), "{moment}")
  tab.click("Fire the flash now")
}

// Whether the wallpaper at the left of the picture is lit, at a strip that's at least 29.
fn is_lit(tab: BrowserTab, strip: Int) -> Bool {
  color(tab, print, 5.0, 240.0 - 2.5 * (F64(strip) + 0.5)) == wallpaper
}

test "a flash in mid-travel lights just the band between the curtains" {
  tab = open_tab("/")
  expect finding(tab, "flash")
    == "The room is dark. Choose your moment, and fire. With these settings, the whole frame is never open."
  expect tab.count(part("flash", ".gloom")) == 1

  // At 11,500 µs the first curtain has passed strip 86, and the second has passed strip 34.
  fire_at(tab, 11_500)
  expect finding(tab, "flash").starts_with(
    "Not safe. At 11,500 µs the flash lit 52 of 96 strips. The first curtain still hid 9. The second curtain had covered 35."
  )
  expect tab.count(part("flash", ".gloom")) == 0
  expect becomes_color(tab, print, 5.0, 100.0, wallpaper)
  expect [34, 35, 86, 87].map(strip => is_lit(tab, strip)) == [false, true, true, false]

  tab.type(slider("flash", "Time"), "16000")
  expect [34, 35, 86, 87].map(strip => is_lit(tab, strip)) == [false, true, true, false]
  tab.type(slider("flash", "Time"), "11499")
  expect not is_lit(tab, 50)
}

test "each curtain's count is all the strips that it's over, and any overlap is told" {
  tab = open_tab("/")
  fire_at(tab, 10_000)
  expect finding(tab, "flash")
    == "Not safe. At 10,000 µs the flash lit 44 of 96 strips. The first curtain still hid 31. The second curtain had covered 21. With these settings, the whole frame is never open."

  set_springs(tab, "flash", 70, 100)
  set_delay(tab, "flash", 1_000)
  expect finding(tab, "flash")
    == "Not safe. At 10,000 µs the flash lit 0 of 96 strips. The first curtain still hid 52. The second curtain had covered 52. They overlapped on 8. With these settings, the whole frame is never open."

  fire_at(tab, 14_000)
  expect finding(tab, "flash")
    .contains("still hid 5. The second curtain had covered 96. They overlapped on 5. With")
}

test "the flash is safe from the first microsecond of the window to the last, and no longer" {
  tab = open_tab("/")
  set_delay(tab, "flash", 16_000)
  expect finding(tab, "flash").ends_with("The whole frame is open from 12,000 until 18,683 µs.")
  window = part("flash", ".safe-window")
  expect tab.attribute(window, "x") == "12000" and tab.attribute(window, "width") == "6683"

  for (moment, verdict) in [
    (11_999, "Not safe."), (12_000, "Safe."), (18_682, "Safe."), (18_683, "Not safe."),
  ] {
    fire_at(tab, moment)
    expect text_of(tab, "flash", ".finding b") == verdict
    expect tab.is_visible(part("flash", ".finding .good")) == (verdict == "Safe.")
    expect tab.attribute(part("flash", ".fired"), "d") == "M {moment} 0 V 96"
  }
}

test "firing while the shot plays freezes it at the flash" {
  set_time_limit(120s)
  tab = open_tab("/")
  tab.set_frame_rate(10)
  tab.click(button("flash", "Play on"))
  wait(500ms)
  tab.click("Fire the flash now")
  wait(500ms)
  frozen_at = clock(tab, "flash")
  expect frozen_at != "10,000 µs" and finding(tab, "flash").starts_with("Not safe. At {frozen_at} ")
}

test "a safe flash is judged again when the shutter changes, and stays on the timeline" {
  tab = open_tab("/")
  set_delay(tab, "flash", 32_000)
  fire_at(tab, 30_000)
  expect finding(tab, "flash")
    .starts_with("Safe. At 30,000 µs the flash lit 96 of 96 strips. The whole")

  set_delay(tab, "flash", 1_000)
  expect finding(tab, "flash").starts_with("Not safe. At 30,000 µs the flash lit 0 of 96 strips.")
  expect tab.attribute(slider("flash", "Time"), "max") == "32000"
}

test "the camera's contact follows the first curtain" {
  tab = open_tab("/")
  tab.click("Let the camera time it")
  expect finding(tab, "flash").starts_with("Not safe. At 12,000 µs the flash lit 56 of 96 strips.")

  tab.type(slider("flash", "First spring"), "64")
  expect clock(tab, "flash") == "15,000 µs"
  expect finding(tab, "flash").starts_with("Not safe. At 15,000 µs the flash lit 16 of 96 strips.")
  expect becomes_color(tab, print, 5.0, 1.0, wallpaper)
}

test "the contact sheet says which speeds are safe, and takes the chosen picture" {
  tab = open_tab("/")
  expect text_of(tab, "flash", ".sheet button")
    == "1/1000 Not safe | 1/500 Not safe | 1/250 Not safe | 1/125 Not safe | 1/60 Safe | 1/30 Safe"
  tab.click("1/60, Safe")
  expect finding(tab, "flash").starts_with("Safe. At 12,000 µs")

  // A first curtain that lands by 10,683 µs is in time for 1/125.
  tab.type(slider("flash", "First spring"), "127")
  expect tab.is_visible("1/125, Safe")
}

test "a flash that's too early is over before the frame is open" {
  tab = open_tab("/")
  set_delay(tab, "flash", 16_000)
  fire_at(tab, 11_900)
  expect finding(tab, "flash").starts_with("Not safe.")
  for moment in [12_050, 12_000, 11_901, 11_900, 11_899, 0, 28_000] {
    tab.type(slider("flash", "Time"), "{moment}")
    expect is_room_lit(tab, "flash") == (moment == 11_900)
  }
}

test "a played shot waits at the flash, and then goes on" {
  set_time_limit(120s)
  tab = open_tab("/")
  fire_at(tab, 11_901)
  seen = flashes_seen(tab, "flash", 11_000)
  expect seen.size >= 2 and seen.all(shown => shown == "11,901 µs")
  expect (tab.value(slider("flash", "Time")).to_int() else 0) > 13_000
}

test "when the camera times a safe flash, the first curtain is drawn clear of the film" {
  tab = open_tab("/")
  tab.click("1/60, Safe")
  expect finding(tab, "flash").starts_with("Safe. At 12,000 µs") and is_room_lit(tab, "flash")

  // The cloth is above its edge, and the top of the film is 14 units down.
  expect tab.attribute(part("flash", ".curtain.first"), "transform") == "translate(0 14.0)"
}

const safe_at_x = "Safe. At 12,000 µs the flash lit 96 of 96 strips. The whole frame is open from 12,000 until 12,683 µs. This is X, the safe speed for flash."

test "the finding names X just while the delay is 10,000 µs, however it got there" {
  tab = open_tab("/")
  expect text_of(tab, "flash", ".prose p")
    .ends_with("X between them, painted red, with a delay of 10,000 µs.")
  tab.click("Set the dial to X")
  expect settings(tab, "flash") == "100% | 100% | 10,000 µs · 1/100 s"
    and finding(tab, "flash") == safe_at_x

  set_delay(tab, "flash", 16_000)
  expect finding(tab, "flash").ends_with("until 18,683 µs.")
  for delay in [16_000, 11_200, 8_800] {
    set_delay(tab, "flash", delay)
    expect not finding(tab, "flash").contains("X")
  }

  set_delay(tab, "flash", 10_000)
  expect finding(tab, "flash") == safe_at_x and tab.count(part("flash", ".sheet button")) == 6
}

test "setting the dial to X changes no spring, and no other bench" {
  tab = open_tab("/")
  others = ["slit", "springs", "wheel", "mystery", "tester"]
  at_first = others.map(lesson => tab.texts(css("#{lesson}")))
  set_springs(tab, "flash", 110, 80)
  tab.click("Set the dial to X")
  expect settings(tab, "flash") == "110% | 80% | 10,000 µs · 1/100 s"
  expect finding(tab, "flash")
    == "Safe. At 11,441 µs the flash lit 96 of 96 strips. The whole frame is open from 11,441 until 13,000 µs. This is X, the safe speed for flash."
  expect others.map(lesson => tab.texts(css("#{lesson}"))) == at_first
}

// Every strip's color, up the middle of a picture whose top is lit.
fn picture(tab: BrowserTab) -> List<TestColor> {
  expect becomes_color(tab, print, 5.0, 1.0, wallpaper)
  strip_colors(tab, print, _ => 180.0)
}

test "the button lights the whole cat, as sliding to X and letting the camera time it does" {
  set_time_limit(120s)
  slid = open_tab("/")
  set_delay(slid, "flash", 10_000)
  slid.click("Let the camera time it")

  pressed = open_tab("/")
  fire_at(pressed, 5_000)
  pressed.click("Set the dial to X")
  expect picture(pressed) == picture(slid)
  expect pressed.texts(css("#flash")) == slid.texts(css("#flash"))

  slid.click("1/60, Safe")
  expect picture(pressed) == picture(slid)
}

test "X is still the safe speed before a flash, and after one that's mistimed by hand" {
  tab = open_tab("/")
  set_delay(tab, "flash", 10_000)
  ending = "until 12,683 µs. This is X, the safe speed for flash."
  expect finding(tab, "flash").starts_with("The room is dark.")
    and finding(tab, "flash").ends_with(ending)
  fire_at(tab, 12_683)
  expect finding(tab, "flash").starts_with("Not safe.") and finding(tab, "flash").ends_with(ending)
}

test "X isn't called safe with springs that never open the whole frame there" {
  tab = open_tab("/")
  set_springs(tab, "flash", 89, 100)
  tab.click("Set the dial to X")
  expect finding(tab, "flash")
    == "Not safe. At 12,719 µs the flash lit 95 of 96 strips. The second curtain had covered 1. With these settings, the whole frame is never open. This is X, too fast for these springs."
  set_springs(tab, "flash", 90, 100)
  expect finding(tab, "flash")
    .ends_with("from 12,649 until 12,683 µs. This is X, the safe speed for flash.")
}

test "X is too fast for the weakest springs, even though they match" {
  tab = open_tab("/?first=60&second=60")
  set_springs(tab, "flash", 60, 60)
  tab.click("Set the dial to X")
  expect finding(tab, "flash")
    == "Not safe. At 15,491 µs the flash lit 88 of 96 strips. The second curtain had covered 8. With these settings, the whole frame is never open. This is X, too fast for these springs."
}

test "the delay slider holds still as it passes X, even under the longest finding" {
  set_time_limit(120s)
  tab = open_tab("/")
  delay = slider("flash", "Delay")
  set_springs(tab, "flash", 60, 140)
  fire_at(tab, 14_000)
  for width in [390, 1024, 1280] {
    tab.resize(width, 800)
    set_delay(tab, "flash", 32_000)
    place = tab.bounding_box(delay)
    set_delay(tab, "flash", 10_000)
    expect tab.bounding_box(delay) == place
  }
}
