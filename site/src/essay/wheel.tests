import test_tabs { BrowserTab, wait }
import ../helpers/benches { clock, finding, part, set_springs, slider, text_of }
import ../helpers/pictures { color, open_painted, sky }

with test_tabs

const print = part("wheel", ".print canvas")
const sheet_settles_in = 200ms

// Nothing else at the track is nearly as dark as the tire.
fn is_tire(tab: BrowserTab, x: F64, y: F64, canvas: Str = print) -> Bool {
  (red, green, blue) = color(tab, canvas, x, y)
  red + green + blue < 130
}

fn open_at(speed: Int) -> BrowserTab {
  tab = open_painted()
  tab.type(slider("wheel", "Wheel"), "{speed}")
  expect color(tab, print, 5.0, 5.0) == sky
  wait(sheet_settles_in)
  tab
}

test "the wheel leans the way that it rolls" {
  tab = open_at(180)
  expect finding(tab, "wheel")
    == "The top of the wheel is recorded 6,407 µs after the bottom. By then it has rolled 32 cm, so it leans 21° to the right."

  // At ten units a millisecond, the top of the tire is 26 units past the hub, and the bottom is 38
  // short.
  expect [216.0, 144.0].map(x => is_tire(tab, x, 53.75)) == [true, false]
  expect [216.0, 144.0].map(x => is_tire(tab, x, 216.25)) == [false, true]

  tab.type(slider("wheel", "Wheel"), "-180")
  expect finding(tab, "wheel").ends_with("so it leans 21° to the left.")
  expect [216.0, 144.0].map(x => is_tire(tab, x, 53.75)) == [false, true]
}

test "the upper spoke has turned forward by the time that it's recorded" {
  tab = open_at(180)

  // At this height the hub has rolled on to 192, and the turn carries the yellow spoke 5 further.
  expect color(tab, print, 197.0, 98.75).0 > 200 and color(tab, print, 187.0, 98.75).0 < 160
}

test "a wheel that stands still comes out round" {
  tab = open_at(0)
  expect finding(tab, "wheel").ends_with("It hasn’t moved, so it comes out round.")
  expect [(180.0, 53.0), (180.0, 217.0), (98.0, 135.0), (262.0, 135.0)].all(
    ((x, y)) => is_tire(tab, x, y)
  )
  expect not is_tire(tab, 216.0, 53.75)
}

test "inside the camera, the wheel and its ghost are where it is at that moment" {
  tab = open_at(180)
  tab.type(slider("wheel", "Time"), "9638")
  for drawn in [".wheel image", ".ghost-wheel image"] {
    expect tab.attribute(part("wheel", drawn), "transform") == "translate(190.0 135) rotate(6.7)"
  }
}

test "tired springs add to the lean, unless the slit closes" {
  tab = open_at(180)
  tab.type(slider("wheel", "First spring"), "64")
  expect finding(tab, "wheel")
    .starts_with("The slit closes before it gets to the top of the wheel.")
  tab.type(slider("wheel", "Second spring"), "64")
  expect finding(tab, "wheel").ends_with("it has rolled 40 cm, so it leans 25° to the right.")
}

test "the weakest springs and the fastest wheel give a longer shot and a steeper lean" {
  tab = open_at(-200)
  set_springs(tab, "wheel", 60, 60)
  expect clock(tab, "wheel") == "20,000 µs"
  expect finding(tab, "wheel")
    == "The top of the wheel is recorded 8,271 µs after the bottom. By then it has rolled 46 cm, so it leans 28° to the left."
}

test "a slower speed blurs the wheel without straightening it" {
  tab = open_at(180)
  expect text_of(tab, "wheel", ".sheet span span")
    == "5 cm blur | 10 cm blur | 20 cm blur | 40 cm blur | 80 cm blur | 160 cm blur"
  tab.click("1/30, 160 cm blur")
  expect finding(tab, "wheel").ends_with("so it leans 21° to the right.")
  expect not is_tire(tab, 216.0, 53.75) and color(tab, print, 216.0, 53.75) != sky
}

test "the wheel leans on the contact sheet too" {
  tab = open_at(180)
  frame = part("wheel", "canvas[aria-label='At 1/1000']")
  expect [216.0, 144.0].map(x => is_tire(tab, x, 53.75, canvas: frame)) == [true, false]
  expect [216.0, 144.0].map(x => is_tire(tab, x, 216.25, canvas: frame)) == [false, true]
}

test "a frame in which the top of the wheel gets no light says that the slit closes" {
  tab = open_at(160)
  set_springs(tab, "wheel", 60, 140)
  wait(sheet_settles_in)
  expect text_of(tab, "wheel", ".sheet span span")
    == "slit closes | slit closes | slit closes | 19 cm blur | 55 cm blur | 126 cm blur"

  // Here the slit closes too, but above the wheel. The hub gets 311 µs.
  set_springs(tab, "wheel", 85, 100)
  wait(sheet_settles_in)
  expect tab.is_visible("1/1000, 1 cm blur")
}

test "a frame that hasn't been painted again keeps the blur of the wheel that it shows" {
  tab = open_at(180)
  tab.type(slider("wheel", "Wheel"), "0")
  expect tab.is_visible("1/30, 160 cm blur")
  wait(sheet_settles_in)
  expect tab.is_visible("1/30, 0 cm blur")
}
