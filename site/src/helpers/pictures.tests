// Ways to wait for the pictures, and to read their pixels.
import test_tabs { BrowserTab, TestColor, becomes_true, css, open_tab }

// These are the colors in harbor.svg, and of film that got no light.
pub const sky = (120, 170, 200)
pub const sea = (35, 89, 116)
pub const black = (0, 0, 0)

// The color of a picture at a point, in the frame's units of 360 by 240.
pub fn color(tab: BrowserTab, canvas: Str, x: F64, y: F64) -> (Int, Int, Int) {
  scale = tab.bounding_box(canvas).width / 360.0
  found = tab.color_at(canvas, x * scale, y * scale)
  (found.r, found.g, found.b)
}

// No picture shows until all of the artwork has loaded. These two points always get light, whatever
// the game has dealt, unless a test has changed the first bench.
pub fn wait_for_pictures(tab: BrowserTab) {
  expect becomes_true(10s, () => {
    tab.count(css(".missing")) == 0
      and color(tab, css("#slit .print canvas"), 5.0, 235.0).2 > 0
      and color(tab, css(".healthy canvas"), 5.0, 100.0) != black
  })
}

pub fn open_painted() -> BrowserTab {
  tab = open_tab("/")
  wait_for_pictures(tab)
  tab
}

// The browser rounds a shade's opacity to one of 256 levels before it blends, so a color may be one
// level from the exact answer.
pub fn becomes_color(
  tab: BrowserTab,
  canvas: Str,
  x: F64,
  y: F64,
  wanted: (Int, Int, Int),
) -> Bool {
  becomes_true(10s, () => {
    (red, green, blue) = color(tab, canvas, x, y)
    [red - wanted.0, green - wanted.1, blue - wanted.2].all(error => error.abs() <= 1)
  })
}

// A picture's color at the middle of every strip, from the bottom up. `x_of` says how far across to
// look in each, in the frame's units.
pub fn strip_colors(tab: BrowserTab, canvas: Str, x_of: fn(Int) -> F64) -> List<TestColor> {
  scale = tab.bounding_box(canvas).width / 360.0

  // The points are nudged off the lines between pixels, so that a canvas's size can't move them.
  List.filled_by(
    96,
    strip => tab.color_at(canvas, (x_of(strip) + 0.1) * scale, (238.85 - 2.5 * F64(strip)) * scale),
  )
}
