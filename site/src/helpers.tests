// Ways to read a bench back. `lesson` is the id of the section that it's in.
import test_tabs { BoundingBox, BrowserTab, TestColor, css }

pub fn part(lesson: Str, selector: Str) -> Text { css("#{lesson} {selector}") }

pub fn button(lesson: Str, label: Str) -> Text { css("#{lesson} button", text: label) }

pub fn slider(lesson: Str, label: Str) -> Text { part(lesson, "input[aria-label='{label}']") }

pub fn text_of(tab: BrowserTab, lesson: Str, selector: Str) -> Text {
  tab.texts(part(lesson, selector)).join(" | ").replace("\u{a0}", " ")
}

pub fn set_springs(tab: BrowserTab, lesson: Str, first: Int, second: Int) {
  tab.type(slider(lesson, "First spring"), "{first}")
  tab.type(slider(lesson, "Second spring"), "{second}")
}

pub fn open_phone(address: Str, width: Int) -> BrowserTab {
  tab = test_tabs.open_blank_tab()
  tab.add_touch_screen()
  tab.resize(width, 800)
  tab.visit(address)
  tab
}

pub fn scroll_to_middle(tab: BrowserTab, control: Str) {
  tab.scroll_by(css("html"), 0.0, tab.bounding_box(control).y - 400.0)
}

// Lands a finger at this share of the way across a control, moves it by so many pixels, and lifts
// it.
pub fn slide_finger(tab: BrowserTab, control: Str, across: F64, right: F64, down: F64) {
  box = tab.bounding_box(control)
  (x, y) = (across * box.width, box.height / 2.0)
  tab.finger_down(control, x, y)
  tab.finger_move(control, x + right, y + down)
  tab.finger_up()
}

// How far across a spring's slider this tension is. The thumb's middle stops 9 px from each end.
fn spring_x(box: BoundingBox, tension: Int) -> F64 {
  9.0 + (box.width - 18.0) * F64(tension - 60) / 80.0
}

// These three move one of the tester's springs while the focus may still be in a field.
pub fn click_spring(tab: BrowserTab, curtain: Str, tension: Int) {
  spring = slider("tester", "{curtain} spring")
  box = tab.bounding_box(spring)
  tab.point_at(spring, spring_x(box, tension), box.height / 2.0)
  tab.pointer_down()
  tab.pointer_up()
}

pub fn tap_spring(tab: BrowserTab, curtain: Str, tension: Int) {
  spring = slider("tester", "{curtain} spring")
  box = tab.bounding_box(spring)
  slide_finger(tab, spring, spring_x(box, tension) / box.width, 0.0, 0.0)
}

pub fn drag_spring(tab: BrowserTab, curtain: Str, tension: Int) {
  spring = slider("tester", "{curtain} spring")
  box = tab.bounding_box(spring)
  slide_finger(tab, spring, 0.5, spring_x(box, tension) - box.width / 2.0, 0.0)
}

// The tester's field for a curtain, which is "First" or "Second".
pub fn reading_field(curtain: Str) -> Text { "{curtain} curtain, in ms" }

pub fn enter_reading(tab: BrowserTab, curtain: Str, entry: Str) {
  tab.type(reading_field(curtain), entry)
  tab.press("enter")
}

pub fn readings(tab: BrowserTab) -> List<Text> {
  ["First", "Second"].map(curtain => tab.value(reading_field(curtain)))
}

// The report's rows, from the top down.
pub fn report_rows(tab: BrowserTab) -> List<Text> {
  List.filled_by(
    tab.count(part("tester", "tbody tr")),
    index => text_of(tab, "tester", "tbody tr:nth-child({index + 1}) > *"),
  )
}

// Whether the drawing of the camera has the parlor lit.
pub fn is_room_lit(tab: BrowserTab, lesson: Str) -> Bool { tab.count(part(lesson, ".gloom")) == 0 }

// Plays a shot from this moment for a second, and gives the clock's reading in each frame that has
// the parlor lit.
pub fn flashes_seen(tab: BrowserTab, lesson: Str, from: Int) -> List<Text> {
  tab.set_frame_rate(20)
  tab.type(slider(lesson, "Time"), "{from}")
  tab.click(button(lesson, "Play on"))
  var seen = List<Text>()
  for _ in 0..20 {
    test_tabs.wait(50ms)
    if is_room_lit(tab, lesson) { seen.push(text_of(tab, lesson, ".clock")) }
  }

  seen
}

// The points of a shape on the graph, each as a moment and a strip that's numbered from 1.
pub fn plotted(tab: BrowserTab, lesson: Str, shape: Str) -> List<(Int, Int)> {
  points = tab.attribute(part(lesson, ".chart {shape}"), "points") else panic("it has no points")
  points.words().list().map(point => plotted_point(point) else panic("{point} isn't on a strip"))
}

fn plotted_point(point: Str) -> (Int, Int)? {
  (x, some(y)) = point.cut(',') else return none
  strips_above = try (try y.strip_suffix(".5")).to_int()
  (try x.to_int(), 96 - strips_above)
}

// The color of a picture at a point, in the frame's units of 360 by 240.
pub fn color(tab: BrowserTab, canvas: Str, x: F64, y: F64) -> (Int, Int, Int) {
  scale = tab.bounding_box(canvas).width / 360.0
  found = tab.color_at(canvas, x * scale, y * scale)
  (found.r, found.g, found.b)
}

// These are the colors in harbor.svg, and of film that got no light.
pub const sky = (120, 170, 200)
pub const sea = (35, 89, 116)
pub const black = (0, 0, 0)

// A picture doesn't show until its artwork has loaded. The browser rounds a shade's opacity to one
// of 256 levels before it blends, so a color may be one level from the exact answer.
pub fn becomes_color(
  tab: BrowserTab,
  canvas: Str,
  x: F64,
  y: F64,
  wanted: (Int, Int, Int),
) -> Bool {
  test_tabs.becomes_true(10s, () => {
    (red, green, blue) = color(tab, canvas, x, y)
    [red - wanted.0, green - wanted.1, blue - wanted.2].all(error => error.abs() <= 1)
  })
}

// A picture's color at the middle of every strip, from the bottom up. `x_of` says how far across to
// look in each, in the frame's units.
pub fn strip_colors(tab: BrowserTab, canvas: Str, x_of: fn(Int) -> F64) -> List<TestColor> {
  scale = tab.bounding_box(canvas).width / 360.0

  // The points are nudged off the lines between pixels, so that a canvas's size can't move them.
  List.filled_by(
    96,
    strip => tab.color_at(canvas, (x_of(strip) + 0.1) * scale, (238.85 - 2.5 * F64(strip)) * scale),
  )
}
