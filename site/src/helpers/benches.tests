// Ways to set a bench and read it back. `lesson` is the id of the section that it's in.
import test_tabs { BrowserTab, css }

pub fn part(lesson: Str, selector: Str) -> Text { css("#{lesson} {selector}") }

pub fn button(lesson: Str, label: Str) -> Text { css("#{lesson} button", text: label) }

pub fn slider(lesson: Str, label: Str) -> Text { part(lesson, "input[aria-label='{label}']") }

pub fn text_of(tab: BrowserTab, lesson: Str, selector: Str) -> Text {
  tab.texts(part(lesson, selector)).join(" | ").replace("\u{a0}", " ")
}

pub fn finding(tab: BrowserTab, lesson: Str) -> Text { text_of(tab, lesson, ".finding") }

pub fn clock(tab: BrowserTab, lesson: Str) -> Text { text_of(tab, lesson, ".clock") }

// The figures over a bench's sliders.
pub fn settings(tab: BrowserTab, lesson: Str) -> Text { text_of(tab, lesson, ".setting .figure") }

// The tensions in the drawing of the camera.
pub fn springs(tab: BrowserTab, lesson: Str) -> Text { text_of(tab, lesson, ".spring") }

pub fn set_springs(tab: BrowserTab, lesson: Str, first: Int, second: Int) {
  tab.type(slider(lesson, "First spring"), "{first}")
  tab.type(slider(lesson, "Second spring"), "{second}")
}

// The delay at each notch of its slider. They're written out, so that no test takes them from the
// code that it checks.
const delays: List<Int> = [
  1_000, 1_100, 1_250, 1_400, 1_600, 1_800,
  2_000, 2_200, 2_500, 2_800, 3_200, 3_600,
  4_000, 4_400, 5_000, 5_600, 6_400, 7_200,
  8_000, 8_800, 10_000, 11_200, 12_800, 14_400,
  16_000, 17_600, 20_000, 22_400, 25_600, 28_800,
  32_000,
]

pub fn set_delay(tab: BrowserTab, lesson: Str, delay: Int) {
  notch = delays.find(delay) else panic("the slider doesn't stop at {delay} µs")
  tab.type(slider(lesson, "Delay"), "{notch}")
}

// Whether the drawing of the camera has the parlor lit.
pub fn is_room_lit(tab: BrowserTab, lesson: Str) -> Bool { tab.count(part(lesson, ".gloom")) == 0 }

// Plays a shot from this moment for a second, and gives the clock's reading in each frame that has
// the parlor lit.
pub fn flashes_seen(tab: BrowserTab, lesson: Str, from: Int) -> List<Text> {
  tab.set_frame_rate(20)
  tab.type(slider(lesson, "Time"), "{from}")
  tab.click(button(lesson, "Play on"))
  var seen = List<Text>()
  for _ in 0..20 {
    test_tabs.wait(50ms)
    if is_room_lit(tab, lesson) { seen.push(clock(tab, lesson)) }
  }

  seen
}

// The points of a shape on the graph, each as a moment and a strip that's numbered from 1.
pub fn plotted(tab: BrowserTab, lesson: Str, shape: Str) -> List<(Int, Int)> {
  points = tab.attribute(part(lesson, ".chart {shape}"), "points") else panic("it has no points")
  points.words().list().map(point => plotted_point(point) else panic("{point} isn't on a strip"))
}

fn plotted_point(point: Str) -> (Int, Int)? {
  (x, some(y)) = point.cut(',') else return none
  strips_above = try (try y.strip_suffix(".5")).to_int()
  (try x.to_int(), 96 - strips_above)
}
