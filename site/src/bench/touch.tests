// What a finger does to the controls. It may only be scrolling the page.
import random
import test_tabs { BrowserTab, css }
import ../helpers { open_phone, part, reading_field, readings, slide_finger, slider, text_of }

with test_tabs

const zorki = "/?first=87&second=100&name=Zorki#tester"

fn top_of_page(tab: BrowserTab) -> F64 { tab.bounding_box(css("main")).y }

test "swiping up over the tester's bench scrolls the page, and leaves the Zorki as it was" {
  set_time_limit(120s)
  tab = open_phone(zorki, 390)
  for (control, across) in [
    (slider("tester", "First spring"), 0.5),
    (slider("tester", "Second spring"), 0.7),
    (slider("tester", "Delay"), 0.5),
    (slider("tester", "Time"), 0.5),
    (part("tester", ".chart"), 0.5),
  ] {
    tab.hover(control)
    before = top_of_page(tab)
    slide_finger(tab, control, across, 0.0, -190.0)
    expect top_of_page(tab) < before - 100.0
    expect text_of(tab, "tester", ".setting .figure") == "87% | 100% | 1,000 µs · 1/1000 s"
    expect text_of(tab, "tester", ".clock") == "16,000 µs"
    expect text_of(tab, "tester", ".advice")
      == "In daylight, use 1/125 or slower. With flash, use 1/60 or slower."
  }
}

test "a sideways drag moves a spring, and scrubs the graph" {
  tab = open_phone(zorki, 390)
  spring = slider("tester", "First spring")
  slide_finger(tab, spring, 0.8, -0.41 * tab.bounding_box(spring).width, 0.0)
  expect readings(tab) == ["9.82", "9.32"] and tab.value(spring) == "90"
  expect text_of(tab, "tester", ".advice")
    == "In daylight, use 1/250 or slower. With flash, use X or slower."

  graph = part("tester", ".chart")
  slide_finger(tab, graph, 0.75, -0.5 * tab.bounding_box(graph).width, 0.0)
  expect text_of(tab, "tester", ".clock") == "4,000 µs"
}

// Whatever a bench has that takes a press, including anything that's added later.
const controls = ".bench :is(input, button, summary, svg[role=img], canvas, tr)"

test "a swipe that scrolls the page changes nothing else, wherever it lands on any bench" {
  set_time_limit(240s)

  // The page has a notice, a link and a reading that isn't entered yet, and every bench is open.
  tab = open_phone("/?first=87", 390)
  tab.tap("The first curtain")
  tab.tap("Copy link")
  tab.type(reading_field("First"), "10")

  lesson = each("slit", "springs", "flash", "wheel", "mystery", "tester")
  section = css("#{lesson}")
  corner = tab.bounding_box(section)
  var rng = random.new(1), scrolls = 0
  boxes = tab.bounding_boxes(part(lesson, controls))
  for box in boxes {
    x = box.x - corner.x + box.width * (0.1 + 0.8 * rng.float())
    y = box.y - corner.y + box.height / 2.0
    down = (if rng.chance(0.5) { 1.0 } else { -1.0 }) * (40.0 + 60.0 * rng.float())
    right = down * (1.8 * rng.float() - 0.9)

    tab.scroll_by(css("html"), 0.0, tab.bounding_box(section).y + y - 400.0)
    before = tab.screen()
    tab.finger_down(section, x, y)
    (top, on_landing) = (top_of_page(tab), tab.screen())
    tab.finger_move(section, x + right, y + down)

    // A finger that has begun to scroll may go on in any direction.
    tab.finger_move(section, x + right + 150.0 * rng.float() - 75.0, y + down)
    tab.finger_up()
    if top_of_page(tab) != top {
      scrolls += 1
      expect on_landing == before and tab.screen() == before
    }
  }

  // Only the upright slider beside the picture keeps such a swipe for itself.
  expect scrolls == boxes.size - 1
}
