// What a finger does to the controls. It may only be scrolling the page.
import random
import test_tabs { BrowserTab, css }
import ../helpers/benches { clock, part, settings, slider, springs, text_of }
import ../helpers/phones { open_phone, scroll_to_middle, slide_finger }
import ../helpers/repairer { advice, reading_field, readings, tap_spring }

with test_tabs

const zorki = "/?first=87&second=100&name=Zorki#tester"

fn top_of_page(tab: BrowserTab) -> F64 { tab.bounding_box(css("main")).y }

test "swiping up over the tester's bench scrolls the page, and leaves the Zorki as it was" {
  set_time_limit(120s)
  tab = open_phone(zorki, 390)
  for (control, across) in [
    (slider("tester", "First spring"), 0.5),
    (slider("tester", "Second spring"), 0.7),
    (slider("tester", "Delay"), 0.5),
    (slider("tester", "Time"), 0.5),
    (part("tester", ".chart"), 0.5),
  ] {
    scroll_to_middle(tab, control)
    before = top_of_page(tab)
    slide_finger(tab, control, across, 0.0, -190.0)
    expect top_of_page(tab) < before - 100.0
    expect settings(tab, "tester") == "87% | 100% | 1,000 µs · 1/1000 s"
    expect clock(tab, "tester") == "16,000 µs"
    expect advice(tab) == "In daylight, use 1/125 or slower. With flash, use 1/60 or slower."
  }
}

test "a sideways drag moves a spring, and scrubs the graph" {
  tab = open_phone(zorki, 390)
  spring = slider("tester", "First spring")
  slide_finger(tab, spring, 0.8, -0.41 * tab.bounding_box(spring).width, 0.0)
  expect readings(tab) == ["9.82", "9.32"] and tab.value(spring) == "90"
  expect advice(tab) == "In daylight, use 1/250 or slower. With flash, use X or slower."

  graph = part("tester", ".chart")
  slide_finger(tab, graph, 0.75, -0.5 * tab.bounding_box(graph).width, 0.0)
  expect clock(tab, "tester") == "4,000 µs"
}

test "a tap sets a slider or the graph when the finger lifts" {
  tab = open_phone(zorki, 390)
  spring = slider("tester", "First spring")
  tab.tap(spring)
  expect springs(tab, "tester") == "100% | 100%"

  // This one is on the thumb, where a mouse's click would do nothing.
  slide_finger(tab, spring, 0.52, 0.0, 0.0)
  expect springs(tab, "tester") == "102% | 100%"
  tab.tap(part("tester", ".chart"))
  expect clock(tab, "tester") == "8,000 µs"
}

test "a slider's thumb stays put under a finger that has only landed" {
  tab = open_phone(zorki, 390)
  spring = slider("tester", "First spring")
  box = tab.bounding_box(spring)
  tab.finger_down(spring, box.width / 2.0, box.height / 2.0)
  expect tab.value(spring) == "87"
  tab.finger_up()
  expect tab.value(spring) == "100"
}

test "a touch on the graph that's interrupted is never taken for a tap later" {
  tab = open_phone(zorki, 390)
  graph = part("tester", ".chart svg")
  tab.finger_down(graph, 4_000.0, 50.0)
  tab.cancel_touch()
  tab.right_click(graph)
  expect clock(tab, "tester") == "16,000 µs"
}

test "a slanting swipe either drags or scrolls, as its start was more sideways or more upright" {
  set_time_limit(120s)
  tab = open_phone(zorki, 390)
  for control in [slider("tester", "Time"), part("tester", ".chart")] {
    for (up, is_drag) in [(70.0, true), (90.0, false)] {
      tab.press_in(slider("tester", "Time"), "end")
      scroll_to_middle(tab, control)
      before = top_of_page(tab)
      slide_finger(tab, control, 0.5, -80.0, -up)
      expect (top_of_page(tab) == before) == is_drag
      expect (clock(tab, "tester") != "16,000 µs") == is_drag
    }

    // An exact diagonal may do either, but not both.
    for (right, down) in [(-80.0, -80.0), (80.0, -80.0), (80.0, 80.0), (-80.0, 80.0)] {
      tab.press_in(slider("tester", "Time"), "end")
      scroll_to_middle(tab, control)
      before = top_of_page(tab)
      slide_finger(tab, control, 0.5, right, down)
      expect (top_of_page(tab) == before) == (clock(tab, "tester") != "16,000 µs")
    }
  }
}

test "a swipe doesn't pause a shot, and the keys work after it" {
  tab = open_phone(zorki, 390)
  time = slider("tester", "Time")
  tab.set_frame_rate(4)
  tab.tap(part("tester", ".play"))
  for control in [time, part("tester", ".chart")] {
    scroll_to_middle(tab, control)
    slide_finger(tab, control, 0.9, 0.0, -190.0)
    expect text_of(tab, "tester", ".play") == "Pause"
  }

  tab.press_in(time, "end")
  expect text_of(tab, "tester", ".transport > *") == "Release | 16,000 µs"
}

test "after a swipe, a slider's keys go on from where it was, and not from the finger" {
  tab = open_phone("/", 390)
  spring = slider("tester", "First spring")
  tap_spring(tab, "First", 120)
  expect readings(tab) == ["8.51", "9.32"]

  scroll_to_middle(tab, spring)
  before = top_of_page(tab)
  slide_finger(tab, spring, 0.5, 0.0, 190.0)
  expect top_of_page(tab) > before + 100.0 and tab.value(spring) == "120"
  tab.press_in(spring, "right")
  expect springs(tab, "tester") == "121% | 100%" and readings(tab) == ["8.47", "9.32"]
}

// Whatever a bench has that takes a press, including anything that's added later.
const controls = ".bench :is(input, button, summary, svg[role=img], canvas, tr):not(button *, tr *)"

test "a swipe that scrolls the page changes nothing else, wherever it lands on any bench" {
  set_time_limit(240s)

  // The page has a notice, a link and a reading that isn't entered yet, and every bench is open.
  tab = open_phone("/?first=87", 390)
  tab.tap("The first curtain")
  tab.tap("Copy link")
  tab.type(reading_field("First"), "10")

  lesson = each("slit", "springs", "flash", "wheel", "mystery", "tester")
  section = css("#{lesson}")
  corner = tab.bounding_box(section)
  boxes = tab.bounding_boxes(part(lesson, controls))
  var rng = random.new(1), scrolls = 0
  for box in boxes {
    x = box.x - corner.x + box.width * (0.1 + 0.8 * rng.float())
    y = box.y - corner.y + box.height / 2.0
    tab.scroll_by(css("html"), 0.0, tab.bounding_box(section).y + y - 400.0)
    before = tab.screen()
    tab.finger_down(section, x, y)
    (top, on_landing) = (top_of_page(tab), tab.screen())

    // The finger heads for the middle of the screen, so as to stay on it.
    inward = if x < corner.width / 2.0 { 1.0 } else { -1.0 }
    is_low = tab.bounding_box(section).y + y > 400.0
    down = (if is_low { -1.0 } else { 1.0 }) * (40.0 + 60.0 * rng.float())
    right = inward * 0.9 * rng.float() * down.abs()
    tab.finger_move(section, x + right, y + down)

    // Once it has begun to scroll, it may go on in any direction.
    tab.finger_move(section, x + right + inward * 80.0, y + down)
    tab.finger_up()
    if top_of_page(tab) != top {
      scrolls += 1
      expect on_landing == before and tab.screen() == before
    }
  }

  // Only the upright slider beside the picture keeps such a swipe for itself.
  expect scrolls == boxes.size - 1
}
