import test_tabs { BoundingBox, css, open_tab }
import ./helpers/benches { part }
import ./helpers/phones { open_phone }
import ./helpers/repairer { enter_reading }

with test_tabs

test "each chapter's link brings its heading into view" {
  tab = open_tab("/")
  for title in ["Dark edges", "Half a cat", "The leaning wheel", "Your turn", "On the tester"] {
    tab.click(css("nav a", text: title))
    expect 0.0 <= tab.bounding_box(css("h2", text: title)).y < 200.0
  }
}

fn is_inside(inner: BoundingBox, outer: BoundingBox) -> Bool {
  outer.x <= inner.x
    and inner.x + inner.width <= outer.x + outer.width
    and outer.y <= inner.y
    and inner.y + inner.height <= outer.y + outer.height
}

test "from 320 px up, every control is whole and on its bench, and the page fits the screen" {
  set_time_limit(240s)
  is_phone = each(true, false)
  tab = if is_phone { open_phone("/", 320) } else { open_tab("/") }

  // This opens the mystery's bench, and brings out the tester's messages.
  if each(false, true) {
    if is_phone { tab.tap("The first curtain") } else { tab.click("The first curtain") }
    enter_reading(tab, "First", "13")
    tab.click("Copy link")
  }

  // The later widths are on each side of a change of layout.
  for width in [
    320, 332, 344, 360, 375, 390, 399, 400, 575, 576, 703, 704, 767, 768, 960, 1023, 1024, 1400,
  ] {
    tab.resize(width, 800)
    for whole in ["html", ".bench", ".bench :is(button, label, summary, [role=group])"] {
      expect not tab.overflows_horizontally(css(whole))
    }

    for lesson in ["slit", "springs", "flash", "wheel", "mystery", "tester"] {
      benches = tab.bounding_boxes(part(lesson, ".bench"))
      for control in tab.bounding_boxes(part(lesson, ".bench :is(button, input, label, summary)")) {
        expect benches.any(bench => is_inside(control, bench))
      }
    }
  }
}

test "nothing breaks under random use" {
  set_time_limit(240s)
  tab = open_tab("/")
  tab.set_frame_rate(4)
  tab.run_random_steps(60)
}

test "on a phone, the curtains and the time slider are on the screen together" {
  tab = open_tab("/")
  tab.resize(390, 660)
  slider = tab.bounding_box(css("#slit .time"))
  expect slider.y + slider.height - tab.bounding_box(css("#slit .gate")).y < 660.0
}
