// What a finger does to the controls. It may only be scrolling the page.
import test_tabs { BrowserTab, css }
import ../helpers { open_phone, part, readings, slide_finger, slider, text_of }

with test_tabs

const zorki = "/?first=87&second=100&name=Zorki#tester"

fn top_of_page(tab: BrowserTab) -> F64 { tab.bounding_box(css("main")).y }

test "swiping up over the tester's bench scrolls the page, and leaves the Zorki as it was" {
  set_time_limit(120s)
  tab = open_phone(zorki, 390)
  for (control, across) in [
    (slider("tester", "First spring"), 0.5),
    (slider("tester", "Second spring"), 0.7),
    (slider("tester", "Delay"), 0.5),
    (slider("tester", "Time"), 0.5),
    (part("tester", ".chart"), 0.5),
  ] {
    tab.hover(control)
    before = top_of_page(tab)
    slide_finger(tab, control, across, 0.0, -190.0)
    expect top_of_page(tab) < before - 100.0
    expect text_of(tab, "tester", ".setting .figure") == "87% | 100% | 1,000 µs · 1/1000 s"
    expect text_of(tab, "tester", ".clock") == "16,000 µs"
    expect text_of(tab, "tester", ".advice")
      == "In daylight, use 1/125 or slower. With flash, use 1/60 or slower."
  }
}

test "a sideways drag moves a spring, and scrubs the graph" {
  tab = open_phone(zorki, 390)
  spring = slider("tester", "First spring")
  slide_finger(tab, spring, 0.8, -0.41 * tab.bounding_box(spring).width, 0.0)
  expect readings(tab) == ["9.82", "9.32"] and tab.value(spring) == "90"
  expect text_of(tab, "tester", ".advice")
    == "In daylight, use 1/250 or slower. With flash, use X or slower."

  graph = part("tester", ".chart")
  slide_finger(tab, graph, 0.75, -0.5 * tab.bounding_box(graph).width, 0.0)
  expect text_of(tab, "tester", ".clock") == "4,000 µs"
}
