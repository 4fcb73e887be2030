import test_tabs { BrowserTab, open_tab }
import ../helpers/benches { set_delay, set_springs, slider, springs, text_of }
import ../helpers/phones { open_phone }
import ../helpers/repairer {
  advice, click_spring, copy_link, drag_spring, enter_reading, reading_field, readings,
}

with test_tabs

const refusal = "Enter 7.87 to 12.03 ms, with up to two decimals."

test "a reading sets its own spring, and stays as it was typed" {
  tab = open_tab("/")
  expect readings(tab) == ["9.32", "9.32"] and springs(tab, "tester") == "100% | 100%"
  enter_reading(tab, "First", "10")
  expect readings(tab) == ["10", "9.32"] and springs(tab, "tester") == "87% | 100%"

  // Leaving the field enters it too.
  tab.type(reading_field("Second"), "7.87")
  tab.press("tab")
  expect readings(tab) == ["10", "7.87"] and springs(tab, "tester") == "87% | 140%"
  expect not tab.is_visible(refusal)
}

test "any other entry leaves the camera as it was, with a message that the slider clears" {
  tab = open_tab("/")
  enter_reading(tab, "First", "10.32")
  expect springs(tab, "tester") == "81% | 100%"
  for entry in ["7.86", "12.04", "9.321", "fast", ""] {
    enter_reading(tab, "First", entry)
    expect springs(tab, "tester") == "81% | 100%" and readings(tab) == [entry, "9.32"]
    expect text_of(tab, "tester", "#refusal-first") == refusal
    expect text_of(tab, "tester", "#refusal-second") == ""
    expect tab.attribute(reading_field("First"), "aria-invalid") == "true"
  }

  tab.type(slider("tester", "First spring"), "85")
  expect readings(tab) == ["10.11", "9.32"] and not tab.is_visible(refusal)
}

test "a comma counts as the point, and never as a mark for thousands" {
  tab = open_tab("/")
  enter_reading(tab, "Second", "10,42")
  expect readings(tab) == ["9.32", "10,42"] and springs(tab, "tester") == "100% | 80%"
  expect not tab.is_visible(refusal)
  for entry in ["9,321", "9,3.2", "1,000"] {
    enter_reading(tab, "Second", entry)
    expect springs(tab, "tester") == "100% | 80%"
      and text_of(tab, "tester", "#refusal-second") == refusal
  }
}

test "a good reading clears the message, even if it's for the same spring" {
  tab = open_tab("/")
  enter_reading(tab, "Second", "fast")
  expect tab.is_visible(refusal)
  enter_reading(tab, "Second", "9.3")
  expect springs(tab, "tester") == "100% | 100%" and not tab.is_visible(refusal)
}

test "a slider rewrites its own field and no other, even when it comes back to the same spring" {
  tab = open_tab("/")
  enter_reading(tab, "First", "10.32")
  enter_reading(tab, "Second", "fast")
  set_delay(tab, "tester", 4_000)
  expect readings(tab) == ["10.32", "fast"]
  for tension in ["82", "81"] { tab.type(slider("tester", "First spring"), tension) }
  expect readings(tab) == ["10.35", "fast"] and tab.is_visible(refusal)
  set_springs(tab, "tester", 140, 60)
  expect readings(tab) == ["7.87", "12.03"]
}

test "a spring's slider wins over a reading that was typed before, and not entered" {
  set_time_limit(120s)
  is_touch = each(true, false)
  tab = if is_touch { open_phone("/", 390) } else { open_tab("/") }
  tab.type(reading_field("First"), each("10", "13"))
  if is_touch { drag_spring(tab, "First", 70) } else { click_spring(tab, "First", 70) }
  expect readings(tab) == ["11.14", "9.32"] and not tab.is_visible(refusal)
  expect advice(tab) == "In daylight, use 1/60 or slower. With flash, use 1/60 or slower."
  expect copy_link(tab, by_finger: true) == "/?first=70&second=100#tester"
    and springs(tab, "tester") == "70% | 100%"
}

test "the other spring's slider leaves a typed reading to count as usual" {
  tab = open_phone("/", 390)
  tab.type(reading_field("First"), "10")
  drag_spring(tab, "Second", 80)
  expect copy_link(tab, by_finger: true) == "/?first=87&second=80#tester"
    and readings(tab) == ["10", "10.42"]
}

test "a reading counts even if it's what the field held before its slider moved" {
  tab = open_phone("/", 390)
  tab.type(reading_field("First"), "10")
  drag_spring(tab, "First", 70)
  tab.type(reading_field("First"), "9.32")
  tab.press(each("enter", "tab"))
  expect springs(tab, "tester") == "100% | 100%"
}
