import test_tabs { BrowserTab, css, open_tab }
import ../helpers/benches { part, set_delay, set_springs, settings, slider, springs, text_of }
import ../helpers/pictures { becomes_color, sky }
import ../helpers/repairer { copy_link, enter_reading, name_field, readings, report_rows }

with test_tabs

test "the tester comes last but for the closing, with factory springs at 1/1000" {
  tab = open_tab("/")
  expect tab.texts(css("h2")).reversed()[..3]
    == ["Before you bring it in", "On the tester", "Your turn"]
  expect settings(tab, "tester") == "100% | 100% | 1,000 µs · 1/1000 s"
  expect becomes_color(tab, part("tester", ".print canvas"), 5.0, 1.25, sky)
}

test "the bench and its contact sheet show the camera that was measured" {
  tab = open_tab("/")
  enter_reading(tab, "First", "10")

  // This is the tired camera of "Dark edges".
  expect becomes_color(tab, part("tester", ".print canvas"), 5.0, 1.25, (25, 35, 41))
  for shown in [".finding", ".reading", ".sheet button"] {
    expect text_of(tab, "tester", shown) == text_of(tab, "springs", shown)
  }

  tab.click(part("tester", ".sheet button:last-child"))
  expect settings(tab, "tester") == "87% | 100% | 32,000 µs · 1/30 s"
}

test "the tester and the other chapters leave each other alone" {
  tab = open_tab("/")
  others = ["slit", "springs", "flash", "wheel", "mystery"]
  at_first = others.map(lesson => tab.texts(css("#{lesson}")))
  enter_reading(tab, "First", "12.03")
  tab.click(part("tester", ".sheet button:last-child"))
  expect others.map(lesson => tab.texts(css("#{lesson}"))) == at_first
  set_springs(tab, "springs", 70, 70)
  expect springs(tab, "tester") == "60% | 100%"
}

const warning = "This link is damaged, so this isn't your camera."

fn is_in_view(tab: BrowserTab) -> Bool { 0.0 <= tab.bounding_box(part("tester", "h2")).y < 200.0 }

test "a link opens its camera in this chapter, and the others start as they always do" {
  set_time_limit(120s)
  others = ["slit", "springs", "flash", "wheel"]
  plain = open_tab("/?from=mail")
  expect readings(plain) == ["9.32", "9.32"] and not plain.is_visible(warning)
  expect not is_in_view(plain)
  enter_reading(plain, "First", "10")
  expect plain.address() == "/?from=mail"

  tab = open_tab(each("/?first=87&second=100#tester", "/?first=87&second=100&from=mail"))
  expect is_in_view(tab) and not tab.is_visible(warning)
  expect readings(tab) == ["9.99", "9.32"]
    and settings(tab, "tester") == "87% | 100% | 1,000 µs · 1/1000 s"
  expect report_rows(tab) == report_rows(plain) and text_of(tab, "tester", "h3") == "The report"
  for lesson in others {
    expect tab.texts(css("#{lesson}")) == plain.texts(css("#{lesson}"))
  }
}

test "if a link repeats a parameter, the first one counts" {
  tab = open_tab("/?first=87&first=120&second=100&name=Zorki&name=FED")
  expect text_of(tab, "tester", "h3") == "Zorki" and not tab.is_visible(warning)
  expect springs(tab, "tester") == "87% | 100%"
}

test "a damaged link shows the unnamed factory camera, under a warning" {
  set_time_limit(120s)
  query = each(
    "first=87",
    "name=Zorki",
    "first=59&second=100",
    "first=87.5&second=100",
    "first=87&second=100&name={"a".repeat(41)}#tester",
  )
  tab = open_tab("/?{query}")
  expect is_in_view(tab) and tab.is_visible(warning)
  expect tab.bounding_box(part("tester", ".alert")).y
    < tab.bounding_box(part("tester", ".tester")).y
  expect readings(tab) == ["9.32", "9.32"]
    and settings(tab, "tester") == "100% | 100% | 1,000 µs · 1/1000 s"
  expect text_of(tab, "tester", "h3") == "The report"
}

test "the warning stays until a spring is changed, and doesn't come back" {
  tab = open_tab("/?first=87")
  set_delay(tab, "tester", 2_000)
  for entry in ["fast", "9.32"] { enter_reading(tab, "First", entry) }
  expect tab.is_visible(warning)
  if each(true, false) {
    enter_reading(tab, "First", "10")
  } else {
    set_springs(tab, "tester", 100, 101)
  }

  expect not tab.is_visible(warning)
  set_springs(tab, "tester", 100, 100)
  expect not tab.is_visible(warning)
}

test "the warning outlasts naming the camera and copying its link" {
  tab = open_tab("/?first=87")
  tab.type(name_field, "Zorki")
  expect copy_link(tab) == "/?first=100&second=100&name=Zorki#tester"
  expect tab.is_visible(warning) and text_of(tab, "tester", "h3") == "Zorki"
}

test "a changed camera outlasts a visit to another chapter, and a reload brings back the link's" {
  tab = open_tab("/?first=87&second=100&name=A%26B+%2B#tester")
  enter_reading(tab, "Second", "10")
  for title in ["Dark edges", "On the tester"] { tab.click(css("nav a", text: title)) }
  tab.back()
  expect springs(tab, "tester") == "87% | 87%"
  tab.reload()
  expect springs(tab, "tester") == "87% | 100%" and text_of(tab, "tester", "h3") == "A&B +"
}

test "changing a link's camera leaves the page and the focus where they are" {
  tab = open_tab(each("/?first=87&second=100#tester", "/?first=87&second=100"))
  spring = slider("tester", "First spring")
  tab.focus(spring)
  place = tab.bounding_box(spring)
  tab.press("right")
  expect springs(tab, "tester") == "88% | 100%"
  expect tab.is_focused(spring) and tab.bounding_box(spring) == place
}
