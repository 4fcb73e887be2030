import test_tabs { css, open_tab }
import ../helpers { becomes_color, enter_reading, part, set_springs, sky, text_of }

with test_tabs

test "the tester comes last but for the closing, with factory springs at 1/1000" {
  tab = open_tab("/")
  expect tab.texts(css("h2")).reversed()[..3]
    == ["Before you bring it in", "On the tester", "Your turn"]
  expect text_of(tab, "tester", ".setting .figure") == "100% | 100% | 1,000 µs · 1/1000 s"
  expect becomes_color(tab, part("tester", ".print canvas"), 5.0, 1.25, sky)
}

test "the bench and its contact sheet show the camera that was measured" {
  tab = open_tab("/")
  enter_reading(tab, "First", "10")

  // This is the tired camera of "Dark edges".
  expect becomes_color(tab, part("tester", ".print canvas"), 5.0, 1.25, (25, 35, 41))
  for shown in [".finding", ".reading", ".sheet button"] {
    expect text_of(tab, "tester", shown) == text_of(tab, "springs", shown)
  }

  tab.click(part("tester", ".sheet button:last-child"))
  expect text_of(tab, "tester", ".setting .figure") == "87% | 100% | 32,000 µs · 1/30 s"
}

test "the tester and the other chapters leave each other alone" {
  tab = open_tab("/")
  others = ["slit", "springs", "flash", "wheel", "mystery"]
  at_first = others.map(lesson => tab.texts(css("#{lesson}")))
  enter_reading(tab, "First", "12.03")
  tab.click(part("tester", ".sheet button:last-child"))
  expect others.map(lesson => tab.texts(css("#{lesson}"))) == at_first
  set_springs(tab, "springs", 70, 70)
  expect text_of(tab, "tester", ".spring") == "60% | 100%"
}
