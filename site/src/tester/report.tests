import test_tabs { BrowserTab, open_tab }
import ../helpers/benches { button, part, set_delay, set_springs, settings, slider, text_of }
import ../helpers/repairer { advice, enter_reading, report_rows }

with test_tabs

fn conditions(tab: BrowserTab) -> Text { text_of(tab, "tester", ".condition") }

test "a factory camera passes at every speed, and is safe with flash at the slowest two" {
  tab = open_tab("/")
  expect conditions(tab)
    == "The first spring is as new, at 100%. | The second spring is as new, at 100%."
  expect advice(tab) == "In daylight, use 1/1000 or slower. With flash, use X or slower."
  expect text_of(tab, "tester", "thead th") == "Speed | Bottom | Middle | Top | Daylight | Flash"
  expect text_of(tab, "tester", ".key:has(+ table)")
    .starts_with("Bottom, Middle and Top are strips 1, 48 and 96 of the picture.")
  expect report_rows(tab) == [
    "1/1000 | 1,000 µs 0.0 | 1,000 µs 0.0 | 1,000 µs 0.0 | Pass | Not safe",
    "1/500 | 2,000 µs 0.0 | 2,000 µs 0.0 | 2,000 µs 0.0 | Pass | Not safe",
    "1/250 | 4,000 µs 0.0 | 4,000 µs 0.0 | 4,000 µs 0.0 | Pass | Not safe",
    "1/125 | 8,000 µs 0.0 | 8,000 µs 0.0 | 8,000 µs 0.0 | Pass | Not safe",
    "1/60 | 16,000 µs 0.0 | 16,000 µs 0.0 | 16,000 µs 0.0 | Pass | Safe",
    "1/30 | 32,000 µs 0.0 | 32,000 µs 0.0 | 32,000 µs 0.0 | Pass | Safe",
  ]
}

test "a tired first spring fails the fast speeds" {
  tab = open_tab("/")
  enter_reading(tab, "First", "10")
  expect conditions(tab)
    == "The first spring is tired, at 87%. | The second spring is as new, at 100%."
  expect advice(tab) == "In daylight, use 1/125 or slower. With flash, use 1/60 or slower."
  rows = report_rows(tab)
  expect rows[0] == "1/1000 | 807 µs −0.3 | 376 µs −1.4 | 135 µs −2.9 | Fail | Not safe"
  expect rows[2] == "1/250 | 3,807 µs −0.1 | 3,376 µs −0.2 | 3,135 µs −0.4 | Fail | Not safe"
  expect rows[3] == "1/125 | 7,807 µs 0.0 | 7,376 µs −0.1 | 7,135 µs −0.2 | Pass | Not safe"
}

test "choosing a row sets the bench, and neither its delay nor its moment changes the report" {
  tab = open_tab("/")
  enter_reading(tab, "First", "10")
  report = text_of(tab, "tester", ".report")
  expect text_of(tab, "tester", ".report [aria-current=true]") == "1/1000"
  tab.click(button("tester", "1/250"))
  expect settings(tab, "tester") == "87% | 100% | 4,000 µs · 1/250 s"
  expect text_of(tab, "tester", ".report [aria-current=true]") == "1/250"
  expect text_of(tab, "tester", ".report") == report

  // Any part of a row chooses it.
  tab.point_at(part("tester", "tbody tr:last-child"), 700.0, 15.0)
  tab.pointer_down()
  tab.pointer_up()
  expect settings(tab, "tester") == "87% | 100% | 32,000 µs · 1/30 s"

  set_delay(tab, "tester", 1_100)
  tab.type(slider("tester", "Time"), "5000")
  expect text_of(tab, "tester", ".report") == report
  expect tab.count(part("tester", ".report [aria-current=true]")) == 0
}

test "the worst camera has strips with no light, and a speed that fails but is safe" {
  tab = open_tab("/")
  enter_reading(tab, "First", "12.03")
  enter_reading(tab, "Second", "7.87")
  expect conditions(tab)
    == "The first spring is tired, at 60%. | The second spring is overwound, at 140%."
  expect advice(tab) == "In daylight, use 1/30 or slower. With flash, use 1/60 or slower."
  rows = report_rows(tab)
  expect rows[0] == "1/1000 | 0 µs no light | 0 µs no light | 0 µs no light | Fail | Not safe"
  expect rows[2] == "1/250 | 2,803 µs −0.5 | 142 µs −4.8 | 0 µs no light | Fail | Not safe"
  expect rows[4].ends_with("| Fail | Safe")
}

test "two equally tired springs pass at every speed, but are too slow for X" {
  tab = open_tab("/?first=60&second=60")
  expect conditions(tab)
    == "The first spring is tired, at 60%. | The second spring is tired, at 60%."
  expect advice(tab) == "In daylight, use 1/1000 or slower. With flash, use 1/60 or slower."
}

test "a row that's out by exactly a fifth fails" {
  tab = open_tab("/")
  set_springs(tab, "tester", 100, 107)
  expect report_rows(tab)[1].ends_with("| 1,600 µs −0.3 | Fail | Not safe")
  expect advice(tab).starts_with("In daylight, use 1/250 or slower.")
  set_springs(tab, "tester", 100, 106)
  expect report_rows(tab)[1].ends_with("| Pass | Not safe")
  expect advice(tab).starts_with("In daylight, use 1/500 or slower.")
}

test "1/125 is safe with flash only if the first curtain is clear before the second enters" {
  tab = open_tab("/")
  set_springs(tab, "tester", 119, 80)
  expect report_rows(tab)[3].ends_with("| Not safe")
  expect advice(tab).ends_with("With flash, use X or slower.")
  set_springs(tab, "tester", 127, 100)
  expect report_rows(tab)[3].ends_with("| Safe")
  expect advice(tab).ends_with("With flash, use 1/125 or slower.")
  expect report_rows(tab)[0].starts_with("1/1000 | 1,302 µs +0.4 | 1,975 µs +1.0 | 2,352 µs +1.2 |")
}

test "X is advised in place of 1/60, but only with springs that are safe at X" {
  tab = open_tab("/")
  enter_reading(tab, "Second", "10,42")
  expect conditions(tab).ends_with("The second spring is tired, at 80%.")
  expect advice(tab) == "In daylight, use 1/125 or slower. With flash, use X or slower."

  // The second curtain enters at 12,683 µs. The first clears at 12,649, and then at 12,719.
  set_springs(tab, "tester", 90, 100)
  expect advice(tab).ends_with("With flash, use X or slower.")
  set_springs(tab, "tester", 89, 100)
  expect advice(tab).ends_with("With flash, use 1/60 or slower.")
}

test "advice of 1/125 for flash isn't slowed to X" {
  tab = open_tab("/?first=127&second=100")
  expect advice(tab) == "In daylight, use 1/125 or slower. With flash, use 1/125 or slower."
}

test "each row has what the lessons give for the same springs and speed" {
  set_time_limit(240s)
  tab = open_tab("/")
  for (first, second) in [(70, 100), (140, 60), (93, 97)] {
    for lesson in ["tester", "springs", "flash"] { set_springs(tab, lesson, first, second) }
    for index, row in report_rows(tab) {
      cells = row.split_text(" | ").list()
      frame = ".sheet button:nth-child({index + 1})"
      expect text_of(tab, "flash", frame) == "{cells[0]} {cells[5]}"
      caption = text_of(tab, "springs", frame)
      expect (cells[4] == "Pass") == (caption.ends_with("even") or caption.ends_with("looks fine"))

      tab.press_in(part("springs", frame), "enter")
      for column, strip in ["0", "47", "95"] {
        tab.type(slider("springs", "Strip"), strip)
        expect cells[column + 1].starts_with(text_of(tab, "springs", ".exposure"))
      }
    }
  }
}

test "the report fits any screen without scrolling sideways" {
  tab = open_tab("/")
  set_springs(tab, "tester", 140, 60)
  for width in [320, 390, 600, 641, 700, 768, 769, 1024] {
    tab.resize(width, 800)
    for box in tab.bounding_boxes(part("tester", "tbody tr > *")) {
      expect box.x >= 0.0 and box.x + box.width <= F64(width)
    }

    expect not tab.overflows_horizontally(part("tester", ".tester"))
    expect not tab.overflows_horizontally(part("tester", ".report"))
  }
}

test "a row can be chosen from the keyboard" {
  tab = open_tab("/")
  tab.press_in(button("tester", "1/60"), each("enter", "space"))
  expect settings(tab, "tester") == "100% | 100% | 16,000 µs · 1/60 s"
}

test "on a phone, a row is a card that labels its figures, and any part of it chooses it" {
  tab = open_tab("/?first=87&second=100")
  tab.resize(320, 800)
  expect report_rows(tab).size == 6
  expect report_rows(tab)[2]
    == "1/250 | Bottom 3,807 µs −0.1 | Middle 3,376 µs −0.2 | Top 3,135 µs −0.4 | Daylight Fail | Flash Not safe"
  tab.click(part("tester", "tbody tr:nth-child(3) td:last-child"))
  expect settings(tab, "tester") == "87% | 100% | 4,000 µs · 1/250 s"
}
