import test_tabs { BrowserTab, css, open_tab }
import ../helpers/benches { part, set_delay, set_springs, settings, slider, text_of }
import ../helpers/repairer {
  advice, copy_link, enter_reading, name_field, not_copied, reading_field, readings, report_rows,
  shown_links,
}

with test_tabs

test "a copied link opens the same camera and name in a new tab" {
  set_time_limit(120s)
  name = "Zoë's <b>FED</b> #2 & 50%+"
  tab = open_tab("/")
  set_springs(tab, "tester", 87, 100)
  tab.type(name_field, name)
  set_delay(tab, "tester", 4_000)

  opened = open_tab(copy_link(tab), browser: "hers")
  expect 0.0 <= opened.bounding_box(part("tester", "h2")).y < 200.0
  expect text_of(opened, "tester", "h3") == name and opened.value(name_field) == name
  expect opened.count(part("tester", "h3 b")) == 0
  expect readings(opened) == ["9.99", "9.32"] and report_rows(opened) == report_rows(tab)
  expect settings(opened, "tester") == "87% | 100% | 1,000 µs · 1/1000 s"
}

test "a link has the springs and any name, and nothing else of the address that it was made at" {
  tab = open_tab("/?from=mail&first=70&second=100#springs")
  expect shown_links(tab).is_empty()

  // The reading is entered by the click itself.
  tab.type(reading_field("First"), "10")
  expect copy_link(tab) == "/?first=87&second=100#tester"
  tab.type(name_field, "Zorki")
  expect copy_link(tab) == "/?first=87&second=100&name=Zorki#tester"
}

test "a link stops showing as soon as a spring or the name changes" {
  set_time_limit(120s)
  tab = open_tab("/")
  for change, delay in [1_100, 1_250, 1_400] {
    _ = copy_link(tab)
    set_delay(tab, "tester", delay)
    expect shown_links(tab).size == 1
    match change {
      0 => enter_reading(tab, "First", "10")
      1 => tab.type(slider("tester", "Second spring"), "90")
      else => tab.type(name_field, "Z")
    }

    expect shown_links(tab).is_empty() and not tab.is_visible("Copied.")
  }
}

test "tabbing through the fields changes neither the camera, its link nor the address" {
  link = "/?first=87&second=100#tester"
  tab = open_tab(link)
  expect copy_link(tab) == link
  tab.focus(reading_field("First"))
  for field in [reading_field("First"), reading_field("Second"), name_field] {
    expect tab.is_focused(field)
    tab.press("tab")
  }

  expect readings(tab) == ["9.99", "9.32"] and tab.address() == link
  expect tab.is_visible("Copied.") and shown_links(tab) == [tab.copied() else ""]
}

test "a name that's only spaces doesn't head the report, but is kept in the link" {
  tab = open_tab("/")
  tab.type(name_field, "   ")
  expect text_of(tab, "tester", "h3") == "The report"
  expect copy_link(tab) == "/?first=100&second=100&name=+++#tester"
}

test "a name of over 40 characters is refused, so it never gets into a link" {
  set_time_limit(120s)
  refusal = "Enter up to 40 characters."
  tab = open_tab("/?first=87&second=100&name={"📷".repeat(39).percent_encode()}")
  tab.paste(name_field, "📷")
  expect text_of(tab, "tester", "h3") == "📷".repeat(40) and not tab.is_visible(refusal)
  tab.paste(name_field, "x")
  expect text_of(tab, "tester", "h3") == "📷".repeat(40) and tab.is_visible(refusal)
  tab.click("Copy link")
  expect tab.copied() is none
  tab.press_in(name_field, "backspace")
  expect copy_link(tab) == "/?first=87&second=100&name={"%F0%9F%93%B7".repeat(40)}#tester"
  tab.type(name_field, "")
  expect text_of(tab, "tester", "h3") == "The report" and not tab.is_visible(refusal)
}

test "nothing is copied while a reading or the name is refused" {
  tab = open_tab("/")
  tab.set_clipboard("her shopping list")
  tab.type(reading_field("First"), "13")
  tab.click("Copy link")
  expect tab.copied() == "her shopping list" and shown_links(tab).is_empty()
  expect text_of(tab, "tester", ".sharing .outcome") == not_copied

  enter_reading(tab, "First", "10")
  expect not tab.is_visible(not_copied)
  expect copy_link(tab) == "/?first=87&second=100#tester"

  tab.set_clipboard("her shopping list")
  tab.type(name_field, "a".repeat(41))
  tab.click("Copy link")
  expect tab.copied() == "her shopping list" and shown_links(tab).is_empty()
  expect text_of(tab, "tester", ".sharing .outcome") == not_copied
}

test "the button goes on saying that it didn't copy until the last refusal has gone" {
  tab = open_tab("/")
  enter_reading(tab, "First", "13")
  enter_reading(tab, "Second", "fast")
  tab.click("Copy link")
  expect tab.is_visible(not_copied)
  enter_reading(tab, "First", "10")
  expect tab.is_visible(not_copied)

  tab.type(slider("tester", "Second spring"), "80")
  expect not tab.is_visible(not_copied) and readings(tab) == ["10", "10.42"]
  expect advice(tab) == "In daylight, use 1/250 or slower. With flash, use X or slower."
  expect copy_link(tab) == "/?first=87&second=80#tester"
}

test "the longest name and its link fit a phone" {
  tab = open_tab("/?first=140&second=140&name={"W".repeat(40)}")
  tab.resize(320, 800)
  _ = copy_link(tab)
  expect not tab.overflows_horizontally(css("html"))
  expect not tab.overflows_horizontally(part("tester", ".tester"))
}
