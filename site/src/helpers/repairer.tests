// Ways to work the tester as the repairer does, and to read it back.
import test_tabs { BoundingBox, BrowserTab }
import ./benches { part, slider, text_of }
import ./phones { slide_finger }

pub const name_field = "Name (optional)"
pub const not_copied = "Not copied. Correct the entry above first."

// The tester's field for a curtain, which is "First" or "Second".
pub fn reading_field(curtain: Str) -> Text { "{curtain} curtain, in ms" }

pub fn enter_reading(tab: BrowserTab, curtain: Str, entry: Str) {
  tab.type(reading_field(curtain), entry)
  tab.press("enter")
}

pub fn readings(tab: BrowserTab) -> List<Text> {
  ["First", "Second"].map(curtain => tab.value(reading_field(curtain)))
}

// How far across a spring's slider this tension is. The thumb's middle stops 9 px from each end.
fn spring_x(box: BoundingBox, tension: Int) -> F64 {
  9.0 + (box.width - 18.0) * F64(tension - 60) / 80.0
}

// These three move one of the tester's springs while the focus may still be in a field.
pub fn click_spring(tab: BrowserTab, curtain: Str, tension: Int) {
  spring = slider("tester", "{curtain} spring")
  box = tab.bounding_box(spring)
  tab.point_at(spring, spring_x(box, tension), box.height / 2.0)
  tab.pointer_down()
  tab.pointer_up()
}

pub fn tap_spring(tab: BrowserTab, curtain: Str, tension: Int) {
  spring = slider("tester", "{curtain} spring")
  box = tab.bounding_box(spring)
  slide_finger(tab, spring, spring_x(box, tension) / box.width, 0.0, 0.0)
}

pub fn drag_spring(tab: BrowserTab, curtain: Str, tension: Int) {
  spring = slider("tester", "{curtain} spring")
  box = tab.bounding_box(spring)
  slide_finger(tab, spring, 0.5, spring_x(box, tension) - box.width / 2.0, 0.0)
}

pub fn advice(tab: BrowserTab) -> Text { text_of(tab, "tester", ".advice") }

// The report's rows, from the top down.
pub fn report_rows(tab: BrowserTab) -> List<Text> {
  List.filled_by(
    tab.count(part("tester", "tbody tr")),
    index => text_of(tab, "tester", "tbody tr:nth-child({index + 1}) > *"),
  )
}

pub fn shown_links(tab: BrowserTab) -> List<Text> { tab.texts(part("tester", ".address")) }

// Copies the link, sees that the page shows it, and gives what follows its site.
pub fn copy_link(tab: BrowserTab, by_finger: Bool = false) -> Text {
  if by_finger { tab.tap("Copy link") } else { tab.click("Copy link") }
  address = tab.copied() else panic("nothing was copied")
  expect shown_links(tab) == [address] and tab.is_visible("Copied.")
  expect address.starts_with("http")
  "/{(address.cut_text("://").1 else "").cut('/').1 else ""}"
}
