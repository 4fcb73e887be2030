// A phone, and a finger on its screen.
import test_tabs { BrowserTab, css }

pub fn open_phone(address: Str, width: Int) -> BrowserTab {
  tab = test_tabs.open_blank_tab()
  tab.add_touch_screen()
  tab.resize(width, 800)
  tab.visit(address)
  tab
}

pub fn scroll_to_middle(tab: BrowserTab, control: Str) {
  tab.scroll_by(css("html"), 0.0, tab.bounding_box(control).y - 400.0)
}

// Lands a finger at this share of the way across a control, moves it by so many pixels, and lifts
// it.
pub fn slide_finger(tab: BrowserTab, control: Str, across: F64, right: F64, down: F64) {
  box = tab.bounding_box(control)
  (x, y) = (across * box.width, box.height / 2.0)
  tab.finger_down(control, x, y)
  tab.finger_move(control, x + right, y + down)
  tab.finger_up()
}
