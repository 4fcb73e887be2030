// Tells a finger that works a sideways control from one that's scrolling the page. A finger, or a
// pen, does nothing as it lands, since it's too soon to know which.
import browser

// A finger is judged once it has gone this many pixels. No browser waits longer before it scrolls.
const judged_after = 16.0

// A browser may take a diagonal either way. So a finger that's within this many pixels of one is
// left to it, and counts as a tap if it lifts without having scrolled.
const too_close = 1.0

// A mouse and the keys leave this `absent`.
type Touch = absent | landed(x: F64, y: F64) | dragging | scrolling

pub helper finger(on.tap: PointerEvent) {
  var touch = Touch.absent
  var has_stopped_page = false

  // While this is true, the control has to leave everything as it is.
  pub live may_be_scrolling = @touch is :landed(_, _) | :scrolling

  pub fn pointer_down(event: PointerEvent) {
    @touch = if event.touch or event.pen {
      :landed(event.client_x, event.client_y)
    } else {
      :absent
    }

    @has_stopped_page = false
  }

  // This comes after `pointer_down`, unless another finger is already scrolling. It can't be
  // canceled if the page is still gliding from an earlier swipe.
  pub fn touch_start(event: EventHandle) {
    if @touch == :absent { @touch = :scrolling }
    @has_stopped_page = browser.event_of(event)?.cancelable == false
  }

  pub fn pointer_move(event: PointerEvent) {
    :landed(x, y) = @touch else return
    (across, upright) = ((event.client_x - x).abs(), (event.client_y - y).abs())
    if across.hypot(upright) < judged_after or (across - upright).abs() < too_close { return }
    @touch = if across > upright { :dragging } else { :scrolling }
  }

  pub fn pointer_up(event: PointerEvent) {
    is_tap = @touch is :landed(_, _) and not @has_stopped_page
    @touch = :absent
    if is_tap { on.tap(event) }
  }

  // The browser has taken the finger to scroll with, but its sliders may follow it until it lifts.
  pub fn pointer_cancel() { @touch = :scrolling }

  pub fn touch_end() { @touch = :absent }
}
