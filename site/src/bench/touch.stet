// Tells a finger that works a sideways control from one that's scrolling the page. A finger, or a
// pen, does nothing as it lands, since it's too soon to know which.
import browser

// A finger is judged once it has gone this many pixels. No browser waits longer before it scrolls.
const judged_after = 16.0

// A browser may take a diagonal either way. So a finger that's within this many pixels of one is
// left to it, and counts as a tap if it lifts without having scrolled.
const too_close = 1.0

// A mouse and the keys leave this `absent`.
type Gesture = absent | landed(x: F64, y: F64) | dragging | scrolling

// A control has this `watch` its element, and then asks it what each event means.
pub helper finger() {
  var gesture = Gesture.absent
  var has_stopped_page = false

  // This is the pointer that's down on the control, if any is. It may be a mouse.
  var holder: Int? = none

  // Whether the last pointer to lift was a finger that tapped.
  pub var has_tapped = false

  // While this is true, the control has to leave everything as it is.
  pub live may_be_scrolling = @gesture is :landed(_, _) | :scrolling

  pub fn is_dragging(pointer_id: Int) -> Bool { @holder == pointer_id and not @may_be_scrolling }

  // The pointer's listeners capture, so that they come before the control's own handlers.
  pub fn watch(control: Element) {
    control.on_pointerdown(event => land(control, event), capture: true)
    control.on_pointermove(event => judge(event), capture: true)
    control.on_pointerup(_ => lift(), capture: true)
    control.on_pointercancel(_ => give_way(), capture: true)
    control.on_touchstart(event => start_touch(event), passive: false)
    control.on_touchend(_ => @gesture = :absent)
    control.on_touchcancel(_ => @gesture = :absent)
  }

  fn land(control: Element, event: browser.PointerEvent) {
    if event.button != 0 { return }
    @holder = event.pointer_id
    @has_stopped_page = false
    @gesture = if event.pointer_type is "touch" | "pen" {
      :landed(event.client_x, event.client_y)
    } else {
      :absent
    }

    // A pen has to be heard even if it lifts elsewhere. A browser sees to that for a finger.
    if event.pointer_type == "pen" { control.set_pointer_capture(event.pointer_id) }
  }

  // This comes after `land`, unless another finger is already scrolling. It can't be canceled if
  // the page is still gliding from an earlier swipe.
  fn start_touch(event: TouchEvent) {
    if @gesture == :absent { @gesture = :scrolling }
    @has_stopped_page = not event.cancelable
  }

  fn judge(event: browser.PointerEvent) {
    if @holder != event.pointer_id { return }
    :landed(x, y) = @gesture else return
    (across, upright) = ((event.client_x - x).abs(), (event.client_y - y).abs())
    if across.hypot(upright) < judged_after or (across - upright).abs() < too_close { return }
    @gesture = if across > upright { :dragging } else { :scrolling }
  }

  fn lift() {
    @has_tapped = @gesture is :landed(_, _) and not @has_stopped_page
    @gesture = :absent
    @holder = none
  }

  // The browser has taken the finger to scroll with, but its sliders may follow it until the touch
  // ends.
  fn give_way() {
    @gesture = :scrolling
    @holder = none
  }
}
