// The browser's slider jumps to a finger as soon as it lands. This one waits for a tap or a drag.
import ./touch { finger }

pub view Slider(position: Int, on.slide: Int, ...input) {
  // Where the slider would have gone, had it followed the finger.
  var withheld: Int? = none
  live touch = finger(on.tap: if @withheld is some(wanted) { on.slide(wanted) })

  <input
    type="range"
    value={position}
    on.input={if @touch.may_be_scrolling { @withheld = value } else { on.slide(value) }}
    on.pointerdown={
      @withheld = none
      @touch.pointer_down(event)
    }
    on.pointermove={@touch.pointer_move(event)}
    on.pointerup={@touch.pointer_up(event)}
    on.pointercancel={@touch.pointer_cancel()}
    on.touchstart={@touch.touch_start(event.handle)}
    on.touchend={@touch.touch_end()}
    on.touchcancel={@touch.touch_end()}
    ...
  />
}
