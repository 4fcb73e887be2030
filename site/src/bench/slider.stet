// The browser's slider jumps to a finger as soon as it lands. This one waits for a tap or a drag.
import browser
import ./touch { finger }

pub view Slider(position: Int, on.slide: Int, ...input) {
  live pointer = finger()

  // Where the slider would have gone, had it followed the finger. No code here puts the thumb back.
  // Stet does, since it sets an input to its `value` again after each `on.input`.
  var withheld: Int? = none

  <input
    type="range"
    value={position}
    on.mount={@pointer.watch(element)}
    on.pointerdown={@withheld = none}
    on.input={if @pointer.may_be_scrolling { @withheld = value } else { on.slide(value) }}
    on.pointerup={if @pointer.has_tapped and @withheld is some(wanted) { on.slide(wanted) }}
    ...
  />
}
