// The sliders that adjust a shutter.
import ../model/dial { Speed, notch_of, notches, speed_name }
import ../model/shutter { Delay }
import ../words { microseconds }

pub view DelaySlider(edit delay: Delay) {
  <Setting
    name="Delay"
    reading="{microseconds(@delay)} · {speed_name(@delay)} s"
    min="0"
    max={notches.size - 1}
    position={notch_of(@delay)}
    on.slide={@delay = notches[value]}
  />
}

pub view SpeedDial(edit delay: Delay) {
  <div class="segmented dial" role="group" aria-label="Speed dial">
    for speed in Speed.all {
      <button aria-pressed={@delay == speed.delay} on.click={@delay = speed.delay}>
        {speed.mark}
      </button>
    }
  </div>
}

pub view Setting(name: Str, reading: Str, position: Int, on.slide: Int, ...input) {
  <label class="setting">
    <span>{name}</span>
    <span class="figure">{reading}</span>
    <input
      type="range"
      aria-label={name}
      aria-valuetext={reading}
      value={position}
      on.input={on.slide(value)}
      ...
    />
  </label>
}
