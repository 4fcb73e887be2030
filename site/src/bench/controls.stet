// The sliders that adjust a shutter.
import ../model/curtain { Tension, strongest_tension, weakest_tension }
import ../model/dial { Speed, notch_of, notches, speed_name }
import ../model/shutter { Curtain, Delay, Shutter }
import ../words { microseconds }
import ./slider { Slider }

// All three adjustments, for the lessons that go inside the camera.
pub view Adjustments(edit shutter: Shutter) {
  <AdjustmentPanel delay={edit @shutter.delay}>
    <SpringSlider
      curtain={:first}
      tension={@shutter.first_tension}
      on.slide={@shutter.first_tension = value}
    />
    <SpringSlider
      curtain={:second}
      tension={@shutter.second_tension}
      on.slide={@shutter.second_tension = value}
    />
  </AdjustmentPanel>
}

// The children are the two springs' sliders, which go side by side above the delay's.
pub view AdjustmentPanel(edit delay: Delay, children: view()) {
  <div class="adjustments">
    children()
    <div class="across"><DelaySlider delay={edit @delay}/></div>
  </div>
}

pub view SpringSlider(curtain: Curtain, tension: Tension, on.slide: Tension) {
  <div class={curtain.name}>
    <Setting
      name="{curtain.title} spring"
      reading="{tension}%"
      min={weakest_tension}
      max={strongest_tension}
      position={tension}
      on.slide={on.slide(value)}
    />
  </div>
}

pub view DelaySlider(edit delay: Delay) {
  <Setting
    name="Delay"
    reading="{microseconds(@delay)} · {speed_name(@delay)} s"
    min="0"
    max={notches.size - 1}
    position={notch_of(@delay)}
    on.slide={@delay = notches[value]}
  />
}

pub view SpeedDial(edit delay: Delay) {
  <div class="segmented choices" role="group" aria-label="Speed dial">
    for speed in Speed.all {
      <button aria-pressed={@delay == speed.delay} on.click={@delay = speed.delay}>
        {speed.mark}
      </button>
    }
  </div>
}

pub view Setting(name: Str, reading: Str, position: Int, on.slide: Int, ...Slider) {
  <label class="setting">
    <span>{name}</span>
    <span class="figure">{reading}</span>
    <Slider
      class="across"
      aria-label={name}
      aria-valuetext={reading}
      position={position}
      on.slide={on.slide(value)}
      ...
    />
  </label>
}
