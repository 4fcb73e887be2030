// A strip of film with the same shot at every marked speed. Choosing a frame sets the dial.
import ../darkroom/photograph { Photograph }
import ../model/dial { Speed }
import ../model/shot { Shot }
import ../model/shutter { Delay, Shutter }

pub view ContactSheet(title: Str, shot: Shot, caption: fn(Shot) -> Text, on.choose: Delay) {
  <div class="sheet" role="group" aria-label={title}>
    <p class="legend">{title}</p>
    <div class="film">
      for speed in Speed.all {
        <Frame
          speed={speed}
          shot={Shot { ..shot, shutter: Shutter { ..shot.shutter, delay: speed.delay } }}
          caption={caption}
          aria-pressed={speed.delay == shot.shutter.delay}
          on.click={on.choose(speed.delay)}
        />
      }
    </div>
  </div>
}

view Frame(speed: Speed, shot: Shot, caption: fn(Shot) -> Text, ...button) {
  // The picture and the caption both come from this, so neither gets ahead of the other.
  var shown = shot

  task catch_up {
    restart on shot

    // Six blurred wheels are too slow to paint at every step of a slider. So those frames wait for
    // it to rest, and then take turns.
    if shot.subject is :track(_) { await sleep(80ms + 20ms * Int(speed)) }
    @shown = shot
  }

  <button class="plain" aria-label="{speed.mark}, {caption(@shown)}" ...>
    <Photograph shot={@shown} moment={@shown.ends_at()} label="At {speed.mark}" strip_pixels={2}/>
    <span><b>{speed.mark}</b>" "<span>{caption(@shown)}</span></span>
  </button>
}
