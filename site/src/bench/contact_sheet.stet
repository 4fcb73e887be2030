// A strip of film with the same shot at every marked speed. Choosing a frame sets the dial.
import ../darkroom/photograph { Photograph }
import ../model/dial { Speed }
import ../model/shot { Shot }
import ../model/shutter { Delay, Shutter }

pub view ContactSheet(title: Str, shot: Shot, caption: fn(Shot) -> Text, on.choose: Delay) {
  <div class="sheet" role="group" aria-label={title}>
    <p class="legend">{title}</p>
    <div class="film">
      for speed in Speed.all {
        frame = Shot { ..shot, shutter: Shutter { ..shot.shutter, delay: speed.delay } }
        <button
          class="plain"
          aria-label="{speed.mark}, {caption(frame)}"
          aria-pressed={speed.delay == shot.shutter.delay}
          on.click={on.choose(speed.delay)}
        >
          <Photograph
            shot={frame}
            moment={frame.ends_at()}
            label="At {speed.mark}"
            strip_pixels={2}
            patience={patience(speed)}
          />
          <span><b>{speed.mark}</b>" "<span>{caption(frame)}</span></span>
        </button>
      }
    </div>
  </div>
}

// Six blurred wheels are too slow to paint at every step of a slider. So the frames wait for it to
// rest, and then take turns.
fn patience(speed: Speed) -> Duration { 80ms + 20ms * Int(speed) }
