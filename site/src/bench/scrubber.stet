// The controls that move a bench through time.
import icons { Icon }
import ./playback { playback }
import ./slider { Slider }
import ../words { microseconds }

// How far an arrow key moves. With Shift held, the slider takes its own step of one microsecond.
const key_step = 100

pub view PlayButton(player: playback) {
  <button class="play" on.click={if player.is_playing { player.pause() } else { player.play() }}>
    if player.is_playing {
      <Icon name={icons.pause}/>
      "Pause"
    } else {
      <Icon name={icons.play}/>
      if 0 < player.moment < player.last_moment { "Play on" } else { "Release" }
    }
  </button>
}

pub view TimeSlider(player: playback) {
  <Slider
    class="time"
    aria-label="Time"
    aria-valuetext={microseconds(player.moment)}
    min="0"
    max={player.last_moment}
    position={player.moment}
    on.slide={player.seek(value)}
    on.keydown.left.prevent={player.seek(player.moment - key_step)}
    on.keydown.right.prevent={player.seek(player.moment + key_step)}
    on.keydown.down.prevent={player.seek(player.moment - key_step)}
    on.keydown.up.prevent={player.seek(player.moment + key_step)}
  />
}
