// The workbench on which every lesson and every solved mystery is shown.
import ../model/shot { Shot }
import ../words { microseconds }
import ./gate { Gate }
import ./playback { playback }
import ./scrubber { PlayButton, TimeSlider }

pub view Bench(label: Str, shot: Shot, player: playback) {
  <div class="bench dark" role="group" aria-label={label}>
    <div class="inside">
      <p class="legend">"Inside the camera"</p>
      <Gate shot={shot} moment={player.moment}/>
    </div>
    <div class="timeline">
      <div class="transport">
        <PlayButton player={player}/>
        <span class="clock">{microseconds(player.moment)}</span>
      </div>
      <TimeSlider player={player}/>
    </div>
  </div>
}
