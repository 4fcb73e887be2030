// The workbench on which every lesson and every solved mystery is shown.
import ../darkroom/photograph { Photograph }
import ../model/shot { Shot }
import ../words { microseconds }
import ./gate { Gate }
import ./playback { playback }
import ./scrubber { PlayButton, TimeSlider }

pub view Bench(label: Str, shot: Shot, player: playback) {
  <div class="bench dark" role="group" aria-label={label}>
    <div class="inside">
      <p class="legend">"Inside the camera"</p>
      <Gate shot={shot} moment={player.moment}/>
    </div>
    <div class="result">
      <p class="legend">"The picture so far"</p>
      <div class="print">
        <Photograph shot={shot} moment={player.moment} label="The picture so far"/>
      </div>
    </div>
    <div class="timeline">
      <div class="transport">
        <PlayButton player={player}/>
        <span class="clock">{microseconds(player.moment)}</span>
      </div>
      <TimeSlider player={player}/>
    </div>
  </div>
}
