// The workbench on which every lesson and every solved mystery is shown.
import ../darkroom/photograph { Photograph }
import ../model/curtain { Strip, strip_count }
import ../model/shot { Shot }
import ../words { microseconds }
import ./chart { Chart }
import ./gate { Gate }
import ./playback { playback }
import ./scrubber { PlayButton, TimeSlider }
import ./strips { ExposureBars, StripPicker, StripReading, strip_under }

// The children are the lesson's own controls, and the footer goes under everything else.
pub view Bench(
  label: Str,
  shot: Shot,
  player: playback,
  children: view(),
  footer: view() = view() {},
) {
  var strip: Strip = strip_count / 2 - 1

  <div class="bench dark" role="group" aria-label={label}>
    <div class="inside">
      <p class="legend">"Inside the camera"</p>
      <Gate shot={shot} moment={player.moment}/>
    </div>
    <Result shot={shot} moment={player.moment} strip={edit @strip}/>
    <div class="timeline">
      <Chart shot={shot} strip={@strip} player={player}/>
      <TimeSlider player={player}/>
      <div class="transport">
        <PlayButton player={player}/>
        <span class="clock">{microseconds(player.moment)}</span>
      </div>
    </div>
    <div class="controls">children()</div>
    <div class="footer">footer()</div>
  </div>
}

view Result(shot: Shot, moment: Int, edit strip: Strip) {
  <div class="result">
    <p class="legend">"The picture so far"</p>
    <p class="legend over-bars">"Exposure"</p>
    <div class="print" role="presentation" on.click={@strip = strip_under(event)}>
      <Photograph shot={shot} moment={moment} label="The picture so far"/>
    </div>
    <div class="beside"><StripPicker strip={edit @strip}/></div>
    <div class="beside"><ExposureBars shutter={shot.shutter} moment={moment}/></div>
    <div class="below"><StripReading shutter={shot.shutter} strip={@strip}/></div>
  </div>
}
