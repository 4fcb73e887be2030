// A solved mystery's own shutter, put on the lessons' bench to be watched and mended.
import ../bench/bench { Bench }
import ../bench/controls { Adjustments }
import ../bench/playback { Position, playback }
import ../model/curtain { factory_tension }
import ../model/mystery { Mystery }
import ../model/shot { Shot }
import ../model/shutter { Shutter }
import ../words

pub view Repair(mystery: Mystery) {
  var shutter = mystery.shot().shutter
  live shot = Shot { ..mystery.shot(), shutter: @shutter }
  live player = playback(@shot.ends_at(), Position.finished, flash_at: @shot.flash_at())

  <div class="prose">
    <p>
      "Here’s that camera with its back off. Release it to see the frame spoiled again, or mend it yourself."
    </p>
  </div>
  <Bench label="The mystery camera" shot={@shot} player={@player}>
    <p class="finding" role="status">
      if is_as_new(@shutter) { <b class="good">"Mended. "</b> }
      if @shot.flash_at() is some(fired) {
        {words.flash_finding(@shutter, fired)}
        if is_as_new(@shutter) {
          " Even a healthy camera leaves bars when its flash fires in mid-travel."
        }
      } else {
        {words.finding(@shutter)}
      }
      if @shutter.first_tension == @shutter.second_tension and not is_as_new(@shutter) {
        " But now both springs are off their factory tension."
      }
    </p>
    <Adjustments shutter={edit @shutter}/>
  </Bench>
}

fn is_as_new(shutter: Shutter) -> Bool {
  shutter.first_tension == factory_tension and shutter.second_tension == factory_tension
}
