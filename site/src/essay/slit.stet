// The opening lesson: a healthy shutter, slowed down.
import ../bench/bench { Bench }
import ../bench/controls { DelaySlider, SpeedDial }
import ../bench/playback { playback }
import ../model/curtain { strip_count }
import ../model/shot { Shot }
import ../model/shutter { Shutter }
import ../words

pub view SlitLesson() {
  var shutter = Shutter { delay: 2_000 }
  live shot = Shot { shutter: @shutter, subject: :harbor }
  live player = playback(@shot.ends_at(), :at(10_000))

  <section id="slit">
    <Bench label="A healthy shutter" shot={@shot} player={@player}>
      <p class="finding">{words.progress(@shutter, @player.moment)}</p>
      <DelaySlider delay={edit @shutter.delay}/>
      <SpeedDial delay={edit @shutter.delay}/>
    </Bench>
    <div class="prose">
      <p>
        "People bring me cameras that take lovely pictures indoors and ruin every one at the beach. "
        "They suspect the lens, or the film, or themselves. It’s nearly always two pieces of cloth."
      </p>
      <p>
        "Just in front of the film hang two curtains, each pulled by its own spring. Press the "
        "button, and the "<b class="first">"first curtain"</b>" sets off and uncovers the film. "
        "A moment later the "<b class="second">"second curtain"</b>" chases it and covers the film "
        "again. The whole race is over in a tenth of a blink, so here it’s slowed down more than a "
        "hundred times."
      </p>
      <p>
        "The speed dial doesn’t make the curtains any faster. It only sets the "<b>"delay"</b>
        " between them. Slide it to 1/30 and the whole frame stands open for a while. Slide it to "
        "1/1000 and the second curtain leaves so soon that all there is between them is a "
        "traveling slit. (I adjust the aperture to match, so a healthy picture is as bright at any speed.)"
      </p>
      <p>
        "So think of the film as {strip_count} thin strips, each with its own stopwatch. It starts "
        "when the strip is uncovered and stops when it’s covered. Click the picture to read one. "
        "On the graph it’s the white line from one curtain to the other, and the bars beside the "
        "picture show all {strip_count} at once."
      </p>
      <p>
        "The slit widens as the curtains gather speed, but it also passes more quickly, and every "
        "stopwatch shows the same time. That holds for as long as the two springs agree."
      </p>
    </div>
  </section>
}
