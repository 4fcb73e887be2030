// The opening lesson: a healthy shutter, slowed down.
import ../bench/bench { Bench }
import ../bench/playback { playback }
import ../model/shot { Shot }
import ../model/shutter { Shutter }

pub view SlitLesson() {
  var shutter = Shutter { delay: 2_000 }
  live shot = Shot { shutter: @shutter, subject: :harbor }
  live player = playback(@shot.ends_at(), :at(10_000))

  <section id="slit">
    <Bench label="A healthy shutter" shot={@shot} player={@player}/>
    <div class="prose">
      <p>
        "People bring me cameras that take lovely pictures indoors and ruin every one at the beach. "
        "They suspect the lens, or the film, or themselves. It’s nearly always two pieces of cloth."
      </p>
      <p>
        "Just in front of the film hang two curtains, each pulled by its own spring. Press the "
        "button, and the "<b class="first">"first curtain"</b>" sets off and uncovers the film. "
        "A moment later the "<b class="second">"second curtain"</b>" chases it and covers the film "
        "again. The whole race is over in a tenth of a blink, so here it’s slowed down more than a "
        "hundred times."
      </p>
    </div>
  </section>
}
