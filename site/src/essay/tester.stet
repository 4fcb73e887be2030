// The chapter for a customer's own camera, set up from the repairer's readings.
import ../bench/bench { Bench }
import ../bench/contact_sheet { ContactSheet }
import ../bench/controls { Adjustments }
import ../bench/playback { Position, playback }
import ../model/camera { Camera }
import ../model/dial { Speed }
import ../model/shot { Shot }
import ../model/shutter { Shutter }
import ../tester/readings { ReadingField }
import ../tester/report { Report }
import ../words

pub view TesterLesson() {
  var shutter = Shutter { delay: Speed.thousandth.delay }
  live camera = Camera {
    first_tension: @shutter.first_tension,
    second_tension: @shutter.second_tension,
  }

  live shot = Shot { shutter: @shutter, subject: :harbor }
  live player = playback(@shot.ends_at(), Position.finished)

  <section id="tester">
    <Introduction/>
    <div class="bench dark tester" role="group" aria-label="The tester">
      <div class="entries">
        <ReadingField curtain={:first} tension={edit @shutter.first_tension}/>
        <ReadingField curtain={:second} tension={edit @shutter.second_tension}/>
      </div>
      <Report camera={@camera} chosen={@shutter.delay} on.choose={@shutter.delay = value}/>
    </div>
    <Bench label="The camera on the tester" shot={@shot} player={@player}>
      <p class="finding" role="status">{words.finding(@shutter)}</p>
      <Adjustments shutter={edit @shutter}/>
      view footer() {
        <ContactSheet
          title="This camera at every speed"
          shot={@shot}
          caption={frame => words.short_finding(frame.shutter)}
          on.choose={@shutter.delay = value}
        />
      }
    </Bench>
  </section>
}

view Introduction() {
  <div class="prose">
    <h2>"On the tester"</h2>
    <p>
      "Now for your own camera. My tester times each curtain from the bottom strip to the top one, "
      "and those two readings are enough to tell which speeds you can trust. To try a reading, type "
      "it and press Enter."
    </p>
  </div>
}
