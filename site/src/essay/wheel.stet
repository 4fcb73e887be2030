// The lesson on a moving subject, which every strip catches at a different time.
import ../bench/bench { Bench }
import ../bench/contact_sheet { ContactSheet }
import ../bench/controls { Adjustments, Setting }
import ../bench/playback { Position, playback }
import ../model/shot { Shot }
import ../model/shutter { Shutter }
import ../model/wheel { RoadSpeed, fastest }
import ../words

pub view WheelLesson() {
  var shutter = Shutter { delay: 1_000 }
  var speed: RoadSpeed = 160
  live shot = Shot { shutter: @shutter, subject: :track(@speed) }
  live player = playback(@shot.ends_at(), Position.finished)

  <section id="wheel">
    <Introduction/>
    <Bench label="A shutter and a rolling wheel" shot={@shot} player={@player}>
      <p class="finding" role="status">{words.wheel_finding(@shutter, @speed)}</p>
      <Setting
        name="Wheel"
        reading={words.road_speed(@speed)}
        min={-fastest}
        max={fastest}
        step="20"
        position={@speed}
        on.slide={@speed = value}
      />
      <Adjustments shutter={edit @shutter}/>
      view footer() {
        <ContactSheet
          title="The same wheel at every speed"
          shot={@shot}
          caption={blur_caption}
          on.choose={@shutter.delay = value}
        />
      }
    </Bench>
    <Explanation/>
  </section>
}

// A frame may be behind the slider, so this goes by the frame's own speed.
fn blur_caption(frame: Shot) -> Text {
  :track(speed) = frame.subject else panic("this sheet has only wheels")
  words.smear(frame.shutter, speed)
}

view Introduction() {
  <div class="prose">
    <h2>"The leaning wheel"</h2>
    <p>
      "At 1/1000, each strip gets a thousandth of a second, but they don’t all get the same "
      "thousandth. The slit needs nine of them to climb the frame. This wheel has escaped from a "
      "racing car, and it’s perfectly round. I’ve drawn its ghost on the curtains. Release the "
      "shutter, and watch it slip sideways while its picture is being taken."
    </p>
  </div>
}

view Explanation() {
  <div class="prose">
    <p>
      "The poles stay upright, because they stayed put. The spokes bend, because the wheel turned "
      "as well. Send it the other way and it leans the other way. Weaken both springs and it leans "
      "further, since the slit takes longer to climb. A longer delay doesn’t straighten it, but "
      "only hides the lean in a blur."
    </p>
    <p>
      "This is the one complaint that I can’t repair, because nothing is broken. Jacques Henri "
      "Lartigue caught a racing car this way before the First World War, and that picture hangs in "
      "museums. Your phone reads its sensor a row at a time, and does the same to propellers."
    </p>
  </div>
}
