// The chapter for a customer's own camera, set up from the repairer's readings.
import ../bench/bench { Bench }
import ../bench/contact_sheet { ContactSheet }
import ../bench/controls { AdjustmentPanel, SpringSlider }
import ../bench/playback { Position, playback }
import ../model/curtain { Tension }
import ../model/shot { Shot }
import ../model/shutter { Curtain, Delay, Shutter }
import ../model/worksheet { Worksheet }
import ../tester/arrival { DamageNotice, LinkKeeper }
import ../tester/readings { Fields }
import ../tester/report { Report }
import ../tester/sharing { CopyLink }
import ../words

pub view TesterLesson() {
  var worksheet = Worksheet(arrival.opening_camera)
  var delay = arrival.opening_delay
  live camera = @worksheet.camera
  live has_refusal = @worksheet.has_refusal()

  <section id="tester">
    <LinkKeeper camera={@camera} delay={@delay}/>
    <Introduction/>
    <DamageNotice camera={@camera}/>
    <div class="bench dark tester" role="group" aria-label="The tester">
      <Fields worksheet={edit @worksheet}/>
      <Report camera={@camera} chosen={@delay} on.choose={@delay = value}/>
      <CopyLink camera={@camera} has_refusal={@has_refusal}/>
    </div>
    <CameraBench
      shutter={@camera.at(@delay)}
      delay={edit @delay}
      on.slide={@worksheet.slide(value.0, value.1)}
    />
  </section>
}

// This takes the shutter and not the worksheet, so that it isn't drawn again for each key that's
// typed.
view CameraBench(shutter: Shutter, edit delay: Delay, on.slide: (Curtain, Tension)) {
  live shot = Shot { shutter, subject: :harbor }
  live player = playback(@shot.ends_at(), Position.finished)

  <Bench label="The camera on the tester" shot={@shot} player={@player}>
    <p class="finding" role="status">{words.finding(shutter)}</p>
    <AdjustmentPanel delay={edit @delay}>
      <SpringSlider
        curtain={:first}
        tension={shutter.first_tension}
        on.slide={on.slide((:first, value))}
      />
      <SpringSlider
        curtain={:second}
        tension={shutter.second_tension}
        on.slide={on.slide((:second, value))}
      />
    </AdjustmentPanel>
    view footer() {
      <ContactSheet
        title="This camera at every speed"
        shot={@shot}
        caption={frame => words.short_finding(frame.shutter)}
        on.choose={@delay = value}
      />
    }
  </Bench>
}

view Introduction() {
  <div class="prose">
    <h2>"On the tester"</h2>
    <p>
      "Now for your own camera. My tester times each curtain from the bottom strip to the top one, "
      "and those two readings are enough to tell which speeds you can trust. To try a reading, type "
      "it and press Enter."
    </p>
  </div>
}
