// The chapter for a customer's own camera, set up from the repairer's readings.
import ../bench/bench { Bench }
import ../bench/contact_sheet { ContactSheet }
import ../bench/controls { AdjustmentPanel, SpringSlider }
import ../bench/playback { Position, playback }
import ../model/shot { Shot }
import ../model/shutter { Curtain, Delay }
import ../model/worksheet { Worksheet }
import ../tester/arrival { DamageNotice, LinkKeeper }
import ../tester/readings { Fields }
import ../tester/report { Report }
import ../tester/sharing { CopyLink }
import ../words

pub view TesterLesson() {
  var worksheet = Worksheet(arrival.opening_camera)
  var delay = arrival.opening_delay
  live camera = @worksheet.camera

  <section id="tester">
    <LinkKeeper camera={@camera} delay={@delay}/>
    <Introduction/>
    <DamageNotice camera={@camera}/>
    <div class="bench dark tester" role="group" aria-label="The tester">
      <Fields worksheet={edit @worksheet}/>
      <Report camera={@camera} chosen={@delay} on.choose={@delay = value}/>
      <CopyLink camera={@camera} has_refusal={@worksheet.has_refusal()}/>
    </div>
    <CameraBench worksheet={edit @worksheet} delay={edit @delay}/>
  </section>
}

view CameraBench(edit worksheet: Worksheet, edit delay: Delay) {
  live camera = @worksheet.camera
  live shot = Shot { shutter: @camera.at(@delay), subject: :harbor }
  live player = playback(@shot.ends_at(), Position.finished)

  <Bench label="The camera on the tester" shot={@shot} player={@player}>
    <p class="finding" role="status">{words.finding(@shot.shutter)}</p>
    <AdjustmentPanel delay={edit @delay}>
      for curtain in Curtain.all {
        <SpringSlider
          curtain={curtain}
          tension={@camera.tension(curtain)}
          on.slide={@worksheet.slide(curtain, value)}
        />
      }
    </AdjustmentPanel>
    view footer() {
      <ContactSheet
        title="This camera at every speed"
        shot={@shot}
        caption={frame => words.short_finding(frame.shutter)}
        on.choose={@delay = value}
      />
    }
  </Bench>
}

view Introduction() {
  <div class="prose">
    <h2>"On the tester"</h2>
    <p>
      "Now for your own camera. My tester times each curtain from the bottom strip to the top one, "
      "and those two readings are enough to tell which speeds you can trust. To try a reading, type "
      "it and press Enter."
    </p>
  </div>
}
