// The chapter for a customer's own camera, set up from the repairer's readings.
import router
import ../bench/bench { Bench }
import ../bench/contact_sheet { ContactSheet }
import ../bench/controls { AdjustmentPanel, SpringSlider }
import ../bench/playback { Position, playback }
import ../model/dial { Speed }
import ../model/link { query_of, read_link }
import ../model/shot { Shot }
import ../model/shutter { Curtain, Shutter }
import ../model/worksheet { Worksheet }
import ../tester/readings { Fields }
import ../tester/report { Report }
import ../tester/sharing { CopyLink }
import ../words

pub view TesterLesson() {
  var link = read_link(query_of(router.url))
  var worksheet = Worksheet(@link.camera())
  var delay = Speed.thousandth.delay
  var is_warning = @link == :damaged

  live camera = @worksheet.camera
  live shutter = @camera.at(@delay)
  live shot = Shot { shutter: @shutter, subject: :harbor }
  live player = playback(@shot.ends_at(), Position.finished)

  // A link that has been cut short has lost its #tester.
  task come_into_view {
    if @link != :absent and router.fragment().is_empty() { Window.scroll_to("tester") }
  }

  task stop_warning {
    restart on @shutter.first_tension, @shutter.second_tension

    if @shutter != Shutter { delay: @delay } { @is_warning = false }
  }

  // A browser that's sent to the address that it's already at doesn't load the page again, so the
  // link would open whatever the camera had been changed to. Any other parameter prevents that.
  task mark_address {
    run while @link != :absent
      and router.query("changed") is none
      and (@camera != @link.camera() or @delay != Speed.thousandth.delay)

    router.replace(router.with_current_query("?changed=yes#{router.fragment()}"))
  }

  <section id="tester">
    <Introduction/>
    if @is_warning {
      <p class="alert danger" role="alert">"This link is damaged, so this isn't your camera."</p>
    }
    <div class="bench dark tester" role="group" aria-label="The tester">
      <Fields worksheet={edit @worksheet}/>
      <Report camera={@camera} chosen={@delay} on.choose={@delay = value}/>
      <CopyLink camera={@camera} has_refusal={@worksheet.has_refusal()}/>
    </div>
    <Bench label="The camera on the tester" shot={@shot} player={@player}>
      <p class="finding" role="status">{words.finding(@shutter)}</p>
      <AdjustmentPanel delay={edit @delay}>
        for curtain in Curtain.all {
          <SpringSlider
            curtain={curtain}
            tension={@camera.tension(curtain)}
            on.slide={@worksheet.slide(curtain, value)}
          />
        }
      </AdjustmentPanel>
      view footer() {
        <ContactSheet
          title="This camera at every speed"
          shot={@shot}
          caption={frame => words.short_finding(frame.shutter)}
          on.choose={@delay = value}
        />
      }
    </Bench>
  </section>
}

view Introduction() {
  <div class="prose">
    <h2>"On the tester"</h2>
    <p>
      "Now for your own camera. My tester times each curtain from the bottom strip to the top one, "
      "and those two readings are enough to tell which speeds you can trust. To try a reading, type "
      "it and press Enter."
    </p>
  </div>
}
