// The lesson on flash, which shows where both curtains were at one instant.
import icons { Icon }
import ../bench/bench { Bench }
import ../bench/contact_sheet { ContactSheet }
import ../bench/controls { Adjustments }
import ../bench/playback { playback }
import ../bench/verdict { VerdictMark }
import ../model/dial { x_delay }
import ../model/flash { contact_moment }
import ../model/shot { Shot }
import ../model/shutter { Delay, Shutter }
import ../words

// A flash that's fired by hand keeps its moment when the shutter is adjusted. The camera's own
// contact follows the first curtain.
type Trigger = unfired | by_hand(Int) | contact

pub view FlashLesson() {
  var shutter = Shutter { delay: 4_000 }
  var trigger = Trigger.unfired

  live flash_at: Int? = match @trigger {
    :unfired => none
    :by_hand(moment) => moment
    :contact => contact_moment(@shutter)
  }

  live shot = Shot { shutter: @shutter, subject: :parlor(@flash_at) }
  live player = playback(@shot.ends_at(), :at(10_000), flash_at: @flash_at)

  fn fire_by_hand() {
    @player.pause()
    @trigger = :by_hand(@player.moment)
  }

  fn fire_by_contact() {
    @trigger = :contact
    @player.seek(contact_moment(@shutter))
  }

  fn set_dial_and_fire(delay: Delay) {
    @shutter.delay = delay
    fire_by_contact()
  }

  // Otherwise a weaker first spring would move the flash into the future, and out of the picture.
  task keep_up_with_contact {
    restart on @flash_at

    if @trigger == :contact and not @player.is_playing { fire_by_contact() }
  }

  <section id="flash">
    <Introduction/>
    <Bench label="A shutter and a flash" shot={@shot} player={@player}>
      <Finding shutter={@shutter} flash_at={@flash_at}/>
      <div class="actions">
        <button class="primary" on.click={fire_by_hand()}>
          <Icon name={icons.zap}/>"Fire the flash now"
        </button>
        <button on.click={fire_by_contact()}>"Let the camera time it"</button>
        <button on.click={set_dial_and_fire(x_delay)}>"Set the dial to X"</button>
      </div>
      <Adjustments shutter={edit @shutter}/>
      view footer() {
        <ContactSheet
          title="Timed by the camera, at every speed"
          shot={Shot { shutter: @shutter, subject: :parlor(contact_moment(@shutter)) }}
          caption={frame => words.contact_verdict(frame.shutter).text}
          on.choose={set_dial_and_fire(value)}
        />
      }
    </Bench>
    <Explanation/>
  </section>
}

view Finding(shutter: Shutter, flash_at: Int?) {
  <p class="finding" role="status">
    if flash_at is some(fired) {
      <VerdictMark verdict={words.flash_verdict(shutter, fired)} ending="."/>
      " {words.flash_finding(shutter, fired)}"
    } else {
      "The room is dark. Choose your moment, and fire."
    }
    " {words.flash_chance(shutter)}"
    if words.x_remark(shutter) is some(remark) { " {remark}" }
  </p>
}

view Introduction() {
  <div class="prose">
    <h2>"Half a cat"</h2>
    <p>
      "Daylight waits for the slit to come by. A flash doesn’t. It’s over in an instant, and lights "
      "only the strips that happen to be open just then. Here’s a dark room with my cat in it. Fire "
      "the flash in mid-travel, and then find a speed and a moment that get all of him."
    </p>
  </div>
}

view Explanation() {
  <div class="prose">
    <p>
      "Those black bars are the shadows of the curtains themselves. The one above is the "
      <b class="first">"first curtain"</b>", which is still in the way. The one below is the "
      <b class="second">"second curtain"</b>", which has already arrived. The strips under them "
      "still get their full time, but only of a dark room. Remember which is which, for later."
    </p>
    <p>
      "A flash is safe only when the entire frame is open, which shows as a green block on the graph. "
      "The camera’s own contact fires the moment the first curtain clears the top, so the delay has "
      "to be longer than the crossing. With healthy springs, 1/60 will do and 1/125 just won’t. That’s "
      "why this make’s dial has an X between them, painted red, with a delay of "
      "{words.microseconds(x_delay)}."
    </p>
  </div>
}
