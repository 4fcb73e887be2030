// The lesson on springs that disagree, and why that shows only at fast speeds.
import ../bench/bench { Bench }
import ../bench/contact_sheet { ContactSheet }
import ../bench/controls { Adjustments }
import ../bench/playback { Position, playback }
import ../model/curtain { Tension }
import ../model/shot { Shot }
import ../model/shutter { Delay, Shutter }
import ../words

table Example  | label: Str     | first: Tension | second: Tension {
  factory      | "As new"       | 100            | 100
  tired_first  | "Tired first"  | 87             | 100
  tired_second | "Tired second" | 100            | 80
  both_tired   | "Both tired"   | 75             | 75
}

fn Example.at(self, delay: Delay) -> Shutter {
  Shutter { first_tension: @first, second_tension: @second, delay }
}

pub view SpringsLesson() {
  var shutter = Example.tired_first.at(1_000)
  live shot = Shot { shutter: @shutter, subject: :harbor }
  live player = playback(@shot.ends_at(), Position.finished)

  <section id="springs">
    <Introduction/>
    <Bench label="A shutter with adjustable springs" shot={@shot} player={@player}>
      <p class="finding" role="status">{words.finding(@shutter)}</p>
      <Adjustments shutter={edit @shutter}/>
      <div class="segmented choices" role="group" aria-label="Examples">
        for example in Example.all {
          <button
            aria-pressed={@shutter == example.at(@shutter.delay)}
            on.click={@shutter = example.at(@shutter.delay)}
          >
            {example.label}
          </button>
        }
      </div>
      view footer() {
        <ContactSheet
          title="The same springs at every speed"
          shot={@shot}
          caption={frame => words.short_finding(frame.shutter)}
          on.choose={@shutter.delay = value}
        />
      }
    </Bench>
    <Explanation/>
  </section>
}

view Introduction() {
  <div class="prose">
    <h2>"Dark edges"</h2>
    <p>
      "After sixty years, springs get tired, and they seldom tire together. The camera below has a "
      "weak "<b class="first">"first spring"</b>". Release it, and watch the "
      <b class="second">"second curtain"</b>" gain on the first until the slit is squeezed almost "
      "shut. Then see if you can put it right."
    </p>
  </div>
}

view Explanation() {
  <div class="prose">
    <p>
      "A tired "<b class="first">"first spring"</b>" makes the far edge "<em>"dark"</em>". A tired "
      <b class="second">"second spring"</b>" lets the slit gape, and makes it "<em>"pale"</em>". "
      "If both are equally tired the picture is perfectly even, since all that matters here is that "
      "they match."
    </p>
    <p>
      "Now look along the strip of film. A curtain that’s late is late by the same few hundred "
      "microseconds, whatever the dial says. Out of the 32,000 at 1/30, you’d never miss them. Out "
      "of the 1,000 at 1/1000, they’re most of the picture. That’s why your camera behaves indoors "
      "and fails at the beach."
    </p>
  </div>
}
