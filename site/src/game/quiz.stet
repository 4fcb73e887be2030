// The guessing game.
import icons { Icon }
import ../model/roll { Roll }
import ../model/shutter { Curtain }
import ./clues
import ./light_table { LightTable }
import ./repair { Repair }

var roll = fresh_roll()

fn fresh_roll() -> Roll { Roll(Random.below(1_000_000_000)) }

fn go_on() {
  if @roll.is_finished() { @roll = fresh_roll() } else { @roll.wind_on() }
  Window.focus("frame-title")
}

pub view Quiz() {
  live mystery = @roll.current()
  live guess = @roll.current_guess()

  <div class="bench dark quiz" role="group" aria-label="Mystery frames">
    <header>
      <h3 id="frame-title" tabindex="-1">"Frame {@roll.position + 1} of {@roll.frames.size}"</h3>
      <Tally/>
    </header>
    <p class="note">{clues.note(@mystery.scene)}</p>
    <LightTable mystery={@mystery}/>
    <div class="actions guesses" role="group" aria-labelledby="question">
      <p id="question">"Which curtain spoiled it?"</p>
      for curtain in Curtain.all {
        <button
          class={curtain.name}
          aria-pressed={@guess == curtain}
          disabled={@guess is not none}
          on.click={@roll.guess(curtain)}
        >
          "The {curtain.name} curtain"
        </button>
      }
    </div>
    <div class="outcome">
      <div role="status">
        if @guess is not none { <Solution/> }
      </div>
      if @guess is none {
        <details><summary>"Give me a hint"</summary>{clues.hint(@mystery.scene)}</details>
      } else {
        <button class="primary" autofocus on.click={go_on()}>
          if @roll.is_finished() { "Load a new roll" } else { "Next frame" }
        </button>
      }
    </div>
  </div>
  if @guess is not none { <Repair mystery={@mystery}/> }
}

view Solution() {
  <p class="solution">
    if @roll.was_right(@roll.position) == true {
      <b class="good">"Right."</b>
    } else {
      <b class="bad">"Not this time."</b>
    }
    " {clues.solution(@roll.current())}"
  </p>
  if @roll.is_finished() {
    <p class="score">
      <b>"You solved {@roll.score()} of {@roll.frames.size}."</b>
      if @roll.score() == @roll.frames.size {
        " Come by on Monday, and I’ll find you an apron."
      } else {
        " There’s plenty more film."
      }
    </p>
  }
}

view Tally() {
  <ol class="tally">
    for frame in 0..@roll.frames.size {
      <li aria-current={frame == @roll.position}>
        match @roll.was_right(frame) {
          some(true) => <span class="good" role="img" aria-label="Right">
            <Icon name={icons.check}/>
          </span>
          some(false) => <span class="bad" role="img" aria-label="Wrong">
            <Icon name={icons.x}/>
          </span>
          none => "{frame + 1}"
        }
      </li>
    }
  </ol>
}
