// The fields for the two curtains' travel times.
import ../model/curtain { Tension }
import ../model/reading {
  longest_reading, parse_reading, reading_of, reading_text, shortest_reading, tension_for,
}
import ../model/shutter { Curtain }

pub view ReadingField(curtain: Curtain, edit tension: Tension) {
  // This stays as it was entered, for as long as the spring does.
  var entry = reading_text(reading_of(@tension))
  live entered = parse_reading(@entry).map(reading => tension_for(reading))

  // An entry counts only once it's finished. Otherwise 12.04 would set the spring on its way
  // through 12.
  fn enter(text: Str) {
    @entry = text
    if @entered is some(entered) { @tension = entered }
  }

  task follow_slider {
    restart on @tension

    if @entered != @tension { @entry = reading_text(reading_of(@tension)) }
  }

  <div class="field">
    <label>
      <span class={curtain.name}>
        if curtain == :first { "First curtain" } else { "Second curtain" }
        ", in ms"
      </span>
      <input
        inputmode="decimal"
        autocomplete="off"
        aria-invalid={@entered is none}
        aria-describedby="refusal-{curtain.name}"
        value={@entry}
        on.change={enter(value)}
      />
    </label>
    <p class="refusal bad" id="refusal-{curtain.name}" role="status">
      if @entered is none {
        "Enter {reading_text(shortest_reading)} to {reading_text(longest_reading)} ms, "
        "with up to two decimals."
      }
    </p>
  </div>
}
