// The fields that the repairer fills in: each curtain's travel time, and the camera's name.
import ../model/camera { Name, longest_name }
import ../model/curtain { Tension }
import ../model/reading {
  longest_reading, parse_reading, reading_of, reading_text, shortest_reading, tension_for,
}
import ../model/shutter { Curtain }

pub view ReadingField(curtain: Curtain, edit tension: Tension) {
  // This stays as it was entered, for as long as the spring does.
  var entry = reading_text(reading_of(@tension))
  live entered = parse_reading(@entry).map(reading => tension_for(reading))

  // An entry counts only once it's finished. Otherwise 12.04 would set the spring on its way
  // through 12.
  fn enter(text: Str) {
    @entry = text
    if @entered is some(entered) { @tension = entered }
  }

  task follow_slider {
    restart on @tension

    if @entered != @tension { @entry = reading_text(reading_of(@tension)) }
  }

  <div class="field">
    <label>
      <span class={curtain.name}>
        if curtain == :first { "First curtain" } else { "Second curtain" }
        ", in ms"
      </span>
      <input
        inputmode="decimal"
        autocomplete="off"
        aria-invalid={@entered is none}
        aria-describedby="refusal-{curtain.name}"
        value={@entry}
        on.change={enter(value)}
      />
    </label>
    <p class="refusal bad" id="refusal-{curtain.name}" role="status">
      if @entered is none {
        "Enter {reading_text(shortest_reading)} to {reading_text(longest_reading)} ms, "
        "with up to two decimals."
      }
    </p>
  </div>
}

pub view NameField(edit name: Name) {
  var entry: Text = @name
  live is_refused = Name.of(@entry) is none

  <div class="field name">
    <label>
      <span>"Name (optional)"</span>
      <input
        autocomplete="off"
        aria-invalid={@is_refused}
        aria-describedby="refusal-name"
        value={edit @entry}
        on.input={if Name.of(@entry) is some(name) { @name = name }}
      />
    </label>
    <p class="refusal bad" id="refusal-name" role="status">
      if @is_refused { "Enter up to {longest_name} characters." }
    </p>
  </div>
}
