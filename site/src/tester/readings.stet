// The fields that the repairer fills in: each curtain's travel time, and the camera's name.
import ../model/camera { Name, longest_name }
import ../model/curtain { Tension }
import ../model/reading {
  longest_reading, parse_reading, reading_of, reading_text, shortest_reading, tension_for,
}
import ../model/shutter { Curtain }

// What's in a field, and whether the last thing that was entered there was refused.
pub data Entry { text: Text, is_refused: Bool = false }

pub fn entry_for(tension: Tension) -> Entry { Entry { text: reading_text(reading_of(tension)) } }

pub view ReadingField(curtain: Curtain, edit entry: Entry, edit tension: Tension) {
  // An entry counts only once it's finished. Otherwise 12.04 would set the spring on its way
  // through 12. A browser reports no change if the text is back to what it was before a slider
  // replaced it, so Enter and leaving the field are heard as well.
  fn enter() {
    entered = parse_reading(@entry.text)
    @entry.is_refused = entered is none
    if entered is some(reading) { @tension = tension_for(reading) }
  }

  <div class="field">
    <label>
      <span class={curtain.name}>
        if curtain == :first { "First curtain" } else { "Second curtain" }
        ", in ms"
      </span>
      <input
        inputmode="decimal"
        autocomplete="off"
        aria-invalid={@entry.is_refused}
        aria-describedby="refusal-{curtain.name}"
        value={edit @entry.text}
        on.change={enter()}
        on.keydown.enter={enter()}
        on.blur={enter()}
      />
    </label>
    <p class="refusal bad" id="refusal-{curtain.name}" role="status">
      if @entry.is_refused {
        "Enter {reading_text(shortest_reading)} to {reading_text(longest_reading)} ms, "
        "with up to two decimals."
      }
    </p>
  </div>
}

pub view NameField(edit entry: Entry, edit name: Name) {
  fn enter() {
    entered = Name.of(@entry.text)
    @entry.is_refused = entered is none
    if entered is some(name) { @name = name }
  }

  <div class="field name">
    <label>
      <span>"Name (optional)"</span>
      <input
        autocomplete="off"
        aria-invalid={@entry.is_refused}
        aria-describedby="refusal-name"
        value={edit @entry.text}
        on.input={enter()}
      />
    </label>
    <p class="refusal bad" id="refusal-name" role="status">
      if @entry.is_refused { "Enter up to {longest_name} characters." }
    </p>
  </div>
}
