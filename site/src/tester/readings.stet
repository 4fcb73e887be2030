// The fields that the repairer fills in: each curtain's travel time, and the camera's name.
import ../model/camera { longest_name }
import ../model/reading { longest_reading, reading_text, shortest_reading }
import ../model/shutter { Curtain }
import ../model/worksheet { Entry, Worksheet }

pub view Fields(edit worksheet: Worksheet) {
  <div class="entries">
    <ReadingField
      curtain={:first}
      entry={edit @worksheet.first}
      on.enter={@worksheet.enter_reading(:first)}
    />
    <ReadingField
      curtain={:second}
      entry={edit @worksheet.second}
      on.enter={@worksheet.enter_reading(:second)}
    />
    <Field
      subject="name"
      label="Name (optional)"
      refusal="Enter up to {longest_name} characters."
      entry={edit @worksheet.name}
      on.input={@worksheet.enter_name()}
    />
  </div>
}

const reading_range = "{reading_text(shortest_reading)} to {reading_text(longest_reading)} ms"

// A reading counts only once it's finished. Otherwise 12.04 would set the spring on its way through
// 12. A browser reports no change if the text is back to what it was before a slider replaced it,
//     so
// Enter and leaving the field are heard as well.
view ReadingField(curtain: Curtain, edit entry: Entry, on.enter) {
  <Field
    subject={curtain.name}
    label="{curtain.title} curtain, in ms"
    refusal="Enter {reading_range}, with up to two decimals."
    entry={edit @entry}
    inputmode="decimal"
    on.change={on.enter()}
    on.keydown.enter={on.enter()}
    on.blur={on.enter()}
  />
}

// `subject` tells the fields apart, for their styles and for the ids of their refusals.
view Field(subject: Literal, label: Str, refusal: Str, edit entry: Entry, ...input) {
  <div class="field">
    <label>
      <span class={subject}>{label}</span>
      <input
        autocomplete="off"
        aria-invalid={@entry.is_refused}
        aria-describedby="refusal-{subject}"
        value={edit @entry.text}
        ...
      />
    </label>
    <p class="refusal bad" id="refusal-{subject}" role="status">
      if @entry.is_refused { {refusal} }
    </p>
  </div>
}
