// The camera that's on the tester, and the three fields that the repairer sets it up from.
import ./camera { Camera, Name }
import ./curtain { Tension }
import ./reading { parse_reading, reading_of, reading_text, tension_for }
import ./shutter { Curtain }

// What's in a field, and whether the last thing that was entered there was refused.
pub data Entry { text: Text, is_refused: Bool = false }

// Typing changes only an entry's text. The camera follows once that's entered, unless it's refused.
pub data Worksheet { camera: Camera, first: Entry, second: Entry, name: Entry }

pub fn Worksheet.new(camera: Camera) -> Worksheet {
  Worksheet {
    camera,
    first: entry_for(camera.first_tension),
    second: entry_for(camera.second_tension),
    name: Entry { text: camera.name },
  }
}

fn entry_for(tension: Tension) -> Entry { Entry { text: reading_text(reading_of(tension)) } }

fn Worksheet.reading(self, curtain: Curtain) -> edit Entry {
  if curtain == :first { @first } else { @second }
}

pub fn Worksheet.has_refusal(self) -> Bool {
  @first.is_refused or @second.is_refused or @name.is_refused
}

pub fn Worksheet.enter_reading(edit self, curtain: Curtain) {
  entered = parse_reading(@reading(curtain).text)
  @reading(curtain).is_refused = entered is none
  if entered is some(reading) { @camera.tension(curtain) = tension_for(reading) }
}

pub fn Worksheet.enter_name(edit self) {
  entered = Name.of(@name.text)
  @name.is_refused = entered is none
  if entered is some(name) { @camera.name = name }
}

// A spring's slider replaces whatever its field holds, entered or not. Otherwise a reading that was
// typed earlier would undo the slider when the focus left that field.
pub fn Worksheet.slide(edit self, curtain: Curtain, tension: Tension) {
  @camera.tension(curtain) = tension
  @reading(curtain) = entry_for(tension)
}
