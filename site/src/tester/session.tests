// Drawn sessions on the tester, beside a plain account of what the repairer last did on purpose.
import random
import test_tabs { BrowserTab, open_tab }
import ../helpers/benches { part, slider, springs, text_of }
import ../helpers/repairer {
  click_spring, drag_spring, name_field, not_copied, reading_field, readings,
}

with test_tabs

const curtains = ["First", "Second"]

// These are worked by hand. A refused entry has no spring.
const entries: List<(Text, Int?)> = [
  ("10", 87), ("8,25", 128), ("9.32", 100), ("13", none), ("", none),
]

const slides: List<(Int, Text)> = [(70, "11.14"), (80, "10.42"), (120, "8.51"), (140, "7.87")]
const names: List<Text> = ["", "Zorki", "Leica", "a".repeat(41)]

data Spring { tension: Int = 100, field: Text = "9.32", is_refused: Bool = false }

data Intent {
  springs: List<Spring> = [Spring {}, Spring {}],
  name: Text = "",
  is_name_refused: Bool = false,

  // The field that has been typed in and not yet left, and the spring that it would give.
  typed: (Int, Int?)? = none,

  // These are what's beside the button, and the end of the link under it.
  outcome: Text = "",
  link: Text? = none,
}

fn Intent.is_refused(self) -> Bool {
  @is_name_refused or @springs.any(spring => spring.is_refused)
}

fn Intent.wanted_link(self) -> Text {
  name = if @name.is_empty() { "" } else { "&name={@name}" }
  "first={@springs[0].tension}&second={@springs[1].tension}{name}#tester"
}

// What the button said lasts only for as long as it's true.
fn Intent.settle(edit self) {
  if (if @is_refused() { @link is none } else { @link == @wanted_link() }) { return }
  @outcome = ""
  @link = none
}

// A reading that has been typed counts on Enter, or when the focus leaves its field.
fn Intent.finish_typing(edit self) {
  (curtain, reading) = @typed.take() else return
  @springs[curtain].tension = reading else @springs[curtain].tension
  @springs[curtain].is_refused = reading is none
  @settle()
}

fn Intent.type_reading(edit self, tab: BrowserTab, curtain: Int, entry: (Text, Int?)) {
  if @typed?.0 != curtain { @finish_typing() }
  tab.type(reading_field(curtains[curtain]), entry.0)
  @springs[curtain].field = entry.0
  @typed = (curtain, entry.1)
}

fn Intent.enter(edit self, tab: BrowserTab, curtain: Int, entry: (Text, Int?)) {
  @type_reading(tab, curtain, entry)
  tab.press("enter")
  @finish_typing()
}

type Means = keys | mouse | finger

fn Intent.slide(edit self, tab: BrowserTab, curtain: Int, to: (Int, Text), means: Means) {
  if to.0 == @springs[curtain].tension { return }
  match means {
    :keys => tab.type(slider("tester", "{curtains[curtain]} spring"), "{to.0}")
    :mouse => click_spring(tab, curtains[curtain], to.0)
    :finger => drag_spring(tab, curtains[curtain], to.0)
  }

  if @typed?.0 == curtain { @typed = none }
  if means != :finger { @finish_typing() }
  @springs[curtain] = Spring { tension: to.0, field: to.1 }
}

// The name is pasted over an empty field, so one that's too long leaves the camera with none.
fn Intent.rename(edit self, tab: BrowserTab, name: Str) {
  tab.type(name_field, "")
  @finish_typing()
  (@name, @is_name_refused) = ("", false)
  @settle()
  if name.is_empty() { return }
  tab.paste(name_field, name)
  if name.size > 40 { @is_name_refused = true } else { @name = name }
}

fn Intent.copy_link(edit self, tab: BrowserTab) {
  tab.set_clipboard("?untouched")
  tab.click("Copy link")
  @finish_typing()
  @link = if @is_refused() { none } else { @wanted_link() }
  @outcome = if @is_refused() { not_copied } else { "Copied." }
  expect tab.copied()?.cut('?').1 == (@link else "untouched")
}

fn Intent.compare(self, tab: BrowserTab) {
  expect springs(tab, "tester") == "{@springs[0].tension}% | {@springs[1].tension}%"
  expect readings(tab) == @springs.map(spring => spring.field)
  expect tab.texts(part("tester", ".refusal")).map(refusal => not refusal.is_empty())
    == [@springs[0].is_refused, @springs[1].is_refused, @is_name_refused]
  expect text_of(tab, "tester", ".sharing .outcome") == @outcome
  expect text_of(tab, "tester", ".address").cut('?').1 == @link
}

test "the camera is the one that was last set on purpose, and a link is only ever for that" {
  set_time_limit(240s)
  tab = open_tab("/#tester")
  var rng = random.new(each(1, 2, 3)), intent = Intent {}
  for _ in 0..100 {
    curtain = rng.below(2)
    match rng.below(12) {
      0..=1 => intent.enter(tab, curtain, entries[rng.below(entries.size)])
      2..=4 => intent.type_reading(tab, curtain, entries[rng.below(entries.size)])
      5..=8 => intent.slide(tab, curtain, slides[rng.below(slides.size)], Means.all[rng.below(3)])
      9 => intent.rename(tab, names[rng.below(names.size)])
      else => intent.copy_link(tab)
    }

    intent.settle()
    intent.compare(tab)
  }
}
