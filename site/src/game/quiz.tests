import test_tabs { BrowserTab, TestColor, css, open_tab }
import ../helpers/benches { finding, flashes_seen, part, plotted, set_springs, slider, text_of }
import ../helpers/pictures { color, wait_for_pictures }

with test_tabs

const spoiled = css(".spoiled canvas")
const healthy = css(".healthy canvas")

// Works out the answer as a reader would, from the pixels of the two pictures alone.
fn deduce(tab: BrowserTab) -> Curtain {
  wait_for_pictures(tab)
  if tab.count(css(".marks")) == 0 {
    is_darker = color(tab, spoiled, 5.0, 5.0).1 < color(tab, healthy, 5.0, 5.0).1
    return if is_darker { :first } else { :second }
  }

  // The healthy band's top edge is at 77.5, so look just above and below that.
  is_same = [72.0, 83.0].all(y => (color(tab, spoiled, 5.0, y).1 > 100) == (y > 77.5))
  if is_same { :second } else { :first }
}

fn answer(tab: BrowserTab, curtain: Curtain) { tab.click("The {curtain.name} curtain") }

// Guesses any frame that's in the way. The third is the first to be taken by flash.
fn wind_on_to(tab: BrowserTab, frame: Int) {
  while not tab.is_visible("Frame {frame} of 4") {
    if tab.is_enabled("The first curtain") { answer(tab, :first) }
    tab.click("Next frame")
  }
}

fn other(curtain: Curtain) -> Curtain {
  if curtain == :first { :second } else { :first }
}

test "a reader who goes by the pictures solves every frame, roll after roll" {
  set_time_limit(120s)
  tab = open_tab("/")
  for _ in 0..3 {
    for frame in 1..=4 {
      expect text_of(tab, "mystery", "#frame-title") == "Frame {frame} of 4"
      culprit = deduce(tab)
      answer(tab, culprit)
      expect text_of(tab, "mystery", ".solution").starts_with("Right. The {culprit.name} curtain’s")
      if frame < 4 { tab.click("Next frame") }
    }

    expect text_of(tab, "mystery", ".score").starts_with("You solved 4 of 4. Come by")
    tab.click("Load a new roll")
    expect text_of(tab, "mystery", ".tally li") == "1 | 2 | 3 | 4"
  }
}

test "a wrong guess is explained and counted, and can't be taken back" {
  tab = open_tab("/")
  culprit = deduce(tab)
  expect not tab.is_visible("Next frame") and tab.count(css(".solution")) == 0
  answer(tab, other(culprit))
  expect text_of(tab, "mystery", ".solution")
    .starts_with("Not this time. The {culprit.name} curtain’s")
  expect tab.is_disabled("The {culprit.name} curtain")

  for _ in 0..3 {
    tab.click("Next frame")
    answer(tab, deduce(tab))
  }

  expect text_of(tab, "mystery", ".score") == "You solved 3 of 4. There’s plenty more film."
  expect tab.name_of(css(".tally li:first-child span")) == "Wrong"
  expect tab.count(css(".tally .good")) == 3
}

test "a double click answers only one frame, and winds on only one" {
  tab = open_tab("/")
  tab.double_click("The first curtain")
  expect tab.is_visible("Frame 1 of 4")
  tab.double_click("Next frame")
  expect tab.is_visible("Frame 2 of 4") and tab.is_enabled("The first curtain")
  expect tab.count(css("details[open]")) == 0
}

test "the focus follows the game for someone on a keyboard" {
  tab = open_tab("/")
  tab.press_in("The second curtain", "enter")
  expect tab.is_focused("Next frame")
  tab.press("enter")
  expect tab.is_visible("Frame 2 of 4") and tab.is_focused(css("#frame-title"))
  tab.press("tab")
  expect tab.is_focused("The first curtain")
}

test "a flash frame has marks at the edges of the healthy band, and a hint of its own" {
  tab = open_tab("/")
  wind_on_to(tab, 3)
  picture = tab.bounding_box(spoiled)
  marks = tab.bounding_box(css(".spoiled .marks"))
  expect ((marks.y - picture.y) / picture.height * 96.0).round() == 31.0
  expect (marks.height / picture.height * 96.0).round() == 25.0

  tab.click("Give me a hint")
  expect tab.has_text(part("mystery", "details"), "Which one is off its mark?")
}

// The colors down the left of a picture, at the middle of every eighth strip.
fn colors(tab: BrowserTab, canvas: Str) -> List<TestColor> {
  height = tab.bounding_box(canvas).height
  List.filled_by(12, i => tab.color_at(canvas, 7.0, height * (8.0 * F64(i) + 0.5) / 96.0))
}

test "each mystery's camera takes that very picture on the bench, until it's mended" {
  set_time_limit(120s)
  tab = open_tab("/")
  on_bench = part("mystery", ".print canvas")
  for frame in 1..=4 {
    expect tab.count(on_bench) == 0
    culprit = deduce(tab)
    answer(tab, culprit)
    (bad, good) = (colors(tab, spoiled), colors(tab, healthy))
    expect bad != good and colors(tab, on_bench) == bad
    expect not tab.has_text(part("mystery", ".finding"), "Mended.")

    tab.type(
      slider("mystery", if culprit == :first { "First spring" } else { "Second spring" }),
      "100",
    )
    expect tab.has_text(part("mystery", ".finding"), "Mended.")
    expect colors(tab, on_bench) == good and colors(tab, spoiled) == bad
    if frame < 4 { tab.click("Next frame") }
  }
}

test "tiring the good spring to match the bad one isn't called a repair" {
  tab = open_tab("/")
  answer(tab, :first)
  for spring in ["First spring", "Second spring"] { tab.type(slider("mystery", spring), "85") }
  expect finding(tab, "mystery")
    == "An even picture. Every strip gets exactly 1,000 µs. But now both springs are off their factory tension."
}

test "a mended flash camera says why its picture still has bars, and no other camera does" {
  set_time_limit(120s)
  tab = open_tab("/")
  for frame in 1..=2 {
    wind_on_to(tab, frame)
    answer(tab, :first)
    set_springs(tab, "mystery", 100, 100)
    expect finding(tab, "mystery") == "Mended. An even picture. Every strip gets exactly 1,000 µs."
  }

  wind_on_to(tab, 3)
  answer(tab, :first)
  expect not tab.has_text(part("mystery", ".finding"), "healthy")
  set_springs(tab, "mystery", 100, 100)
  expect finding(tab, "mystery")
    == "Mended. At 10,000 µs the flash lit 25 of 96 strips. The first curtain still hid 31. The second curtain had covered 40. Even a healthy camera leaves bars when its flash fires in mid-travel."
  set_springs(tab, "mystery", 85, 85)
  expect not tab.has_text(part("mystery", ".finding"), "healthy")
}

test "on the mystery camera too, the second curtain can overtake the first" {
  tab = open_tab("/")
  wind_on_to(tab, 3)
  answer(tab, :first)
  set_springs(tab, "mystery", 60, 140)

  // The second curtain is released at 2,000 µs. By the flash it has gone 62.2 strips, and the first
  // has gone 41.7.
  expect plotted(tab, "mystery", ".second").last() == (12_141, 96)
  expect text_of(tab, "mystery", ".reading").starts_with("Strip 48 is never uncovered.")
  expect finding(tab, "mystery")
    == "At 10,000 µs the flash lit 0 of 96 strips. The first curtain still hid 59. The second curtain had covered 58. They overlapped on 21."
}

test "the mystery camera's flash is seen when its shot is played" {
  set_time_limit(120s)
  tab = open_tab("/")
  wind_on_to(tab, 3)
  answer(tab, :first)
  seen = flashes_seen(tab, "mystery", 9_001)
  expect seen.size >= 2 and seen.all(clock => clock == "10,000 µs")
}

test "a reader who always blames the healthy curtain never scores, whatever the fault" {
  set_time_limit(120s)
  tab = open_tab("/")
  var causes = Set<(Curtain, Bool)>(), rolls = 0
  while causes.size < 4 {
    rolls += 1
    expect rolls <= 12
    for frame in 1..=4 {
      culprit = deduce(tab)
      answer(tab, other(culprit))
      solution = text_of(tab, "mystery", ".solution")
      expect solution.starts_with("Not this time. The {culprit.name} curtain’s")
      expect tab.count(css(".tally .bad")) == frame and tab.count(css(".tally .good")) == 0
      if frame > 2 { causes.add((culprit, solution.contains("overwound"))) }
      if frame < 4 { tab.click("Next frame") }
    }

    expect text_of(tab, "mystery", ".score") == "You solved 0 of 4. There’s plenty more film."
    tab.click("Load a new roll")
  }
}

test "a reader who can't see the pictures solves every frame from their descriptions" {
  set_time_limit(120s)
  tab = open_tab("/")
  for _ in 0..3 {
    for frame in 1..=4 {
      told = tab.name_of(spoiled)
      if frame <= 2 {
        expect tab.name_of(healthy).ends_with("evenly lit")
        answer(tab, if told.contains("paler") { :second } else { :first })
      } else {
        expect tab.name_of(healthy).ends_with("lit from strip 41 up to strip 65")
        answer(tab, if told.ends_with("up to strip 65") { :second } else { :first })
      }

      expect text_of(tab, "mystery", ".solution").starts_with("Right.")
      tab.click(if frame < 4 { "Next frame" } else { "Load a new roll" })
    }
  }
}
