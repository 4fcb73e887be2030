// A mystery's pictures have to be the ones that a reader gets by copying its settings to a lesson.
// The settings are taken from what the page says, and not from the model.
import test_tabs { BrowserTab, TestColor, css }
import ../helpers/benches { part, set_delay, set_springs, slider, text_of }
import ../helpers/pictures { open_painted, strip_colors }

with test_tabs

// Three points in every strip, scattered across the whole width so that many are on the wheel.
fn sample(tab: BrowserTab, canvas: Str) -> List<TestColor> {
  [0, 120, 240].flat_map(
    start => strip_colors(tab, canvas, strip => F64((start + 45 * strip) % 355))
  )
}

// Takes the same scene as a frame of the roll, on that scene's own bench.
fn retake(tab: BrowserTab, frame: Int, springs: (Int, Int)) -> List<TestColor> {
  lesson = ["springs", "wheel", "flash", "flash"][frame - 1]
  set_springs(tab, lesson, springs.0, springs.1)
  set_delay(tab, lesson, if lesson == "flash" { 2_000 } else { 1_000 })
  speed = text_of(tab, lesson, ".across .figure").words().list()[3]
  expect text_of(tab, "mystery", ".note").ends_with(" at {speed}.")

  if lesson == "wheel" { tab.type(slider(lesson, "Wheel"), "160") }
  if lesson == "flash" {
    tab.type(slider(lesson, "Time"), "10000")
    tab.press_in("Fire the flash now", "enter")
  }

  tab.press_in(slider(lesson, "Time"), "end")
  sample(tab, part(lesson, ".print canvas"))
}

// The springs that the solution gives, as in "The first curtain’s spring is tired, at 85%."
fn springs_told(tab: BrowserTab) -> (Int, Int) {
  solution = text_of(tab, "mystery", ".solution")
  (cause, _) = solution.cut('%')
  tension = cause.cut_last(' ').1?.to_int() else panic("the solution gives no tension")
  if cause.contains("The first curtain’s") { (tension, 100) } else { (100, tension) }
}

test "every kind of mystery has the pictures that a lesson takes at its settings" {
  set_time_limit(300s)
  tab = open_painted()

  // Two daylight scenes with either spring tired, and the parlor with any of four faults.
  var kinds = Set<(Int, Bool, Bool)>(), rolls = 0
  while kinds.size < 8 {
    rolls += 1
    expect rolls <= 12
    for frame in 1..=4 {
      // The reader goes by the pictures as they are before the guess.
      spoiled = sample(tab, css(".spoiled canvas"))
      if rolls == 1 {
        expect sample(tab, css(".healthy canvas")) == retake(tab, frame, (100, 100))
      }

      tab.press_in("The first curtain", "enter")
      (first, second) = springs_told(tab)
      kind = (min(frame, 3), first == 100, first + second < 200)
      if not kinds.has(kind) {
        kinds.add(kind)
        expect spoiled == retake(tab, frame, (first, second))
        expect spoiled == sample(tab, part("mystery", ".print canvas"))
      }

      tab.press_in(if frame < 4 { "Next frame" } else { "Load a new roll" }, "enter")
    }
  }
}
