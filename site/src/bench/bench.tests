// The drawing of the camera, the graph and the sentences have to tell one story. These tests
// compare them with each other, and ask the model nothing. They use the flash lesson's bench.
import random
import test_tabs { BrowserTab, open_tab }
import ../helpers/benches { finding, part, plotted, set_delay, set_springs, slider, text_of }
import ../model/curtain { Tension, strongest_tension, weakest_tension }
import ../model/dial { notches }

with test_tabs

// A shutter, and the strip to look at.
data Trial { first: Tension, second: Tension, delay: Int, strip: Strip }

const odd_trials: List<Trial> = [
  Trial { first: 65, second: 100, delay: 1_000, strip: 7 },    // A tie.
  Trial { first: 60, second: 75, delay: 1_000, strip: 33 },    // The first strip past the crossing.
  Trial { first: 60, second: 115, delay: 1_000, strip: 0 },    // The only strip that gets light.
  Trial { first: 60, second: 140, delay: 1_000, strip: 0 },    // The second leads all the way.
  Trial { first: 140, second: 60, delay: 32_000, strip: 95 },  // The longest timeline.
]

// These are drawn here, and not as a test's parameters, so that they can all share one tab. Each is
// also tried at the shortest delay, where the slit closes most often.
fn trials() -> List<Trial> {
  var rng = random.new(1), drawn = odd_trials
  for _ in 0..30 {
    trial = Trial {
      first: rng.between(weakest_tension, strongest_tension),
      second: rng.between(weakest_tension, strongest_tension),
      delay: notches[rng.below(notches.size)],
      strip: rng.below(strip_count),
    }

    drawn.extend([trial, Trial { ..trial, delay: 1_000 }])
  }

  drawn
}

fn set_up(tab: BrowserTab, trial: Trial) {
  set_springs(tab, "flash", trial.first, trial.second)
  set_delay(tab, "flash", trial.delay)
  set_slider(tab, "Strip", trial.strip)
}

fn set_slider(tab: BrowserTab, label: Str, position: Int) {
  tab.type(slider("flash", label), "{position}")
}

// When the graph has a curtain at each strip, from the bottom up.
fn line(tab: BrowserTab, curtain: Str) -> List<Int> {
  plotted(tab, "flash", curtain).map(point => point.0)
}

// How many strips above the bottom of the film a curtain's edge is drawn, at this moment.
fn drawn_height(tab: BrowserTab, curtain: Str, moment: Int) -> F64 {
  set_slider(tab, "Time", moment)
  shift = tab.attribute(part("flash", ".curtain{curtain}"), "transform") else ""
  y = shift.replace("translate(0 ", "").replace(")", "").to_float() else panic("it has no edge")
  (254.0 - y) / 2.5
}

// How many strips above the bottom of the film the graph has its points for a strip.
fn graphed_height(tab: BrowserTab, strip: Strip) -> F64 {
  view_box = tab.attribute(part("flash", ".chart > svg"), "viewBox") else ""
  [_, top, _, height] = view_box.words().list().filter_map(figure => figure.to_float()) else {
    panic("it has no view box")
  }

  96.0 * (top + height - (95.5 - F64(strip))) / height
}

// The length of each strip's bar, from the bottom up.
fn bars(tab: BrowserTab, kind: Str) -> List<Int> {
  outline = tab.attribute(part("flash", kind), "d") else panic("it has no outline")
  outline.split('H').list().filter_map(step => step.strip_suffix("v-1")?.to_int())
}

test "the graph and the stopwatch have each curtain where the camera shows it" {
  set_time_limit(240s)
  tab = open_tab("/")
  for trial in trials() {
    set_up(tab, trial)
    (firsts, seconds) = (line(tab, ".first"), line(tab, ".second"))
    (from, until) = (firsts[trial.strip], seconds[trial.strip])

    // An edge is drawn to within 0.02 of a strip, and moves at most that far in a microsecond.
    level = graphed_height(tab, trial.strip)
    expect (drawn_height(tab, ".first", from) - level).abs() < 0.04
    expect (drawn_height(tab, ".second", until) - level).abs() < 0.04

    expect text_of(tab, "flash", ".reading .first") == "{from.with_commas()} µs"
    expect text_of(tab, "flash", ".reading .second") == "{until.with_commas()} µs"
    expect text_of(tab, "flash", ".reading").contains("never uncovered") == (until <= from)
    expect tab.count(part("flash", ".span")) == Int(from < until)
    expect text_of(tab, "flash", ".exposure") == "{max(until - from, 0).with_commas()} µs"

    // The clock was left at `until`.
    expect bars(tab, ".in-all")
      == List.filled_by(strip_count, each => max(seconds[each] - firsts[each], 0))
    expect bars(tab, ".so-far")
      == List.filled_by(strip_count, each => max(min(seconds[each], until) - firsts[each], 0))

    // The shading is one piece, so the strips that get light have to be next to each other.
    lit = List.filled_by(strip_count, each => each).filter(each => firsts[each] < seconds[each])
    expect lit == List.filled_by(lit.size, each => each)
    expect plotted(tab, "flash", ".slit")
      == lit.map(each => (firsts[each], each + 1))
        + lit.reversed().map(each => (seconds[each], each + 1))
  }
}

// The number that follows some words in the flash's finding, which leaves out a count of 0.
fn count_after(tab: BrowserTab, words: Str) -> Int {
  (_, some(rest)) = finding(tab, "flash").cut_text("{words} ") else return 0
  rest.replace(".", " ").cut(' ').0.to_int() else panic("no number follows {words}")
}

test "the flash counts the strips that the graph has each curtain over" {
  set_time_limit(240s)
  tab = open_tab("/")
  for trial in trials() {
    set_up(tab, trial)
    (firsts, seconds) = (line(tab, ".first"), line(tab, ".second"))
    fired = seconds[trial.strip]
    set_slider(tab, "Time", fired)
    tab.press_in("Fire the flash now", "enter")

    over = List.filled_by(strip_count, each => (fired < firsts[each], seconds[each] <= fired))
    expect count_after(tab, "the flash lit") == over.count(curtains => curtains == (false, false))
    expect count_after(tab, "still hid") == over.count(curtains => curtains.0)
    expect count_after(tab, "had covered") == over.count(curtains => curtains.1)
    expect count_after(tab, "overlapped on") == over.count(curtains => curtains == (true, true))
  }
}

test "a flash is safe, in words and in both drawings, just while the graph has every strip open" {
  set_time_limit(240s)
  tab = open_tab("/")
  block = part("flash", ".safe-window")
  var windows = 0
  for trial in trials().filter(trial => trial.delay >= 5_600) {
    set_up(tab, trial)
    from = line(tab, ".first").max() else panic("it has no line")
    until = line(tab, ".second").min() else panic("it has no line")
    for fired in [from - 1, from, until - 1, until] {
      set_slider(tab, "Time", fired)
      tab.press_in("Fire the flash now", "enter")
      is_open = from <= fired < until
      expect text_of(tab, "flash", ".finding b") == if is_open { "Safe." } else { "Not safe." }
      expect tab.count(part("flash", ".finding .good")) == Int(is_open)
    }

    said = finding(tab, "flash")
    is_at_x = trial.delay == 10_000
    if from < until {
      windows += 1

      // The camera has no cloth over the film at either end of the window, and some just outside
      // it.
      expect drawn_height(tab, ".first", from - 10) < 96.0 <= drawn_height(tab, ".first", from)
      expect drawn_height(tab, ".second", until - 1)
        <= 0.0
        < drawn_height(tab, ".second", until + 10)

      remark = if is_at_x { " This is X, the safe speed for flash." } else { "" }
      expect said.ends_with(
        "open from {from.with_commas()} until {until.with_commas()} µs.{remark}"
      )
      expect tab.attribute(block, "x") == "{from}"
      expect tab.attribute(block, "width") == "{until - from}"
    } else {
      remark = if is_at_x { " This is X, too fast for these springs." } else { "" }
      expect said.ends_with("never open.{remark}") and tab.count(block) == 0
    }
  }

  expect windows >= 5
}

test "each curtain's cloth is on its own side of its edge, and leaves just the slit bare" {
  tab = open_tab("/")
  film = tab.bounding_box(part("flash", ".film-outline"))
  first = tab.bounding_box(part("flash", ".first .cloth"))
  second = tab.bounding_box(part("flash", ".second .cloth"))
  expect first.y < film.y and second.y + second.height > film.y + film.height

  // At 10,000 µs and 1/250, the edges are 65.1 and 20.2 strips up.
  for (y, wanted) in [(first.y + first.height, 65.1), (second.y, 20.2)] {
    expect (96.0 * (film.y + film.height - y) / film.height - wanted).abs() < 0.3
  }
}
