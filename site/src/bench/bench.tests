// The drawing of the camera, the graph and the sentences have to tell one story. These tests
// compare them with each other, and ask the model nothing. They use the flash lesson's bench.
import test_tabs { BrowserTab, open_tab }
import ../helpers { part, plotted, set_springs, slider, text_of }
import ../model/curtain { Tension }

with test_tabs

// A position of the delay's slider.
type Notch = Int where 0 <= it <= 30

fn set_slider(tab: BrowserTab, label: Str, position: Int) {
  tab.type(slider("flash", label), "{position}")
}

// When the graph has a curtain at each strip, from the bottom up.
fn line(tab: BrowserTab, curtain: Str) -> List<Int> {
  plotted(tab, "flash", curtain).map(point => point.0)
}

// How many strips above the bottom of the film a curtain's edge is drawn, at this moment.
fn drawn_height(tab: BrowserTab, curtain: Str, moment: Int) -> F64 {
  set_slider(tab, "Time", moment)
  shift = tab.attribute(part("flash", ".curtain{curtain}"), "transform") else ""
  y = shift.replace("translate(0 ", "").replace(")", "").to_float() else panic("it has no edge")
  (254.0 - y) / 2.5
}

test "the graph and the stopwatch have each curtain where the camera shows it" (
  first: Tension,
  second: Tension,
  notch: Notch,
  strip: Strip,
) {
  set_time_limit(240s)
  tab = open_tab("/")
  set_springs(tab, "flash", first, second)
  set_slider(tab, "Strip", strip)

  // The slit closes most often at the shortest delay, so that's always tried.
  for delay in [0, notch] {
    set_slider(tab, "Delay", delay)
    (firsts, seconds) = (line(tab, ".first"), line(tab, ".second"))
    (from, until) = (firsts[strip], seconds[strip])

    // An edge is drawn to within 0.02 of a strip, and moves at most that far in a microsecond.
    middle = F64(strip) + 0.5
    expect (drawn_height(tab, ".first", from) - middle).abs() < 0.04
    expect (drawn_height(tab, ".second", until) - middle).abs() < 0.04

    expect text_of(tab, "flash", ".reading .first") == "{from.with_commas()} µs"
    expect text_of(tab, "flash", ".reading .second") == "{until.with_commas()} µs"
    expect text_of(tab, "flash", ".reading").contains("never uncovered") == (until <= from)
    expect tab.count(part("flash", ".span")) == Int(from < until)

    // The shading is one piece, so the strips that get light have to be next to each other.
    lit = List.filled_by(strip_count, each => each).filter(each => firsts[each] < seconds[each])
    expect lit == List.filled_by(lit.size, each => each)
    expect plotted(tab, "flash", ".slit")
      == lit.map(each => (firsts[each], each + 1))
        + lit.reversed().map(each => (seconds[each], each + 1))
  }
}
