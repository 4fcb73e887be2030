import test_tabs { BrowserTab, open_tab, wait }
import ../helpers/benches {
  button, clock, finding, part, plotted, set_springs, slider, springs, text_of,
}
import ../helpers/pictures { becomes_color, black, color, sky }

with test_tabs

const print = part("springs", ".print canvas")

fn sheet(tab: BrowserTab) -> List<Text> { tab.texts(part("springs", ".sheet button")) }

// When a curtain's line is at the bottom strip, and when it's at the top one.
fn line_ends(tab: BrowserTab, curtain: Str) -> (Int, Int) {
  line = plotted(tab, "springs", curtain)
  (line[0].0, line[95].0)
}

fn stopwatch(tab: BrowserTab, strip_number: Int) -> Text {
  tab.type(slider("springs", "Strip"), "{strip_number - 1}")
  text_of(tab, "springs", ".reading")
}

test "the tired camera is put right by tightening its first spring" {
  tab = open_tab("/")

  // At 87% the first curtain takes 12,865 µs, and the second arrives at 13,000.
  expect finding(tab, "springs")
    == "A dark edge: the second curtain is gaining on the first. The top strip gets 135 µs in place of 1,000."

  // The sky is dimmed to 1 − 0.865^1.6, which is 0.207.
  expect becomes_color(tab, print, 5.0, 1.25, (25, 35, 41))

  tab.type(slider("springs", "First spring"), "100")
  expect finding(tab, "springs") == "An even picture. Every strip gets exactly 1,000 µs."
  expect color(tab, print, 5.0, 1.25) == sky
  expect text_of(tab, "springs", ".choices [aria-pressed=true]") == "As new"
}

test "a tired second spring washes out the top, and two tired springs do no harm" {
  tab = open_tab("/")
  tab.click(button("springs", "Tired second"))
  expect finding(tab, "springs")
    == "A washed-out edge: the second curtain is falling behind. The top strip gets 2,416 µs in place of 1,000."
  expect springs(tab, "springs") == "100% | 80%"
  expect tab.attribute(part("springs", ".bars"), "viewBox") == "0 0 2416 96"
  expect tab.attribute(part("springs", ".correct"), "d") == "M 1000 0 V 96"
  expect color(tab, print, 5.0, 1.25).0 > color(tab, print, 5.0, 120.0).0 > sky.0

  tab.type(slider("springs", "First spring"), "80")
  expect finding(tab, "springs") == "An even picture. Every strip gets exactly 1,000 µs."
}

test "when the slit closes, the strips above it are black and read zero" {
  tab = open_tab("/")
  tab.type(slider("springs", "First spring"), "64")
  expect finding(tab, "springs").ends_with("That leaves 89 strips with no light at all.")
  expect text_of(tab, "springs", ".reading")
    == "Strip 48 is never uncovered. The second curtain gets there at 9,653 µs and the first at 10,816 µs, so it gets 0 µs."
  expect becomes_color(tab, print, 5.0, 221.25, black)
  expect color(tab, print, 5.0, 223.75) != black
}

test "a strip that gets no light is striped until the first curtain has passed it" {
  tab = open_tab("/")
  set_springs(tab, "springs", 70, 100)
  tab.type(slider("springs", "Time"), "10341")
  expect becomes_color(tab, print, 5.0, 121.25, (38, 32, 27))
  tab.type(slider("springs", "Time"), "10342")
  expect color(tab, print, 5.0, 121.25) == black
}

test "a tired first spring leaves the second curtain's line alone, and the lines cross" {
  tab = open_tab("/")
  for first in [100, 60, 70] {
    set_springs(tab, "springs", first, 100)
    expect line_ends(tab, ".second") == (3_683, 13_000)
  }

  expect line_ends(tab, ".first") == (3_207, 14_342)

  // The shading goes up the first line to strip 14, and comes back down the second.
  shaded = List.filled_by(14, index => index + 1)
  expect plotted(tab, "springs", ".slit").map(point => point.1) == shaded + shaded.reversed()
}

test "a second curtain that leads all the way leaves nothing to shade" {
  tab = open_tab("/")
  set_springs(tab, "springs", 60, 140)
  expect line_ends(tab, ".second") == (3_267, 11_141)
  expect line_ends(tab, ".first") == (3_464, 15_491)
  expect plotted(tab, "springs", ".slit").is_empty()
  expect tab.attribute(slider("springs", "Time"), "max") == "16000"
}

test "a strip that gets no light is never uncovered, and has no stopwatch line" {
  tab = open_tab("/")
  span = part("springs", ".span")
  set_springs(tab, "springs", 70, 100)
  expect finding(tab, "springs").ends_with("That leaves 82 strips with no light at all.")
  expect stopwatch(tab, 14)
    == "Strip 14 is uncovered at 6,085 µs and covered at 6,091 µs, so it gets 6 µs."
  expect tab.attribute(span, "d") == "M 6085 82.5 H 6091"
  expect stopwatch(tab, 15)
    == "Strip 15 is never uncovered. The second curtain gets there at 6,230 µs and the first at 6,251 µs, so it gets 0 µs."
  expect tab.count(span) == 0
  expect stopwatch(tab, 48)
    == "Strip 48 is never uncovered. The second curtain gets there at 9,653 µs and the first at 10,342 µs, so it gets 0 µs."
}

test "a strip that both curtains reach in the same microsecond is never uncovered" {
  tab = open_tab("/")
  set_springs(tab, "springs", 65, 100)
  expect stopwatch(tab, 8)
    == "Strip 8 is never uncovered. The second curtain gets there at 5,156 µs and the first at 5,156 µs, so it gets 0 µs."
  expect tab.count(part("springs", ".span")) == 0
  expect plotted(tab, "springs", ".slit").map(point => point.1).max() == 7
}

test "each curtain is drawn by its own spring" {
  tab = open_tab("/")
  tab.type(slider("springs", "Time"), "10000")

  // The edges are 56.0 and 51.8 strips up.
  expect tab.attribute(part("springs", ".curtain.first"), "transform") == "translate(0 114.0)"
  expect tab.attribute(part("springs", ".curtain.second"), "transform") == "translate(0 124.5)"
}

test "the bars and the graph are drawn from each strip's own times" {
  tab = open_tab("/")
  tab.type(slider("springs", "Time"), "3000")

  // The bottom strips are uncovered at 2,876 and 3,151 µs, and covered at 3,683 and 3,939.
  in_all = tab.attribute(part("springs", ".in-all"), "d") else ""
  expect in_all.starts_with("M0 96H807v-1H788v-1") and in_all.ends_with("H135v-1H0Z")
  expect tab.attribute(part("springs", ".so-far"), "d")
    == "M0 96H124v-1" + "H0v-1".repeat(95) + "H0Z"

  first = tab.attribute(part("springs", ".chart .first"), "points") else ""
  second = tab.attribute(part("springs", ".chart .second"), "points") else ""
  expect first.starts_with("2876,95.5 3151,94.5 ") and first.ends_with(" 12865,0.5")
  expect second.starts_with("3683,95.5 3939,94.5 ") and second.ends_with(" 13000,0.5")
}

test "the contact sheet shows the fault only at fast speeds, and sets the dial" {
  tab = open_tab("/")
  expect sheet(tab) == [
    "1/1000 dark top", "1/500 dark top", "1/250 dark top",
    "1/125 looks fine", "1/60 looks fine", "1/30 looks fine",
  ]

  // At 1/500 the top strip has 57% of its light, which dims the sky to 0.738.
  expect becomes_color(
    tab,
    part("springs", "canvas[aria-label='At 1/500']"),
    5.0,
    1.0,
    (89, 126, 148),
  )

  tab.click("1/30, looks fine")
  expect finding(tab, "springs")
    == "Nobody would notice. The top strip gets 31,135 µs in place of 32,000."
  tab.click(button("springs", "Both tired"))
  expect finding(tab, "springs") == "An even picture. Every strip gets exactly 32,000 µs."
  expect sheet(tab).all(caption => caption.ends_with(" even"))
  expect becomes_color(tab, part("springs", "canvas[aria-label='At 1/500']"), 5.0, 1.0, sky)
}

test "the contact sheet also names a pale top and a slit that closes" {
  tab = open_tab("/")

  // At 80%, a curtain gets to the top strip 1,416 µs late.
  set_springs(tab, "springs", 100, 80)
  expect sheet(tab)[..4]
    == ["1/1000 pale top", "1/500 pale top", "1/250 pale top", "1/125 looks fine"]
  set_springs(tab, "springs", 80, 100)
  expect sheet(tab)[..4]
    == ["1/1000 slit closes", "1/500 dark top", "1/250 dark top", "1/125 looks fine"]
}

test "a spring can be changed while the shot plays, and other benches are left alone" {
  set_time_limit(120s)
  tab = open_tab("/")
  tab.set_frame_rate(10)
  tab.click(button("springs", "Release"))
  wait(2s)
  tab.type(slider("springs", "Second spring"), "60")
  wait(4s)
  expect clock(tab, "springs") == "20,000 µs"
  expect clock(tab, "slit") == "10,000 µs"
  expect springs(tab, "slit") == "100% | 100%"
}
