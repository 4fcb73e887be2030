import test_tabs { BrowserTab, open_tab, wait }
import ../helpers/benches { button, clock, finding, part, set_delay, slider, text_of }
import ../helpers/pictures { becomes_color, color, sea, sky }

with test_tabs

fn now(tab: BrowserTab) -> Int {
  tab.value(slider("slit", "Time")).to_int() else panic("the slider has no number")
}

test "the page opens in mid-travel, with each curtain where its spring has brought it" {
  tab = open_tab("/")
  expect clock(tab, "slit") == "10,000 µs"
  expect tab.name_of(part("slit", ".gate")) == "The curtains, with 25 of 96 strips open"

  // The edges are 65.1 and 39.9 strips up, at 2.5 units each from 254.
  expect tab.attribute(part("slit", ".curtain.first"), "transform") == "translate(0 91.2)"
  expect tab.attribute(part("slit", ".curtain.second"), "transform") == "translate(0 154.4)"
}

test "a release plays the whole shot in five seconds, and can be played again" {
  set_time_limit(120s)
  tab = open_tab("/")
  tab.set_frame_rate(10)
  tab.type(slider("slit", "Time"), "0")
  for _ in 0..2 {
    tab.click(button("slit", "Release"))
    wait(2500ms)

    // That's half of 16,000, less the frame or two that it takes to begin.
    expect 8_000 - 2 * 320 <= now(tab) <= 8_000
    wait(2800ms)
    expect clock(tab, "slit") == "16,000 µs"
  }
}

test "pausing holds the moment, and playing goes on from it" {
  set_time_limit(120s)
  tab = open_tab("/")
  tab.click(button("slit", "Play on"))
  wait(500ms)
  tab.click(button("slit", "Pause"))
  paused_at = now(tab)
  wait(200ms)
  expect now(tab) == paused_at and 11_400 < paused_at < 11_700
  tab.click(button("slit", "Play on"))
  wait(500ms)
  expect 1_400 < now(tab) - paused_at < 1_700
}

test "scrubbing takes over from playing" {
  set_time_limit(120s)
  tab = open_tab("/")
  tab.click(button("slit", "Play on"))
  wait(200ms)
  tab.type(slider("slit", "Time"), "4321")
  wait(200ms)
  expect clock(tab, "slit") == "4,321 µs"
  expect tab.attribute(part("slit", ".now"), "d") == "M 4321 0 V 96"
}

test "the arrow keys step through time, and stop at its ends" {
  tab = open_tab("/")
  time = slider("slit", "Time")
  tab.press_in(time, "right")
  expect clock(tab, "slit") == "10,100 µs"
  tab.type(time, "40")
  tab.press_in(time, "left")
  expect clock(tab, "slit") == "0 µs"
  tab.type(time, "15990")
  tab.press_in(time, "right")
  expect clock(tab, "slit") == "16,000 µs"
}

test "every arrow key moves by 100 µs, or by one with Shift" {
  tab = open_tab("/")
  time = slider("slit", "Time")
  for (key, direction) in [("right", 1), ("up", 1), ("left", -1), ("down", -1)] {
    for (held, step) in [("", 100), ("shift+", 1)] {
      tab.type(time, "5000")
      tab.press_in(time, "{held}{key}")
      expect now(tab) == 5_000 + direction * step
    }
  }
}

test "the picture builds up from the bottom, and comes undone when time runs back" {
  tab = open_tab("/")
  print = part("slit", ".print canvas")
  expect becomes_color(tab, print, 5.0, 235.0, sea)
  expect color(tab, print, 5.0, 10.0).2 < 50

  // Strip 59 was uncovered at 9,600 µs, so it has had a fifth of its light. 1 − 0.8^1.6 is 0.3.
  expect color(tab, print, 5.0, 91.25) == (36, 51, 60)

  tab.type(slider("slit", "Time"), "16000")
  expect color(tab, print, 5.0, 10.0) == sky and color(tab, print, 5.0, 91.25) == sky
  tab.type(slider("slit", "Time"), "0")
  expect color(tab, print, 5.0, 235.0).2 < 50
}

test "a longer delay holds the second curtain back, and a finished shot stays finished" {
  tab = open_tab("/")
  tab.type(slider("slit", "Time"), "16000")
  set_delay(tab, "slit", 32_000)
  expect text_of(tab, "slit", ".figure") == "32,000 µs · 1/30 s"
  expect clock(tab, "slit") == "44,000 µs" and now(tab) == 44_000
  expect text_of(tab, "slit", ".tick") == "0 ms | 8 ms | 16 ms | 24 ms | 32 ms | 40 ms"

  tab.type(slider("slit", "Time"), "30000")
  expect tab.name_of(part("slit", ".gate")) == "The curtains, with 96 of 96 strips open"
  set_delay(tab, "slit", 1_000)
  expect clock(tab, "slit") == "16,000 µs"
}

test "a strip is chosen by its slider or by a click on the picture" {
  tab = open_tab("/")
  tab.type(slider("slit", "Strip"), "20")
  expect text_of(tab, "slit", ".reading")
    == "Strip 21 is uncovered at 6,000 µs and covered at 8,000 µs, so it gets 2,000 µs."
  expect tab.attribute(part("slit", ".span"), "d") == "M 6000 75.5 H 8000"

  tab.point_at(part("slit", ".print"), 50.0, 1.0)
  tab.pointer_down()
  tab.pointer_up()
  expect text_of(tab, "slit", ".reading")
    == "Strip 96 is uncovered at 12,000 µs and covered at 14,000 µs, so it gets 2,000 µs."
}

test "the graph is dragged to scrub, and lets go when the drag ends or is interrupted" {
  tab = open_tab("/")
  graph = part("slit", ".chart svg")
  tab.point_at(graph, 4_000.0, 50.0)
  expect now(tab) == 10_000
  tab.pointer_down()
  expect (now(tab) - 4_000).abs() < 50
  tab.point_at(graph, -900.0, 50.0)
  expect now(tab) == 0
  tab.pointer_up()
  tab.point_at(graph, 8_000.0, 50.0)
  expect now(tab) == 0

  tab.finger_down(graph, 6_000.0, 50.0)
  tab.finger_move(graph, 12_000.0, 50.0)
  tab.cancel_touch()
  tab.point_at(graph, 2_000.0, 50.0)
  expect (now(tab) - 12_000).abs() < 50
}

test "a faster speed on the dial narrows the slit" {
  tab = open_tab("/")
  expect finding(tab, "slit").ends_with("which is 25 strips wide.")
  tab.click(button("slit", "1/1000"))
  expect finding(tab, "slit").ends_with("which is 13 strips wide.")
  expect text_of(tab, "slit", "[aria-pressed=true]") == "1/1000"
  expect tab.value(slider("slit", "Delay")) == "0"
}
