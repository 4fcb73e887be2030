import ./model/dial { Speed }

test "the commentary follows a slow shot through each of its stages" {
  slow = Shutter { delay: 16_000 }
  expect [2_682, 2_683, 12_000, 22_000, 28_000].map(moment => progress(slow, moment)) == [
    "The film is in the dark, behind the first curtain.",
    "The first curtain has uncovered 1 strip so far.",
    "The whole frame is open, and neither curtain is in the way.",
    "The second curtain has 75 strips left to cover.",
    "It’s over. The second curtain has covered the film.",
  ]
}

expect [99, 100, 101].map(tension => "{condition(tension)}") == ["tired", "as new", "overwound"]

expect speeds_to_use(Camera { first_tension: 87 })
  == "In daylight, use 1/125 or slower. With flash, use 1/60 or slower."

test "for every pair of springs, the flash advice names the first speed that opens the whole frame" {
  set_time_limit(120s)
  var advised = List<Text>()
  for first_tension in 60..=140 {
    for second_tension in 60..=140 {
      first_clears = curtain.time_to_reach(first_tension, 95)
      lag = first_clears - curtain.time_to_reach(second_tension, 0)
      mark = if lag < 8_000 { "1/125" } else if lag < 10_000 { "X" } else { "1/60" }
      expect speeds_to_use(Camera { first_tension, second_tension })
        .ends_with(" With flash, use {mark} or slower.")
      advised.push(mark)
    }
  }

  expect ["1/125", "X", "1/60"].map(mark => advised.count(other => other == mark))
    == [1_241, 2_942, 2_378]
}

test "stops have a sign, unless they round to zero" {
  expect [0, 1, 135, 965, 966, 1_000, 1_035, 1_036, 1_975].map(exposure => stops(exposure, 1_000))
    == ["no light", "−10.0", "−2.9", "−0.1", "0.0", "0.0", "0.0", "+0.1", "+1.0"]
}

// No strip gets as much as 6,000 µs over the delay.
test "stops are within half a tenth, for every exposure that a marked speed can give" {
  delay = each(Speed.all).delay
  for exposure in 1..delay + 6_000 {
    shown = stops(exposure, delay).replace("−", "-").to_float() else panic("it isn't a number")
    expect 2.0.pow(shown - 0.05) < F64(exposure) / F64(delay) < 2.0.pow(shown + 0.05)
  }
}
