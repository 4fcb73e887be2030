test "a tired first spring starves the top of the picture" {
  shutter = Shutter { first_tension: 90, delay: 1_000 }
  expect shutter.exposure(0) == 2_683 + 1_000 - 2_828
  expect shutter.exposure(top_strip) == 12_000 + 1_000 - 12_649
}

test "a tired second spring gives the top too much" {
  shutter = Shutter { second_tension: 90, delay: 1_000 }
  expect shutter.exposure(top_strip) == 12_649 + 1_000 - 12_000
}

test "where the second curtain catches the first, the film gets nothing" {
  shutter = Shutter { first_tension: 64, delay: 1_000 }
  expect shutter.exposure(0) == 2_683 + 1_000 - 3_354
  expect shutter.exposure(top_strip) == 0
  expect [12_999, 13_000, 14_999, 15_000].map(moment => shutter.state(top_strip, moment))
    == [StripState.waiting, :overlapped, :overlapped, :covered]
  expect shutter.closed_at() == 15_000
}

test "a strip is open from the microsecond it's uncovered, and not in the one it's covered" {
  shutter = Shutter { delay: 1_000 }
  expect [5_999, 6_000, 6_999, 7_000].map(moment => shutter.state(20, moment))
    == [StripState.waiting, :open, :open, :covered]
  expect [0, 6_000, 6_001, 7_000, 9_000].map(moment => shutter.exposure_by(20, moment))
    == [0, 0, 1, 1_000, 1_000]
}

test "the exposure is what a stopwatch would count" (strip: Strip) {
  shutter = Shutter { first_tension: 88, second_tension: 104, delay: 1_000 }
  var counted = 0
  for moment in 0..14_000 {
    if shutter.state(strip, moment) == :open { counted += 1 }
  }

  expect shutter.exposure(strip) == counted
}
