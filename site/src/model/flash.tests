test "at 1/60 the frame is open from when the first curtain lands until the second one enters" {
  shutter = Shutter { delay: 16_000 }
  expect safe_window(shutter) == SafeWindow { from: 12_000, until: 18_683 }
  expect [11_999, 12_000, 18_682, 18_683].map(moment => is_safe(shutter, moment))
    == [false, true, true, false]
}

test "the shortest safe delay leaves a window of one microsecond" {
  expect safe_window(Shutter { delay: 9_317 }) is none
  expect safe_window(Shutter { delay: 9_318 }) == SafeWindow { from: 12_000, until: 12_001 }
}

test "a flash in mid-travel lights a band between the curtains" {
  // At 10 ms the first curtain has passed strip 64, and the second has passed strip 39.
  expect band(Shutter { delay: 2_000 }, 10_000)
    == Band { behind_second: 40, lit: 25, behind_first: 31 }
}

test "a flash before the release or after the end lights nothing" (shutter: Shutter) {
  expect band(shutter, -1) == Band { behind_second: 0, lit: 0, behind_first: strip_count }
  expect band(shutter, shutter.closed_at())
    == Band { behind_second: strip_count, lit: 0, behind_first: 0 }
}

test "the band is where its counts say that it is" (shutter: Shutter, moment: u16, strip: Strip) {
  found = band(shutter, moment)
  is_inside = found.behind_second <= strip < found.behind_second + found.lit
  expect is_inside == (shutter.state(strip, moment) == :open)
}
