// These are worked out by hand from 1,200 × √(distance × 100 ÷ tension).
expect time_to_reach(100, bottom_strip) == 2_683
expect time_to_reach(100, 20) == 6_000
expect time_to_reach(100, top_strip) == 12_000
expect time_to_reach(64, top_strip) == 15_000
expect time_to_reach(121, top_strip) == 10_909

test "the edge that's drawn gets to a strip in the microsecond that's counted" {
  for tension in weakest_tension..=strongest_tension {
    for strip in 0..strip_count {
      time = time_to_reach(tension, strip)
      level = F64(strip) * 96.0 / 95.0
      expect F64(strip) <= level <= F64(strip + 1)
      expect edge_height(tension, time) <= level < edge_height(tension, time + 1)
    }
  }
}

test "an edge is drawn over the film just while it has passed some strips and not others" {
  for tension in weakest_tension..=strongest_tension {
    (enters, leaves) = (time_to_reach(tension, bottom_strip), time_to_reach(tension, top_strip))
    for time in 0..16_000 {
      // A strip counts as passed for all of the microsecond in which the edge gets to it.
      height = edge_height(tension, time + 1)
      expect (height > 0.0) == (time >= enters)
      expect (height > F64(strip_count)) == (time >= leaves)
    }
  }
}

test "a curtain waits below the film until it's released" {
  expect [-500, 0].map(time => edge_height(100, time).to_fixed(2)) == ["-5.05", "-5.05"]
}
