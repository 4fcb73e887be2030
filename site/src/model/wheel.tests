const healthy = Shutter { delay: 1_000 }

test "at 180 km/h, which is 5 cm a millisecond, the top is 32 cm ahead of the bottom" {
  found = lean(healthy, 180)
  expect found.lag == 10_733 - 4_326
  expect found.centimeters.to_fixed(1) == "32.0" and found.degrees.to_fixed(1) == "20.7"
  expect smear_centimeters(healthy, 180).to_fixed(1) == "5.0"
}

test "a longer delay smears the wheel, and leaves its lean alone" (delay: shutter.Delay) {
  expect lean(Shutter { delay }, 180) == lean(healthy, 180)
}

test "the wheel rolls without slipping" {
  // The hub's strip is open from 8,138 to 9,138 µs, and the wheel rolls ten units a millisecond.
  expect pose(healthy, 180, 8_638.0) == Pose { x: 180.0, turn: 0.0 }
  later = pose(healthy, -180, 8_638.0 + 8_500.0)
  expect later.x.to_fixed(3) == "95.000" and later.turn.to_fixed(3) == "-1.000"
}

test "if the hub gets no light, the wheel is centered as the first curtain passes it" {
  closing = Shutter { first_tension: 70, delay: 1_000 }
  expect pose(closing, 180, 9_727.0) == Pose { x: 180.0, turn: 0.0 }
}

test "a strip sees the wheel only while it's open" (
  shutter: Shutter,
  speed: RoadSpeed,
  strip: Strip,
  moment: u16,
) {
  seen = poses_seen(shutter, speed, strip, moment)
  expect seen.is_empty() == (shutter.exposure_by(strip, moment) == 0)

  from = pose(shutter, speed, F64(shutter.uncovered_at(strip))).x
  to = pose(shutter, speed, F64(min(shutter.covered_at(strip), moment))).x
  expect seen.all(each => min(from, to) <= each.x <= max(from, to))
}
