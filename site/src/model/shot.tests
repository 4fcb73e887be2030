fn harbor(delay: shutter.Delay) -> Shot { Shot { shutter: Shutter { delay }, subject: :harbor } }

expect harbor(1_000).ends_at() == 16_000
expect harbor(4_000).ends_at() == 16_000
expect harbor(4_001).ends_at() == 20_000
expect harbor(32_000).ends_at() == 44_000

test "a healthy shutter exposes every strip correctly" (delay: shutter.Delay, strip: Strip) {
  shot = harbor(delay)
  expect shot.light(strip, 0) == 0.0 and shot.light(strip, shot.ends_at()) == 1.0
}

expect harbor(2_000).light(20, 6_500) == 0.25
