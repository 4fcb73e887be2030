fn harbor(delay: shutter.Delay) -> Shot { Shot { shutter: Shutter { delay }, subject: :harbor } }

expect harbor(1_000).ends_at() == 16_000
expect harbor(4_000).ends_at() == 16_000
expect harbor(4_001).ends_at() == 20_000
expect harbor(32_000).ends_at() == 44_000
