expect diagnose(Shutter { first_tension: 70, second_tension: 70, delay: 1_000 }) == :even
expect diagnose(Shutter { first_tension: 90, delay: 1_000 }) == :dark_top
expect diagnose(Shutter { second_tension: 90, delay: 1_000 }) == :pale_top

// A spring at 90% costs the top strip 649 µs, which is a fifth of 3,245.
expect diagnose(Shutter { first_tension: 90, delay: 3_245 }) == :dark_top
expect diagnose(Shutter { first_tension: 90, delay: 3_246 }) == :passable

// At 64% the first curtain loses 300 × √distance, which reaches 1,000 µs at strip 7.
expect diagnose(Shutter { first_tension: 64, delay: 1_000 }) == :blank(89)
