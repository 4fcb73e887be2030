expect notches.size == 31
expect notches[..7] == [1_000, 1_100, 1_250, 1_400, 1_600, 1_800, 2_000]
expect notches.last() == 32_000
expect notches.map(notch_of) == List.filled_by(31, position => position)

expect speed_name(16_000) == "1/60"
expect speed_name(1_250) == "1/800"
expect speed_name(1_800) == "1/556"

expect [8_000, 10_000, 16_000].map(delay => mark_at(delay)) == ["1/125", "X", "1/60"]
