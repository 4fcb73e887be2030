// The delays that the speed dial offers.
import ./shutter { Delay }

// Each marked speed has twice the delay of the one before. As on a real dial, the marks are
// rounded.
pub table Speed    | delay: Delay | mark: Str {
  thousandth       | 1_000        | "1/1000"
  five_hundredth   | 2_000        | "1/500"
  two_fiftieth     | 4_000        | "1/250"
  one_twenty_fifth | 8_000        | "1/125"
  sixtieth         | 16_000       | "1/60"
  thirtieth        | 32_000       | "1/30"
}

// The red X is the maker's flash speed. It isn't a `Speed`, since it gets no row in the report and
// no frame on a contact sheet.
pub const x_delay: Delay = 10_000

// The slider also stops between the marks, in steps that each add about an eighth.
const percents_between = [100, 110, 125, 140, 160, 180]

pub const notches = all_notches()

fn all_notches() -> List<Delay> {
  Speed.all.flat_map(
    speed => percents_between.filter_map(percent => Delay.of(speed.delay * percent / 100))
  )
}

// The position of the first notch that's at least this delay.
pub fn notch_of(delay: Delay) -> Int { notches.partition_point(notch => notch < delay) }

// A delay as a photographer would say it.
pub fn speed_name(delay: Delay) -> Text {
  if Speed.all.first_where(speed => speed.delay == delay) is some(marked) { return marked.mark }
  "1/{(1_000_000 + delay / 2) / delay}"
}

// A delay as the dial shows it.
pub fn mark_at(delay: Delay) -> Text {
  if delay == x_delay { "X" } else { speed_name(delay) }
}
