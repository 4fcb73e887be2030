// How figures are put into words.

pub fn microseconds(time: Int) -> Text { "{time.with_commas()} µs" }
