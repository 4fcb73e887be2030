// What a shutter tester measures: how long a curtain takes to cross the film.
import ./curtain {
  Tension, bottom_strip, strongest_tension, time_to_reach, top_strip, weakest_tension,
}

// A reading is in hundredths of a millisecond. These are the strongest and the weakest spring's.
pub const shortest_reading = 787
pub const longest_reading = 1_203

pub type Reading = Int where shortest_reading <= it <= longest_reading

const microseconds_per_hundredth = 10

pub fn travel_time(tension: Tension) -> Int {
  claim result == time_to_reach(tension, 95) - time_to_reach(tension, 0)

  time_to_reach(tension, top_strip) - time_to_reach(tension, bottom_strip)
}

// What the tester shows for a spring.
pub fn reading_of(tension: Tension) -> Reading {
  // It's the nearest hundredth, with halves rounded up.
  claim -5 < 10 * result - travel_time(tension) <= 5

  (travel_time(tension) + microseconds_per_hundredth / 2) / microseconds_per_hundredth
}

fn miss(tension: Tension, reading: Reading) -> Int {
  claim result == (travel_time(tension) - 10 * reading).abs()

  (travel_time(tension) - microseconds_per_hundredth * reading).abs()
}

pub fn tension_for(reading: Reading) -> Tension {
  // No spring is nearer, and no weaker one is as near.
  claim every other: Tension { miss(result, reading) <= miss(other, reading) }
  claim every weaker in weakest_tension..result { miss(result, reading) < miss(weaker, reading) }

  var nearest: Tension = weakest_tension
  for tension in weakest_tension..=strongest_tension {
    if miss(tension, reading) < miss(nearest, reading) { nearest = tension }
  }

  nearest
}

// Reads milliseconds with up to two decimals, such as "10" or "9.32". A comma counts as the point,
// since some phones' number pads have only a comma.
pub fn parse_reading(entry: Str) -> Reading? {
  (whole, fraction) = entry.trim().replace(",", ".").cut('.')
  decimals = fraction else ""
  if decimals.size > 2 { return none }
  Reading.of(try "{whole}{decimals.pad_end(2, '0')}".parse_digits(10))
}

pub fn reading_text(reading: Reading) -> Text { "{reading / 100}.{(reading % 100).zero_pad(2)}" }
