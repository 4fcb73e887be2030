// What a repairer would make of a daylight picture.
import ./curtain { Strip, strip_count, top_strip }
import ./shutter { Delay, Shutter }

// `blank` has the number of strips that got no light at all.
pub type Diagnosis = even | passable | dark_top | pale_top | blank(Int)

// The top strip is the one to judge by, since the curtains have had the longest to drift apart
// there. An error of under a fifth is hard to see in a print.
pub fn diagnose(shutter: Shutter) -> Diagnosis {
  claim (result == :even) == (every strip: Strip { shutter.exposure(strip) == shutter.delay })
  claim (result is :blank(_)) == (any strip: Strip { shutter.exposure(strip) == 0 })
  claim if result is :blank(count) {
    count == range_list(0, strip_count).count(strip => shutter.exposure(strip) == 0)
  }

  // A fault is let off only if the top strip is within a fifth of its time.
  spec top = shutter.exposure(top_strip)
  claim if result is not :blank(_) {
    (result is :even | :passable) == (4 * shutter.delay < 5 * top < 6 * shutter.delay)
  }

  // A customer is never sent to the wrong spring.
  claim if result is :dark_top | :blank(_) { shutter.first_tension < shutter.second_tension }
  claim if result == :pale_top { shutter.second_tension < shutter.first_tension }

  prove every strip: Strip {
    if shutter.second_tension <= shutter.first_tension { shutter.exposure(strip) >= shutter.delay }
  } by {
    weaker_first_darkens_and_weaker_second_pales(shutter, strip)
  }

  proof weaker_first_darkens_and_weaker_second_pales(shutter, top_strip)
  exposures = shutter.exposures()
  blank_strips = exposures.count(exposure => exposure == 0)
  error = exposures[top_strip] - shutter.delay
  if blank_strips > 0 { return :blank(blank_strips) }
  if exposures.all(exposure => exposure == shutter.delay) { return :even }
  if 5 * error.abs() < shutter.delay { return :passable }
  if error < 0 { :dark_top } else { :pale_top }
}

// This is why a fault hides at slow speeds: it costs the same time out of a much longer exposure.
pub proof fn error_is_the_same_at_every_speed(shutter: Shutter, delay: Delay, strip: Strip) {
  spec other = Shutter { ..shutter, delay }

  require shutter.exposure(strip) > 0 and other.exposure(strip) > 0

  claim shutter.exposure(strip) - shutter.delay == other.exposure(strip) - delay
}

pub proof fn weaker_first_darkens_and_weaker_second_pales(shutter: Shutter, strip: Strip) {
  spec (first, second) = (shutter.first_tension, shutter.second_tension)
  claim if first <= second { shutter.exposure(strip) <= shutter.delay }
  claim if second <= first { shutter.exposure(strip) >= shutter.delay }

  // The curtain with the stronger spring needs no more time to get to any strip.
  curtain.tighter_is_never_slower(min(first, second), max(first, second), strip)
}
