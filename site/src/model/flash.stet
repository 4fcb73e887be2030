// An electronic flash, which is so brief that it's taken to happen in a single instant.
import ./curtain { Strip, bottom_strip, strip_count, top_strip }
import ./shutter { Shutter, is_behind_first, is_behind_second, lets_light_in }

// The moments from `from` up to, but not including, `until`.
pub data SafeWindow { from: Int, until: Int } where from < until

// How a flash finds the strips. The second curtain is over the lowest ones, and the first is over
// the highest. A strip that's behind both is in each curtain's count as well.
pub data Band { behind_second: Int, lit: Int, behind_first: Int, behind_both: Int = 0 }

// The moments at which the whole frame is open, if there are any.
pub fn safe_window(shutter: Shutter) -> SafeWindow? {
  claim every moment: Int {
    (result is some(window) and window.from <= moment < window.until)
      == (every strip: Strip { lets_light_in(shutter, strip, moment) })
  }

  from = shutter.uncovered_at(top_strip)
  until = shutter.covered_at(bottom_strip)
  if from < until { SafeWindow { from, until } } else { none }
}

pub fn is_safe(shutter: Shutter, moment: Int) -> Bool {
  claim result == (every strip: Strip { lets_light_in(shutter, strip, moment) })

  safe_window(shutter) is some(window) and window.from <= moment < window.until
}

// A camera's own flash contact closes as the first curtain clears the frame.
pub fn contact_moment(shutter: Shutter) -> Int {
  // If any moment is safe, this one is.
  claim safe_window(shutter) is none or is_safe(shutter, result)

  shutter.uncovered_at(top_strip)
}

pub fn band(shutter: Shutter, moment: Int) -> Band {
  claim result.behind_second + result.lit + result.behind_first - result.behind_both == strip_count

  // Each curtain's count is all the strips that it's over.
  spec strips = range_list(0, strip_count)
  claim result.behind_first == strips.count(strip => is_behind_first(shutter, strip, moment))
  claim result.behind_second == strips.count(strip => is_behind_second(shutter, strip, moment))
  claim result.lit == strips.count(strip => lets_light_in(shutter, strip, moment))
  claim result.behind_both == strips.count(
    strip => is_behind_first(shutter, strip, moment) and is_behind_second(shutter, strip, moment)
  )

  // A picture that's called safe has no dark strip, and one that isn't has at least one.
  claim (result.lit == strip_count) == is_safe(shutter, moment)

  var behind_second = 0, lit = 0, behind_first = 0, behind_both = 0
  for strip in 0..strip_count {
    invariant behind_second + lit + behind_first - behind_both == strip and 0 <= lit <= strip
    invariant (lit == strip) == (every lower in 0..strip { lets_light_in(shutter, lower, moment) })

    match shutter.state(strip, moment) {
      :covered => behind_second += 1
      :open => lit += 1
      :waiting => behind_first += 1
      :overlapped => {
        behind_first += 1
        behind_second += 1
        behind_both += 1
      }
    }
  }

  Band { behind_second, lit, behind_first, behind_both }
}
