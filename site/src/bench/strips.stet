// Each strip's exposure: all of them as bars, and one of them in figures.
import ../model/curtain { Strip, strip_count, top_strip }
import ../model/shutter { Shutter }
import ../words { microseconds }

pub view ExposureBars(shutter: Shutter, moment: Int) {
  live in_all = shutter.exposures()

  // A correct exposure is halfway across, unless the longest bar needs more room.
  live room = max(2 * shutter.delay, @in_all.max() else 0)
  live so_far = List.filled_by(strip_count, strip => shutter.exposure_by(strip, moment))

  <svg
    class="bars"
    viewBox="0 0 {@room} {strip_count}"
    preserveAspectRatio="none"
    role="img"
    aria-label="A bar for each strip’s exposure"
  >
    <path class="in-all" d={outline(@in_all)}/>
    <path class="so-far" d={outline(@so_far)}/>
    <path class="correct" d="M {shutter.delay} 0 V {strip_count}"/>
  </svg>
}

// A staircase with a step for each strip, from the bottom up.
fn outline(lengths: [Int]) -> Text {
  "M0 {strip_count}" + lengths.map(length => "H{length}v-1").join("") + "H0Z"
}

// An upright slider beside the picture, whose thumb points at the chosen strip.
pub view StripPicker(edit strip: Strip) {
  <input
    type="range"
    class="picker"
    aria-label="Strip"
    aria-valuetext="Strip {@strip + 1} of {strip_count}"
    min="0"
    max={top_strip}
    value={edit @strip}
  />
}

pub fn strip_under(event: PointerEvent) -> Strip {
  ((1.0 - event.y / event.height) * F64(strip_count)).floor().to_int_clamped(0, top_strip)
}

pub view StripReading(shutter: Shutter, strip: Strip) {
  live first = microseconds(shutter.uncovered_at(strip))
  live second = microseconds(shutter.covered_at(strip))

  <p class="reading">
    <b>"Strip {strip + 1}"</b>
    if shutter.exposure(strip) > 0 {
      " is uncovered at "<span class="first">{@first}</span>
      " and covered at "<span class="second">{@second}</span>
    } else {
      " is never uncovered. The second curtain gets there at "<span class="second">{@second}</span>
      " and the first at "<span class="first">{@first}</span>
    }
    ", so it gets "<b class="exposure">{microseconds(shutter.exposure(strip))}</b>"."
  </p>
}
