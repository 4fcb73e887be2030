import ./curtain { strip_count }

// The lowest and the highest strip that the flash lit, going only by the finished picture.
fn band_edges(picture: Shot) -> (Int, Int) {
  light = List.filled_by(strip_count, strip => picture.light(strip, picture.ends_at()))
  lowest = light.find_where(each => each == 1.0) else panic("the flash lit nothing")
  highest = light.find_last_where(each => each == 1.0) else panic("the flash lit nothing")
  (lowest, highest)
}

test "in every flash mystery, the culprit's edge moves at least five strips and the other stays" {
  for culprit in Curtain.all {
    for fault in Fault.all {
      for drift in least_drift..=most_drift {
        mystery = Mystery { scene: :parlor, culprit, fault, drift }
        expect band_edges(mystery.healthy_shot()) == (40, 64)

        // A tired curtain lags, so its edge is lower.
        (lowest, highest) = band_edges(mystery.shot())
        (moved, other) = if culprit == :first {
          (highest - 64, lowest - 40)
        } else {
          (lowest - 40, highest - 64)
        }

        expect other == 0 and (if fault == :tired { moved <= -5 } else { moved >= 5 })
      }
    }
  }
}
