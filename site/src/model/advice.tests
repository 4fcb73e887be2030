import ./curtain { Tension }
import ./diagnosis { diagnose }

fn advice(first_tension: Tension, second_tension: Tension) -> List<Text> {
  camera = Camera { first_tension, second_tension }
  Lighting.all.map(lighting => "{fastest_good_speed(camera, lighting).mark}")
}

expect advice(100, 100) == ["1/1000", "1/60"]
expect advice(87, 100) == ["1/125", "1/60"]
expect advice(60, 140) == ["1/30", "1/60"]
expect advice(140, 60) == ["1/30", "1/125"]

test "a strip that's out by exactly a fifth fails" {
  expect Shutter { second_tension: 107, delay: 2_000 }.exposure(95) == 1_600
  expect advice(100, 107)[0] == "1/250" and advice(100, 106)[0] == "1/500"
}

test "a flash isn't safe if the second curtain enters just as the first one leaves" {
  shutter = Shutter { first_tension: 119, second_tension: 80, delay: 8_000 }
  expect shutter.uncovered_at(95) == 11_000 and shutter.covered_at(0) == 11_000
  expect advice(119, 80)[1] == "1/60" and advice(127, 100)[1] == "1/125"
}

// The lessons judge daylight by the top strip alone, and the tester by all 96.
test "for every pair of springs, the advice allows just the speeds that the lessons let off" {
  set_time_limit(120s)
  for first_tension in 60..=140 {
    for second_tension in 60..=140 {
      camera = Camera { first_tension, second_tension }
      in_daylight = fastest_good_speed(camera, :daylight)
      with_flash = fastest_good_speed(camera, :flash)
      for speed in Speed.all {
        shutter = Shutter { first_tension, second_tension, delay: speed.delay }
        expect (speed.delay >= in_daylight.delay) == (diagnose(shutter) is :even | :passable)
        expect (speed.delay >= with_flash.delay) == (flash.safe_window(shutter) is not none)
      }
    }
  }
}
