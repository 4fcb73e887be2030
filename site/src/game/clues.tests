const tired_second = Mystery { scene: :harbor, culprit: :second, fault: :tired, drift: 20 }
const tired_first = Mystery { scene: :parlor, culprit: :first, fault: :tired, drift: 20 }
const tight_second = Mystery { scene: :parlor, culprit: :second, fault: :overwound, drift: 20 }

expect solution(tired_second)
  == "The second curtain’s spring is tired, at 80%. The slit widened, and the top strip got 2,416\u{a0}µs in place of 1,000."

// At 80% the first curtain has gone 55.6 strips in place of 69.4.
expect solution(tired_first)
  == "The first curtain’s spring is tired, at 80%. It makes the top edge of the band, which is 14 strips too low."

// At 120% the second curtain has gone 53.3 strips in place of 44.4.
expect solution(tight_second)
  == "The second curtain’s spring is overwound, at 120%. It makes the bottom edge of the band, which is 9 strips too high."

expect describe(tired_second.shot()) == "paler toward the top"
expect describe(tired_second.healthy_shot()) == "evenly lit"
expect describe(tired_first.shot()) == "lit from strip 41 up to strip 51"

// An overwound spring would otherwise be as good an answer, and the guess would be unfair.
test "a note says that a spring can only be tired, just where it can't be overwound" {
  scene = each(Scene.harbor, :track, :parlor)
  expect note(scene).contains("can only have grown tired") == (scene != :parlor)
  expect note(scene).contains("wound too tight") == (scene == :parlor)
}

test "every daylight mystery is described and explained as the lesson would have it" {
  (scene, drift) = (each(Scene.harbor, :track), each(12..=20))
  first = Mystery { scene, culprit: :first, fault: :tired, drift }
  second = Mystery { ..first, culprit: :second }

  // The slit closes before the top once the first spring is down to 85%.
  expect describe(first.shot())
    == if drift < 15 { "darker toward the top" } else { "fading to black at the top" }
  expect describe(second.shot()) == "paler toward the top"
  expect solution(first).contains("The slit narrowed")
  expect solution(second).contains("The slit widened")
}
