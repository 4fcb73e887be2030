test "a roll has two daylight frames, and two flash frames with different faults" (seed: Int) {
  frames = Roll(seed).frames
  expect frames.map(frame => frame.scene) == [Scene.harbor, :track, :parlor, :parlor]
  expect (frames[2].culprit, frames[2].fault) != (frames[3].culprit, frames[3].fault)
}

test "either curtain is about as likely in every frame" {
  frame = each(0..4)
  rolls = List.filled_by(200, seed => Roll(seed))
  expect 70 < rolls.count(roll => roll.frames[frame].culprit == :first) < 130
}

test "a frame can't be skipped or guessed twice, and the roll stops at its end" (seed: Int) {
  var roll = Roll(seed)
  for frame in 0..4 {
    expect roll.position == frame and not roll.is_finished()
    roll.wind_on()
    expect roll.position == frame and roll.was_right(frame) is none

    // The second frame is guessed wrongly, and each guess is followed by the right answer.
    right = roll.current().culprit
    wrong = if right == :first { Curtain.second } else { :first }
    roll.guess(if frame == 1 { wrong } else { right })
    roll.guess(right)
    expect roll.was_right(frame) == (frame != 1)
    roll.wind_on()
  }

  expect roll.is_finished() and roll.position == 3 and roll.score() == 3
}
