test "the commentary follows a slow shot through each of its stages" {
  slow = Shutter { delay: 16_000 }
  expect [2_682, 2_683, 12_000, 22_000, 28_000].map(moment => progress(slow, moment)) == [
    "The film is in the dark, behind the first curtain.",
    "The first curtain has uncovered 1 strip so far.",
    "The whole frame is open, and neither curtain is in the way.",
    "The second curtain has 75 strips left to cover.",
    "It’s over. The second curtain has covered the film.",
  ]
}
