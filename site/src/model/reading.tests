expect [60, 81, 82, 85, 100, 140].map(tension => travel_time(tension))
  == [12_027, 10_352, 10_288, 10_105, 9_317, 7_874]

expect [60, 85, 87, 100, 140].map(tension => reading_text(reading_of(tension)))
  == ["12.03", "10.11", "9.99", "9.32", "7.87"]

expect [1_203, 1_000, 787].map(reading => tension_for(reading)) == [60, 87, 140]

// These are the only readings that are midway between two springs.
expect [1_032, 974, 835].map(reading => tension_for(reading)) == [81, 91, 124]
expect [1_031, 973, 834].map(reading => tension_for(reading)) == [82, 92, 125]

test "entering the reading that's shown for a spring gives that spring" {
  for tension in weakest_tension..=strongest_tension {
    expect tension_for(reading_of(tension)) == tension
  }
}

test "every reading in the range reads back from its text" {
  for reading in 787..=1_203 { expect parse_reading(reading_text(reading)) == reading }
}

test "a reading may have fewer decimals, or spaces around it" {
  expect parse_reading(each("10", "10.", "10.0", "10.00", " 10 ", "010")) == 1_000
  expect parse_reading("9.3") == 930
}

test "a comma counts as the point" {
  expect parse_reading(each("10,", "10,0", " 10,00 ")) == 1_000
  for reading in 787..=1_203 {
    expect parse_reading("{reading / 100},{(reading % 100).zero_pad(2)}") == reading
  }
}

test "any other entry is refused" {
  entry = each(
    "7.86",
    "12.04",
    "9.321",
    "9.320",
    "fast",
    "",
    " ",
    ".",
    "932",
    ".932",
    "-9.32",
    "+9.32",
    "1e1",
    ",",
    "9,321",
    "9,3.2",
    "9.3,2",
    "9,3,",
    "1,000",
    "9.3.",
    "9. 3",
    "9.-3",
    "9.32 ms",
    "9.é",
    "99999999999999999999",
  )
  expect parse_reading(entry) is none
}
