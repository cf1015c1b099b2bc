test "a place prints as an ordinal, so that it can't be taken for an id or an index" {
  expect [0, 1, 2, 3, 10, 11, 12, 20, 101, 112].map(place => ordinal(place + 1))
    == ["1st", "2nd", "3rd", "4th", "11th", "12th", "13th", "21st", "102nd", "113th"]
}
