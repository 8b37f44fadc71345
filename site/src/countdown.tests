test "the time that's left is given in a unit that suits it" {
  expect time_left(-5s) == "0:00" and time_left(65s) == "1:05" and time_left(10m) == "10 min"
  expect time_left(90m) == "1 h 30 min" and time_left(24h) == "24 h" and time_left(100h) == "4 days"
}
