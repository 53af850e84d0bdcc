test "ticks are round, and fall inside the scale" {
  expect Scale { low: -130, high: 90, start: 110, end: 0 }.ticks(20) == [-100, -50, 0, 50]
  expect Scale { low: 0, high: 180, start: 0, end: 360 }.ticks(40)
    == [0, 20, 40, 60, 80, 100, 120, 140, 160, 180]
}
