expect night(600) == 0 and night(1300) == 1 and color(600) == white

test "the light never jumps from one minute to the next" {
  for minute in 0..2 * minutes_a_day { expect (color(minute + 1).r - color(minute).r).abs() < 0.02 }
}
