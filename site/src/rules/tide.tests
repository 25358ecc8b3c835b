expect is_low(0) and is_low(199) and not is_low(200) and not is_low(743) and is_low(744)
expect is_low_next_minute(198) and not is_low_next_minute(199) and is_low_next_minute(743)
expect minutes_to_next_low(0) == 744 and minutes_to_next_low(743) == 1
expect low_minutes_left(744 + 150) == 50 and low_minutes_left(300) == 0

test "the sea is lower at any minute of a low tide than at any other" {
  heights = List.filled_by(period, minute => height(F64(minute) + 0.5))
  expect (heights[..low_minutes].max() else 1.0) < (heights[low_minutes..].min() else -1.0)
}
