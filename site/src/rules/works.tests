import ./helpers { at }

expect refusal(at(5, 4), :ditch) == :not_lowland
expect refusal(at(7, 9), :ditch) == :not_lowland
expect refusal(at(8, 7), :ditch) == :lived_in
expect refusal(at(0, 6), :flood_meadow) == :not_meadow
expect refusal(at(0, 9), :flood_meadow) is none

test "a pump can only stand at the foot of a wall" {
  sites = List.filled_by(land.rows, y => y).filter(y => refusal(at(20, y), :pump) is none)
  expect sites == [6, 9, 13]
}

test "the first works are all allowed where they stand" {
  works = Works.first()
  expect land.lowland.count(plot => works.at(plot) == :pump) == 11
}
