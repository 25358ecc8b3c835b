import ./helpers { at }

expect refusal(at(5, 4), :ditch) == :not_lowland
expect refusal(at(7, 9), :ditch) == :not_lowland
expect refusal(at(8, 7), :ditch) == :lived_in
expect refusal(at(0, 6), :flood_meadow) == :not_meadow
expect refusal(at(0, 9), :flood_meadow) is none

test "a pump can only stand at the foot of a wall" {
  sites = List.filled_by(land.rows, y => y).filter(y => refusal(at(20, y), :pump) is none)
  expect sites == [6, 9, 13]
}

test "the first works are all allowed where they stand" {
  works = Works.first()
  expect land.lowland.count(plot => works.at(plot) == :pump) == 11
}

test "favoring another district moves the favor, and favoring it again ends it" {
  var works = Works.first()
  expect works.favored is none
  works.toggle_favor(0)
  works.build(at(0, 9), :ditch)
  expect works.favored == 0
  works.toggle_favor(3)
  expect works.favored == 3
  works.toggle_favor(3)
  expect works.favored is none
}
