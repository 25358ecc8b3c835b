import ./helpers { at }

test "a stain outlasts its flood, and then weathers away" {
  var silt = Silt(), water = Water()
  water.rain_on_land(at(1, 8), flood_level + 10)
  silt.settle(water, Works(), 0)
  water.flow(at(1, 8), at(2, 8), 200)
  for minute in 1..132 { silt.settle(water, Works(), minute) }
  expect land.all_plots().filter(plot => silt.is_stained(plot)) == [at(1, 8)]
  silt.settle(water, Works(), 132)
  expect not silt.is_stained(at(1, 8))
}

test "a full ditch isn't a flood" {
  var water = Water()
  water.rain_on_land(at(3, 8), ditch_brim + 5)
  expect standing(at(3, 8), water, Works.first()) == 5
}
