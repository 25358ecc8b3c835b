test "a pump lifts only what the canal still has room for" {
  var water = Water()
  water.rain_on_canal(300, canal_brim - 25)
  water.rain_on_land(301, 100)
  expect water.lift_to_canal(301, 60) == 25
  expect water.lift_to_canal(301, 60) == 0
  expect (water.plots[301], water.canal) == (75, canal_brim)
}

test "a pump adds nothing to a ditch that's already over its brim" {
  var water = Water()
  water.rain_on_land(300, ditch_brim + 1)
  water.rain_on_land(340, 100)
  expect water.lift_to_ditch(340, 300, 60) == 0
}

test "rain on a full canal runs off onto the land" {
  var water = Water()
  water.rain_on_canal(300, canal_brim + 7)
  expect (water.plots[300], water.canal, water.fallen) == (7, canal_brim, canal_brim + 7)
}

test "the sluice stays shut until the tide is low" {
  var water = Water()
  water.rain_on_canal(300, 500)
  expect water.work_sluice(tide.period - 1) == 0
  expect water.work_sluice(tide.period) == 420
  expect water.work_sluice(tide.period + 1) == 80
  expect (water.canal, water.sea) == (0, 500)
}
