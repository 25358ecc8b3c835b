import test_tabs { open_tab, wait }
import ./tab {
  Patch, Spot, color, colors_in, count_in, hurry, is_alarm, is_amber, is_bead, is_white, is_blue,
  is_gray, is_green, is_pink, is_red, is_sandy, look, open_world, point, spot, stroke,
}

with test_tabs

const sluice_lamp = spot(21, 3, east: -0.48, south: 0.17)
const sluice_gates = spot(20, 4, east: -0.5, south: -0.5).patch(0.6, 0.6)

// Where the windmill of the pump on this plot shows that it's waiting.
fn sign_of(column: Int, row: Int) -> Spot { spot(column, row, east: -0.44, south: -0.18) }

// Where the home on this plot shows that it's threatened.
fn over_home(column: Int, row: Int) -> Patch { spot(column, row, south: -0.9).patch(0.4, 1) }

test "the land steps down from the sea, past the canal and its wall, to the fields" {
  set_time_limit(10m)
  page = open_world()
  look(page)
  expect is_blue(color(page, spot(30, 0, east: -0.5, south: -0.5)))
    and is_green(color(page, spot(30, 3, east: -0.5, south: -0.25)))
  expect is_blue(color(page, spot(38, 5, east: 0.1, south: 0.22)))
    and is_red(color(page, spot(29, 6, east: -0.4, south: -0.75)))
  expect is_green(color(page, spot(28, 7)))
    and is_sandy(color(page, spot(31, 8, east: -0.5, south: -0.4)))

  // A ditch runs down the middle of its plot.
  expect is_blue(color(page, spot(27, 7))) and is_green(color(page, spot(27, 7, east: -0.45)))
}

test "without a GPU, the page says what it needs" {
  page = open_tab("/")
  wait(100ms)
  expect page.is_visible("This page needs WebGPU.")
}

test "a flood covers a meadow, and leaves silt where it stood" {
  set_time_limit(10m)
  page = open_world()
  wait(10s)
  look(page)
  expect is_blue(color(page, spot(5, 13)))
  hurry(page, 60s)
  look(page)
  expect is_sandy(color(page, spot(5, 13))) and is_green(color(page, spot(25, 6, east: 0.1)))
}

test "a threatened home is marked, and the sluice shows red until the tide is low" {
  set_time_limit(10m)
  page = open_world()
  wait(5s)
  look(page)
  expect is_red(color(page, spot(34, 8, east: -0.15, south: -0.4)))
    and is_red(color(page, sluice_lamp))
  expect is_blue(color(page, spot(10, 2, east: -0.5, south: -0.3)))
  expect count_in(page, over_home(22, 14), is_alarm) > 0
  expect count_in(page, over_home(38, 9), is_alarm) == 0
  hurry(page, 20s)
  look(page)
  expect is_green(color(page, sluice_lamp))
  expect is_sandy(color(page, spot(10, 2, east: -0.5, south: 0.1)))
}

test "a windmill's sails turn while it has water to lift, and stand still while it has none" {
  set_time_limit(10m)
  page = open_world()
  sails = [(3, 13), (35, 6)].map(((x, y)) => spot(x, y, east: -1.05, south: -0.85).patch(0.5, 0.5))
  look(page)
  before = sails.map(patch => colors_in(page, patch).map(is_white))
  look(page)
  after = sails.map(patch => colors_in(page, patch).map(is_white))
  expect before[0] != after[0] and before[1] == after[1] and after[1].has(true)
}

test "beads climb the wall, fill the canal from its middle, and leave at low tide" {
  set_time_limit(10m)
  page = open_world()
  wait(8s)
  look(page)
  expect count_in(page, spot(20, 5, east: -0.25, south: -0.4).patch(0.2, 0.4), is_bead) > 2
  expect count_in(page, spot(38, 5, east: -0.12, south: -0.4).patch(0.2, 0.4), is_bead) == 0
  expect count_in(page, sluice_gates, is_bead) == 0
  hurry(page, 16s)
  wait(1s)
  look(page)
  expect count_in(page, sluice_gates, is_bead) > 2
  expect count_in(page, spot(3, 6, south: -0.8).patch(0.1, 0.6), is_bead) > 2
}

test "the storm's cloud moves east with the wind, and darkens the land that it rains on" {
  set_time_limit(10m)
  page = open_world()
  wait(6s)
  look(page)
  expect is_gray(color(page, spot(14, 8, east: -0.5, south: 0.4)))
    and not is_gray(color(page, spot(26, 7)))
  under_rain = color(page, spot(16, 14, east: 0.3, south: -0.5))
  wait(14s)
  look(page)
  expect not is_gray(color(page, spot(14, 9, east: -0.5))) and is_gray(color(page, spot(26, 7)))
  expect color(page, spot(16, 14, east: 0.3, south: -0.5)).g > under_rain.g + 30
}

test "the tools build where the pointer is, on the lowest terrace too, and clear it again" {
  set_time_limit(10m)
  page = open_world()
  page.click("Ditch")
  stroke(page, [spot(36, 15), spot(36, 18)])
  page.press("3")
  stroke(page, [spot(36, 14, south: -0.8)])
  page.click("Meadow")
  stroke(page, [spot(25, 6), spot(26, 7)])
  look(page)
  expect is_blue(color(page, spot(36, 17))) and is_green(color(page, spot(36, 17, east: -0.45)))

  // These are the windmill's upper sails. A sheep grazes behind the lower ones.
  sails = spot(36, 14, east: -0.7, south: -1.2).patch(1, 0.6)
  expect count_in(page, sails, is_white) > 0
  expect count_in(page, spot(25, 6, east: -0.43).patch(0, 0.6), is_blue) > 0

  page.click("Clear")
  stroke(page, [spot(36, 18), spot(36, 14)])
  point(page, spot(30, 1, east: -0.5, south: -0.5))
  look(page)
  expect is_green(color(page, spot(36, 17)))
  expect count_in(page, sails, is_white) == 0
}

test "a tool says why it can't be used" {
  set_time_limit(10m)
  page = open_world()
  page.click("Pump")
  stroke(page, [spot(26, 8)])
  expect page.is_visible("A pump lifts one step, so it has to stand at the foot of a wall.")
  page.click("Meadow")
  stroke(page, [spot(1, 7)])
  expect page.is_visible("Only a meadow may be flooded on purpose.")
}

test "a held storm floods the land under the pointer" {
  set_time_limit(10m)
  page = open_world()
  page.type("Your storm", "Cloudburst")
  point(page, spot(30, 2, east: -0.5, south: -0.5))
  page.pointer_down()
  point(page, spot(37, 17, east: -0.5, south: -0.3))
  wait(6s)
  look(page)
  expect is_blue(color(page, spot(36, 17))) and is_green(color(page, spot(28, 6)))
  expect is_gray(color(page, spot(36, 12, east: -0.5, south: -0.5)))
}

test "cattle graze in Graswijk, and poplars line the dikes" {
  set_time_limit(10m)
  page = open_world()
  look(page)
  (poplar, dike) = (spot(24, 11, east: 0.3, south: -0.3), spot(24, 11, east: -0.4, south: -0.3))
  expect color(page, poplar).g < color(page, dike).g - 15
  expect count_in(page, spot(25, 8, south: -0.05).patch(0.7, 0.2), is_white) > 0
}

test "at night the land is dark and blue, and the windows are lit" {
  set_time_limit(10m)
  page = open_world()
  hurry(page, 48s)
  look(page)
  (grass, window) =
    (color(page, spot(25, 6, east: 0.1)), color(page, spot(33, 8, east: -0.12, south: 0.13)))
  expect 40 < grass.g < 110 and grass.b > grass.r
  expect window.r > 240 and window.g > 180 and window.b < 150
}

test "red rings keep the canal's room for homes, and the tulips' pump shows that it's waiting" {
  set_time_limit(10m)
  page = open_world()
  look(page)
  expect not is_amber(color(page, sign_of(3, 6)))
  wait(10s)
  look(page)
  expect is_amber(color(page, sign_of(3, 6))) and not is_amber(color(page, sign_of(35, 6)))
  expect count_in(page, spot(38, 5, east: -0.13, south: -0.5).patch(0.3, 0.3), is_red) > 2
}

test "in the first storm, the pump below Oudedorp waits for the village, and Diepmeer's runs on" {
  set_time_limit(10m)
  page = open_world()
  wait(10600ms)
  look(page)
  expect is_amber(color(page, sign_of(11, 13))) and not is_amber(color(page, sign_of(20, 13)))
}

test "a border marks the favored district, in the rain and at night, and moves and ends with it" {
  set_time_limit(10m)
  page = open_world()
  page.click("Favor Tulpwaard")
  look(page)

  // These are on the north and south sides of Tulpwaard, and then of Nieuwland.
  sides = [
    spot(5, 5, south: 0.4),
    spot(5, 18, south: 0.6),
    spot(38, 5, east: -0.5, south: 0.4),
    spot(38, 18, east: -0.5, south: 0.6),
  ]
  expect sides.map(side => is_pink(color(page, side))) == [true, true, false, false]
  page.click("Favor Nieuwland")
  hurry(page, 48s)
  look(page)
  expect sides.map(side => is_pink(color(page, side))) == [false, false, true, true]
  page.click("Favor Nieuwland")
  look(page)
  expect sides.all(side => not is_pink(color(page, side)))
}

test "rain falls in pale streaks under a storm" {
  set_time_limit(10m)
  page = open_world()
  page.type("Your storm", "Cloudburst")
  point(page, spot(28, 10, south: -0.1))
  page.pointer_down()
  wait(600ms)
  look(page)

  // This is a meadow in the storm's shadow, where nothing else is so pale.
  meadow = [28, 29].flat_map(x => [spot(x, 10, south: -0.05), spot(x, 11, south: -0.15)])
  expect meadow.sum(it => count_in(page, it.patch(0.8, 0.7), c => c.r > 110 and c.b > 130)) > 2
}

test "homes, windmills and their signs show through the cloud, and the fields don't" {
  set_time_limit(10m)
  page = open_world()
  page.type("Your storm", "Cloudburst")
  point(page, spot(7, 13, south: -0.2))
  page.pointer_down()
  wait(4s)
  look(page)
  expect is_gray(color(page, spot(5, 6)))
    and is_gray(color(page, spot(10, 7, east: -0.48, south: -0.2)))
  expect count_in(page, spot(9, 7, south: -0.5).patch(0.4, 0.6), is_red) > 2
  expect count_in(page, spot(9, 7, south: 0.25).patch(0.3, 0.5), c => c.r > 220 and c.g < 170) > 0

  // Tulpwaard's pump is waiting for the village, and the pause keeps it so as the storm is moved.
  page.press("p")
  point(page, spot(4, 11, east: -0.5, south: -0.2))
  wait(400ms)
  look(page)
  sign = color(page, sign_of(3, 6))
  expect is_gray(color(page, spot(1, 6, east: 0.3))) and sign.r > 220 and sign.r > sign.b + 100
}
