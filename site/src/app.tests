import test_tabs { open_tab, wait }
import ./tab {
  color, colors_in, count_in, hurry, is_alarm, is_amber, is_bead, is_white, is_blue, is_gray,
  is_green, is_pink, is_red, is_sandy, look, open_world, point, stroke,
}

with test_tabs

test "the land steps down from the sea, past the canal and its wall, to the fields" {
  set_time_limit(10m)
  page = open_world()
  look(page)
  expect is_blue(color(page, 30, 0)) and is_green(color(page, 30, 3.25))
  expect is_blue(color(page, 38.6, 5.72)) and is_red(color(page, 29.1, 6.35))
  expect is_green(color(page, 28.5, 8.1)) and is_sandy(color(page, 31, 8.7))

  // A ditch runs down the middle of its plot.
  expect is_blue(color(page, 27.5, 8.1)) and is_green(color(page, 27.05, 8.1))
}

test "without a GPU, the page says what it needs" {
  page = open_tab("/")
  wait(100ms)
  expect page.is_visible("This page needs WebGPU.")
}

test "a flood covers a meadow, and leaves silt where it stood" {
  set_time_limit(10m)
  page = open_world()
  wait(10s)
  look(page)
  expect is_blue(color(page, 5.5, 14.7))
  hurry(page, 60s)
  look(page)
  expect is_sandy(color(page, 5.5, 14.7)) and is_green(color(page, 25.6, 7.1))
}

test "a threatened home is marked, and the sluice shows red until the tide is low" {
  set_time_limit(10m)
  page = open_world()
  wait(5s)
  look(page)
  expect is_red(color(page, 34.35, 8.7)) and is_red(color(page, 21.02, 3.67))
  expect is_blue(color(page, 10, 2.2))
  expect count_in(page, (22.3, 14.9), (22.7, 15.9), is_alarm) > 0
  expect count_in(page, (38.3, 8.7), (38.7, 9.7), is_alarm) == 0
  hurry(page, 20s)
  look(page)
  expect is_green(color(page, 21.02, 3.67))
  expect is_sandy(color(page, 10, 2.6))
}

test "a mill's sails turn while it has water to lift, and stand still while it has none" {
  set_time_limit(10m)
  page = open_world()
  sails = [(2.2, 13.2), (34.2, 5.6)]
  look(page)
  before = sails.map(((x, y)) => colors_in(page, (x, y + 0.4), (x + 0.5, y + 0.9)).map(is_white))
  look(page)
  after = sails.map(((x, y)) => colors_in(page, (x, y + 0.4), (x + 0.5, y + 0.9)).map(is_white))
  expect before[0] != after[0] and before[1] == after[1] and after[1].has(true)
}

test "beads climb the wall, fill the canal from its middle, and leave at low tide" {
  set_time_limit(10m)
  page = open_world()
  wait(8s)
  look(page)
  expect count_in(page, (20.15, 4.9), (20.35, 5.3), is_bead) > 2
  expect count_in(page, (38.28, 4.9), (38.48, 5.3), is_bead) == 0
  expect count_in(page, (19.7, 3.7), (20.3, 4.3), is_bead) == 0
  hurry(page, 16s)
  wait(1s)
  look(page)
  expect count_in(page, (19.7, 3.7), (20.3, 4.3), is_bead) > 2
  expect count_in(page, (3.45, 6), (3.55, 6.6), is_bead) > 2
}

test "the storm's cloud moves east with the wind, and darkens the land that it rains on" {
  set_time_limit(10m)
  page = open_world()
  wait(6s)
  look(page)
  expect is_gray(color(page, 14, 9.5)) and not is_gray(color(page, 26.5, 8.1))
  under_rain = color(page, 16.8, 14)
  wait(14s)
  look(page)
  expect not is_gray(color(page, 14, 10.1)) and is_gray(color(page, 26.5, 8.1))
  expect color(page, 16.8, 14).g > under_rain.g + 30
}

test "the tools build where the pointer is, on the lowest terrace too, and clear it again" {
  set_time_limit(10m)
  page = open_world()
  page.click("Ditch")
  stroke(page, [(36.5, 17.3), (36.5, 20.3)])
  page.press("3")
  stroke(page, [(36.5, 15.5)])
  page.click("Meadow")
  stroke(page, [(25.5, 7.1), (26.5, 8.1)])
  look(page)
  expect is_blue(color(page, 36.5, 19.3)) and is_green(color(page, 36.05, 19.3))

  // These are the mill's upper sails. A sheep grazes behind the lower ones.
  expect count_in(page, (35.3, 14.8), (36.3, 15.4), is_white) > 0
  expect count_in(page, (25.07, 6.8), (25.07, 7.4), is_blue) > 0

  page.click("Clear")
  stroke(page, [(36.5, 20.3), (36.5, 16.3)])
  point(page, 30, 1)
  look(page)
  expect is_green(color(page, 36.5, 19.3))
  expect count_in(page, (35.3, 14.8), (36.3, 15.4), is_white) == 0
}

test "a tool says why it can't be used" {
  set_time_limit(10m)
  page = open_world()
  page.click("Pump")
  stroke(page, [(26.5, 9.1)])
  expect page.is_visible("A pump lifts one step, so it has to stand at the foot of a wall.")
  page.click("Meadow")
  stroke(page, [(1.5, 8.1)])
  expect page.is_visible("Only a meadow may be flooded on purpose.")
}

test "a held storm floods the land under the pointer" {
  set_time_limit(10m)
  page = open_world()
  page.type("Your storm", "Cloudburst")
  point(page, 30, 2)
  page.pointer_down()
  point(page, 37, 19)
  wait(6s)
  look(page)
  expect is_blue(color(page, 36.5, 19.3)) and is_green(color(page, 28.5, 7.1))
  expect is_gray(color(page, 36, 13.2))
}

test "cattle graze in Graswijk, and poplars line the dikes" {
  set_time_limit(10m)
  page = open_world()
  look(page)
  expect color(page, 24.8, 11.2).g < color(page, 24.1, 11.2).g - 15
  expect count_in(page, (25.15, 8.95), (25.85, 9.15), is_white) > 0
}

test "at night the land is dark and blue, and the windows are lit" {
  set_time_limit(10m)
  page = open_world()
  hurry(page, 48s)
  look(page)
  (grass, window) = (color(page, 25.6, 7.1), color(page, 33.38, 9.23))
  expect 40 < grass.g < 110 and grass.b > grass.r
  expect window.r > 240 and window.g > 180 and window.b < 150
}

test "red rings keep the canal's room for homes, and the tulips' mill shows that it's waiting" {
  set_time_limit(10m)
  page = open_world()
  look(page)
  expect not is_amber(color(page, 3.06, 6.92))
  wait(10s)
  look(page)
  expect is_amber(color(page, 3.06, 6.92)) and not is_amber(color(page, 35.06, 6.92))
  expect count_in(page, (38.22, 4.85), (38.52, 5.15), is_red) > 2
}

test "in the first storm, the mill below Oudedorp waits for the village, and Diepmeer's runs on" {
  set_time_limit(10m)
  page = open_world()
  wait(10600ms)
  look(page)
  expect is_amber(color(page, 11.06, 14.52)) and not is_amber(color(page, 20.06, 15.12))
}

test "a border marks the favored district, in the rain and at night, and moves and ends with it" {
  set_time_limit(10m)
  page = open_world()
  page.click("Favor Tulpwaard")
  look(page)

  // These are on the north and south sides of Tulpwaard, and then of Nieuwland.
  sides = [(5.5, 5.9), (5.5, 20.3), (38, 5.9), (38, 20.9)]
  expect sides.map(((x, y)) => is_pink(color(page, x, y))) == [true, true, false, false]
  page.click("Favor Nieuwland")
  hurry(page, 48s)
  look(page)
  expect sides.map(((x, y)) => is_pink(color(page, x, y))) == [false, false, true, true]
  page.click("Favor Nieuwland")
  look(page)
  expect sides.all(((x, y)) => not is_pink(color(page, x, y)))
}

test "rain falls in pale streaks under a storm" {
  set_time_limit(10m)
  page = open_world()
  page.type("Your storm", "Cloudburst")
  point(page, 28.5, 11)
  page.pointer_down()
  wait(600ms)
  look(page)

  // This is a meadow in the storm's shadow, where nothing else is so pale.
  corners = [(28.1, 10.7), (29.1, 10.7), (28.1, 11.6), (29.1, 11.6)]
  expect corners.sum(
    ((x, y)) => count_in(page, (x, y), (x + 0.8, y + 0.7), c => c.r > 110 and c.b > 130)
  ) > 2
}

test "homes, mills and their signs show through the cloud, and the fields don't" {
  set_time_limit(10m)
  page = open_world()
  page.type("Your storm", "Cloudburst")
  point(page, 7.5, 13.3)
  page.pointer_down()
  wait(4s)
  look(page)
  expect is_gray(color(page, 5.5, 7.1)) and is_gray(color(page, 10.02, 7.9))
  expect count_in(page, (9.3, 7.3), (9.7, 7.9), is_red) > 2
  expect count_in(page, (9.35, 8.1), (9.65, 8.6), c => c.r > 220 and c.g < 170) > 0

  // Tulpwaard's mill is waiting for the village, and the pause keeps it so as the storm is moved.
  page.press("p")
  point(page, 4, 12.5)
  wait(400ms)
  look(page)
  sign = color(page, 3.06, 6.92)
  expect is_gray(color(page, 1.8, 7.1)) and sign.r > 220 and sign.r > sign.b + 100
}
