import test_tabs { open_tab, wait }
import ./tab {
  color, colors_in, count_in, is_alarm, is_white, is_blue, is_green, is_red, is_sandy, look,
  open_world,
}

with test_tabs

test "the land steps down from the sea, past the canal and its wall, to the fields" {
  set_time_limit(3m)
  page = open_world()
  look(page)
  expect is_blue(color(page, 30, 0)) and is_green(color(page, 30, 3.25))
  expect is_blue(color(page, 38.5, 5.7)) and is_red(color(page, 29.1, 6.35))
  expect is_green(color(page, 28.5, 8.1)) and is_sandy(color(page, 31, 8.7))

  // A ditch runs down the middle of its plot.
  expect is_blue(color(page, 27.5, 8.1)) and is_green(color(page, 27.05, 8.1))
}

test "without a GPU, the page says what it needs" {
  page = open_tab("/")
  wait(100ms)
  expect page.is_visible("This page needs WebGPU.")
}

test "a flood covers a meadow, and leaves silt where it stood" {
  set_time_limit(3m)
  page = open_world()
  wait(10s)
  look(page)
  expect is_blue(color(page, 5.5, 14.7))
  wait(60s)
  look(page)
  expect is_sandy(color(page, 5.5, 14.7)) and is_green(color(page, 25.6, 7.1))
}

test "a threatened home is marked, and the sluice shows red until the tide is low" {
  set_time_limit(3m)
  page = open_world()
  wait(5s)
  look(page)
  expect is_red(color(page, 34.35, 8.7)) and is_red(color(page, 21.02, 3.67))
  expect count_in(page, (22.3, 14.9), (22.7, 15.9), is_alarm) > 0
  expect count_in(page, (38.3, 8.7), (38.7, 9.7), is_alarm) == 0
  wait(20s)
  look(page)
  expect is_green(color(page, 21.02, 3.67))
}

test "a mill's sails turn while it has water to lift, and stand still while it has none" {
  set_time_limit(3m)
  page = open_world()
  sails = [(2.2, 13.2), (34.2, 5.6)]
  look(page)
  before = sails.map(((x, y)) => colors_in(page, (x, y + 0.4), (x + 0.5, y + 0.9)).map(is_white))
  look(page)
  after = sails.map(((x, y)) => colors_in(page, (x, y + 0.4), (x + 0.5, y + 0.9)).map(is_white))
  expect before[0] != after[0] and before[1] == after[1] and after[1].has(true)
}
