import test_tabs { open_tab, wait }
import ./tab { color, is_blue, is_green, is_red, is_sandy, look, open_world }

with test_tabs

test "the land steps down from the sea, past the canal and its wall, to the fields" {
  set_time_limit(3m)
  page = open_world()
  look(page)
  expect is_blue(color(page, 30, 0)) and is_green(color(page, 30, 3.25))
  expect is_blue(color(page, 38.5, 5.7)) and is_red(color(page, 29.1, 6.35))
  expect is_green(color(page, 28.5, 8.1)) and is_sandy(color(page, 31, 8.7))

  // A ditch runs down the middle of its plot.
  expect is_blue(color(page, 27.5, 8.1)) and is_green(color(page, 27.05, 8.1))
}

test "without a GPU, the page says what it needs" {
  page = open_tab("/")
  wait(100ms)
  expect page.is_visible("This page needs WebGPU.")
}

test "a flood covers a meadow, and leaves silt where it stood" {
  set_time_limit(3m)
  page = open_world()
  wait(10s)
  look(page)
  expect is_blue(color(page, 5.5, 14.7))
  wait(60s)
  look(page)
  expect is_sandy(color(page, 5.5, 14.7)) and is_green(color(page, 25.6, 7.1))
}
