import ./helpers { at }

expect covers.size == plot_count and depths.size == plot_count
expect district_names.size == district_count
expect plot_at(-1, 3) is none and plot_at(40, 3) is none and plot_at(0, 19) is none
expect neighbors(0) == [1, 40] and neighbors(79) == [39, 78, 119]

test "the lowland is everything but the sea, the dikes and the canal" {
  for plot in all_plots() {
    expect lowland.has(plot) == (cover(plot) is not :sea | :dike | :canal)
    expect lowland.has(below(plot))
  }
}

test "rain stays on a low plot, and runs west off a dike, or south off the canal" {
  expect lowland.all(plot => below(plot) == plot)
  expect [at(7, 9), at(20, 3), at(20, 5), at(32, 4)].map(below)
    == [at(6, 9), at(20, 6), at(20, 6), at(31, 6)]
}

test "no two districts touch" {
  for plot in lowland {
    expect neighbors(plot).all(other => depth(other) == 0 or district(other) == district(plot))
  }
}

// The picture relies on this, since it looks from the south.
test "the land only ever steps down toward the south, by one terrace at a time" {
  for plot in lowland { expect 0 <= depth(plot) - depth(plot - columns) <= 1 }
}
