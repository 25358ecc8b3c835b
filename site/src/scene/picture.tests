test "the middle of each plot leads back to that plot" {
  for plot in land.all_plots() { expect plot_under(middle_of(plot)) == plot }
}

expect plot_under(vec2(3.5, 6.3)) == land.plot_at(3, 6)
expect plot_under(vec2(-0.1, 9)) is none and plot_under(vec2(40.1, 9)) is none
expect plot_under(vec2(3.5, -0.1)) is none and plot_under(vec2(3.5, 20.3)) is none
