import ./land { Plot }

pub fn at(x: Int, y: Int) -> Plot { land.plot_at(x, y) else panic("that's off the map") }
