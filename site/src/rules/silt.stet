// The silt that a flood leaves behind, which records who took it.
import ./land { Plot }
import ./water { Volume, Water, ditch_brim }
import ./works { Works }

// A plot is flooded once it stands in 35 mm of water.
pub const flood_level = 350

// A stain weathers by one unit in this many minutes, so a deep one lasts for weeks.
const weathering_minutes = 12

// The water that stands on a plot's ground, which leaves out what its ditch holds.
pub fn standing(plot: Plot, water: Water, works: Works) -> Volume {
  max(water.plots[plot] - if works.at(plot).is_channel() { ditch_brim } else { 0 }, 0)
}

// Each plot's high-water mark.
pub type Silt { marks: List<Volume> } where marks.size == land.plot_count

pub fn Silt.new() -> Silt { Silt { marks: List.filled(land.plot_count, 0) } }

pub fn Silt.mark(self, plot: Plot) -> Volume { @marks[plot] }
pub fn Silt.is_stained(self, plot: Plot) -> Bool { @marks[plot] >= flood_level }

pub fn Silt.settle(edit self, water: Water, works: Works, minute: Size) {
  // Every flood leaves a stain, and nothing else does.
  claim every plot: Plot {
    if standing(plot, water, works) >= flood_level {
      @is_stained(plot)
    } else {
      @marks[plot] <= max((old @marks)[plot], flood_level - 1)
    }
  }

  worn = if minute % weathering_minutes == 0 { 1 } else { 0 }
  for plot in 0..land.plot_count {
    @marks[plot] = max(@marks[plot] - worn, standing(plot, water, works))
  }
}
