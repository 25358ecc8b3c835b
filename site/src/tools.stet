// The player's tools, and what a stroke of one does to the polder.
import ./rules/land { Plot }
import ./rules/session { Session }
import ./rules/works { Work, Works }

pub table Tool | label: Str | work: Work?   | hint: Str {
  storm        | "Storm"    | none          | "Drag a storm across the land. It rains for as long as you hold it."
  ditch        | "Ditch"    | :ditch        | "Drag to dig. Land drains to the nearest ditch on its terrace."
  pump         | "Pump"     | :pump         | "Place a pump at the foot of a wall, with the canal or a ditch above it."
  meadow       | "Meadow"   | :flood_meadow | "Mark meadows that may be flooded when their district is short of room."
  clear        | "Clear"    | :nothing      | "Drag over ditches, pumps and flood meadows to remove them."
}

// Every pump is still standing, and no ditch has been cut.
spec fn spares_channels(before: Works, after: Works) -> Bool {
  every plot: Plot {
    if before.at(plot) == :pump {
      after.at(plot) == :pump
    } else if before.at(plot) == :ditch {
      after.at(plot).is_channel()
    }
  }
}

// A stroke is often begun at a pump or on a ditch, so pressing there leaves it as it is.
pub fn press(edit session: Session, work: Work, plot: Plot) {
  claim work == :nothing or spares_channels((old session).works(), session.works())

  if work is :ditch | :flood_meadow and session.works().at(plot).is_channel() { return }
  session.build(plot, work)
}

// Builds on each plot of a line, and passes over those that can't take it. Only clearing removes
// what's already there, so that a careless stroke can't cut a ditch or knock down a pump.
pub fn drag(edit session: Session, work: Work, from: Plot, to: Plot) {
  claim work == :nothing or spares_channels((old session).works(), session.works())

  for plot in line(from, to) {
    is_free = work == :nothing or session.works().at(plot) == :nothing
    if is_free {
      session.build(plot, work) catch _ {}
    }
  }
}

// The plots from one to another. Each shares a side with the last, so a ditch along them is
// unbroken.
pub fn line(from: Plot, to: Plot) -> List<Plot> {
  (across, down) = (land.column(to) - land.column(from), land.row(to) - land.row(from))
  steps = across.abs() + down.abs()
  List.filled_by(steps + 1, step => {
    sideways = if steps == 0 { 0 } else { (2 * step * across.abs() + steps) / (2 * steps) }
    from + sideways * across.clamp(-1, 1) + (step - sideways) * down.clamp(-1, 1) * land.columns
  })
}
