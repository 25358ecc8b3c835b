import ./rules/helpers { at }
import ./rules/works { Works }

test "a line joins its ends without a gap" (from: Plot, to: Plot) {
  plots = line(from, to)
  expect plots.first() == from and plots.last() == to
  for k in 1..plots.size { expect land.neighbors(plots[k - 1]).has(plots[k]) }
}

test "a ditch that's dragged along a row spares its homes and its pumps" {
  var polder = Polder(Works.first())
  press(edit polder, :ditch, at(10, 6))
  drag(edit polder, :ditch, at(6, 6), at(12, 6))
  drag(edit polder, :ditch, at(9, 7), at(12, 7))
  expect [6, 7, 9, 10].map(x => polder.works.at(at(x, 6))) == [:ditch, :nothing, :ditch, :pump]
  expect [10, 12].map(x => polder.works.at(at(x, 7))) == [:nothing, :ditch]

  drag(edit polder, :nothing, at(10, 6), at(12, 6))
  expect polder.network.canal_pumps.all(pump => land.district(pump) != 1)
}

test "a stroke of meadows that begins on a mill or a ditch leaves it there" {
  start = each(at(27, 6), at(27, 7))
  var polder = Polder(Works.first())
  press(edit polder, :flood_meadow, start)
  drag(edit polder, :flood_meadow, start, start + 2)
  expect [0, 1, 2].map(x => polder.works.at(start + x))
    == [Works.first().at(start), :flood_meadow, :flood_meadow]
}
