import ./rules/helpers { at }
import ./rules/polder { Polder }
import ./rules/works { Works }

test "a line joins its ends without a gap" (from: Plot, to: Plot) {
  plots = line(from, to)
  expect plots.first() == from and plots.last() == to
  for k in 1..plots.size { expect land.neighbors(plots[k - 1]).has(plots[k]) }
}

test "a ditch that's dragged along a row spares its homes and its pumps" {
  var session = Session(Polder(Works.first()))
  press(edit session, :ditch, at(10, 6))
  drag(edit session, :ditch, at(6, 6), at(12, 6))
  drag(edit session, :ditch, at(9, 7), at(12, 7))
  expect [6, 7, 9, 10].map(x => session.works().at(at(x, 6))) == [:ditch, :nothing, :ditch, :pump]
  expect [10, 12].map(x => session.works().at(at(x, 7))) == [:nothing, :ditch]

  drag(edit session, :nothing, at(10, 6), at(12, 6))
  expect session.world.network.canal_pumps.all(pump => land.district(pump) != 1)
}

test "a stroke of meadows that begins on a pump or a ditch leaves it there" {
  start = each(at(27, 6), at(27, 7))
  var session = Session(Polder(Works.first()))
  press(edit session, :flood_meadow, start)
  drag(edit session, :flood_meadow, start, start + 2)
  expect [0, 1, 2].map(x => session.works().at(start + x))
    == [Works.first().at(start), :flood_meadow, :flood_meadow]
}
