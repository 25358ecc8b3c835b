import ./helpers { at }
import ./model
import ./samples { scattered_polder }

fn drain_of(works: Works, plot: Plot) -> Drain? {
  Network(works).drains.first_where(drain => drain.plot == plot)
}

test "at first, everything drains but the lower terraces of Nieuwland" {
  works = Works.first()
  network = Network(works)
  for plot in land.lowland.filter(plot => not works.at(plot).is_channel()) {
    is_left_out = land.district(plot) == 4 and land.depth(plot) > 1
    expect network.drains.any(drain => drain.plot == plot and drain.is_drained) != is_left_out
  }
}

test "the deepest land needs every stage of its pumps" {
  y = each(6, 9, 13)
  var works = Works.first()
  expect drain_of(works, at(17, 15))?.is_drained == true
  works.build(at(20, y), :ditch)
  expect drain_of(works, at(17, 15))?.is_drained == false
}

test "a pump with no ditch above it has nowhere to lift to" {
  var works = Works()
  works.build(at(3, 13), :pump)
  expect Network(works).stage_pumps.is_empty()
  works.build(at(3, 12), :ditch)
  expect Network(works).stage_pumps == [at(3, 13)]
}

test "a plot passes a dead end by, for a ditch that leads somewhere" {
  var works = Works()
  works.build(at(0, 9), :ditch)
  expect drain_of(works, at(0, 8))?.ditch == at(0, 9)
  works.build(at(3, 6), :pump)
  expect drain_of(works, at(0, 8))
    == Drain { plot: at(0, 8), ditch: at(3, 6), distance: 5, is_drained: true }
}

test "a way takes in every fork above it, even a dead end, but no ditch that only feeds it" {
  var works = Works.first()
  for plot in [at(21, 13), at(22, 12)] { works.build(plot, :ditch) }
  works.build(at(21, 12), :nothing)
  works.build(at(22, 13), :pump)
  network = Network(works)
  from_homes = network.ways_from([at(21, 16)])
  expect [at(20, 13), at(17, 12), at(20, 6), at(22, 12)].all(plot => from_homes.has(plot))
  expect network.ways_from([at(20, 8)]).keys().sorted() == [at(20, 6), at(20, 7), at(20, 8)]
}

test "a ditch runs toward its pump" {
  downstream = Network(Works.first()).downstream
  expect downstream.get(at(1, 9)) == at(2, 9) and downstream.get(at(3, 7)) == at(3, 6)
  expect downstream.get(at(3, 6)) is none
}

test "every plot has one drain, to the nearest ditch that leads to the canal if there is one" (
  seed: u32,
) {
  set_time_limit(120s)
  polder = scattered_polder(seed)
  for plot in land.lowland.filter(plot => not polder.works.at(plot).is_channel()) {
    drains = polder.network.drains.filter(drain => drain.plot == plot)
    if model.outlets(plot, polder.works) is some(nearest) {
      expect drains.map(drain => (drain.distance, drain.is_drained))
        == [(nearest.distance, nearest.is_drained)]
      expect nearest.ditches.has(drains[0].ditch)
    } else {
      expect drains.is_empty()
    }
  }
}
