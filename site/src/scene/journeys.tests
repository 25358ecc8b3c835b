import ../rules/helpers { calm_polder }

test "a bead sets out up a wall for each 150 cubic meters that a pump lifts, and none lingers" {
  var polder = calm_polder(), journeys = Journeys(polder), climbs = 0
  polder.weather.hold(vec2(20, 16), :gale)
  polder.weather.release()
  for _ in 0..5000 {
    polder.step()
    journeys.follow(polder)
    climbs += journeys.under_way.count(journey => journey.leg == :climb and journey.gone == 0)
  }

  pumps = polder.network.pumps()
  expect climbs == pumps.sum(pump => polder.moved[pump] / 150) and climbs > 300
  expect journeys.count == polder.water.sea / 150
  expect journeys.under_way.is_empty()
}
