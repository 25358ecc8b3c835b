import shading { vec2 }
import ./rules/helpers { at, calm_polder, lifted, run_for, run_until }
import ./rules/trial
import ./rules/works { Work, Works }
import ./tools { Tool }

fn after_cloudbursts(places: [(F32, F32)]) -> Polder {
  var polder = calm_polder()
  run_for(edit polder, tide.low_minutes)
  for (x, y) in places {
    polder.weather.hold(vec2(x, y), :cloudburst)
    run_for(edit polder, 100)
  }

  polder
}

expect tide_text(135) == "Sluice open for 1 h 05" and tide_text(200) == "Low tide in 9 h 04"

test "before any rain, every district is dry and clean" {
  report = Report(after_cloudbursts([]))
  expect report.districts.all(it => it.status == :dry and it.silt_text() == "No silt")
}

test "the tulips wait while the village comes first" {
  report = Report(after_cloudbursts([(2, 13), (12, 12)]))
  expect report.districts.map(it => it.status)[..2] == [:waits_for_homes, :saving_homes]
  expect report.districts[0].silted_homes == 0 and report.districts[1].silted_homes > 5
}

test "water in a ditch counts as in a channel, and what's over its brim as on the land" {
  polder = after_cloudbursts([(2, 10)])
  ditches = land.lowland.filter(plot => polder.works.at(plot).is_channel())
  expect Report(polder).in_channels
    == polder.water.canal + ditches.sum(plot => min(polder.water.plots[plot], 400))
}

test "a plot's description says what keeps it from draining" {
  var polder = after_cloudbursts([])
  polder.build(at(36, 14), :pump)
  expect describe(at(17, 17), polder) == "Diepmeer: wheat, 3 steps below the canal."
  expect describe(at(36, 16), polder)
    == "Nieuwland: meadow, 3 steps below the canal. It has no way to the canal."
  expect describe(at(36, 14), polder)
    == "Nieuwland: pump, 3 steps below the canal. It needs a ditch above the wall."
  expect describe(at(7, 9), polder) is none
}

test "no hint is longer than the one that the page keeps room for" {
  work = each(Work.all)
  var built = Works()
  for plot in land.lowland {
    built.build(plot, work) catch _ {}
  }

  dry = Polder(built)
  hints = land.lowland.map(plot => "{describe(plot, dry) else ""}, under 99999 mm of water")
    + Tool.all.map(tool => "{tool.hint}")
    + trial.Refusal.all.map(refusal => "{refusal.reason}")
  expect hints.all(hint => hint.size <= longest_description.size)
}

test "a district whose flood meadows hold more than the canal could is shown pumping" {
  var polder = after_cloudbursts([])
  for plot in land.lowland.filter(it => land.district(it) == 1 and land.cover(it) == :meadow) {
    if polder.works.at(plot) == :nothing { polder.build(plot, :flood_meadow) }
  }

  polder.weather.hold(vec2(12, 12), :cloudburst)
  run_for(edit polder, 150)
  polder.weather.release()
  run_until(edit polder, 2600)
  meadows = land.lowland.filter(plot => polder.works.at(plot) == :flood_meadow)
  expect meadows.sum(meadow => polder.water.plots[meadow]) > canal_brim
  card = Report(polder).districts[1]
  expect card.status == :pumping and card.fields_share == card.need
  expect card.in_flood_meadows
    == meadows.filter(plot => land.district(plot) == 1).sum(plot => polder.water.plots[plot])
  expect Report(polder).districts.map(it => it.in_flood_meadows is none)
    == [true, false, true, false, true]
}

test "a district isn't dry when the only rain that's forecast for it is on its flood meadows" {
  var polder = after_cloudbursts([])
  for y in 6..=9 { polder.build(at(25, y), :flood_meadow) }

  // The shower's rim will pass over some of those meadows before the next low tide.
  run_until(edit polder, tide.period - 60)
  polder.weather.hold(vec2(21.3, 7.5), :shower)
  polder.weather.release()
  polder.step()
  card = Report(polder).districts[3]
  expect polder.forecast.plots[at(25, 7)] > 0
  expect (card.status, card.need, card.in_flood_meadows) == (:expecting, 0, 0)
  expect Report(polder).districts[1].status == :dry
}

test "a share that's too small is rationed only while the sluice is shut" {
  var polder = after_cloudbursts([(2, 13), (2, 13), (2, 13)]), seen = Set<(Bool, Status)>()
  polder.weather.hold(vec2(2, 6), :cloudburst)
  while polder.minute < tide.period + tide.low_minutes + 60 {
    polder.step()
    card = Report(polder).districts[0]
    if 0 < card.fields_share < card.need { seen.add((tide.is_low(polder.minute), card.status)) }
  }

  expect seen == Set.of([(false, Status.rationed), (true, Status.pumping)])
}

test "favored tulips are pumping, while the village's fields are rationed" {
  var polder = after_cloudbursts([])
  polder.toggle_favor(0)
  polder.weather.hold(vec2(7, 17), :gale)
  run_until(edit polder, 500)
  cards = Report(polder).districts[..2]
  expect cards.map(it => (it.status, it.fields_share, it.need))
    == [(:pumping, 14_640, 14_640), (:rationed, 732, 28_621)]
}

test "a district doesn't wait for homes if it's the favored fields that have taken its room" {
  var polder = Polder(Works.first()), seen = Set<(Bool, Status)>()
  polder.toggle_favor(2)
  while polder.minute < 2000 {
    polder.step()
    if lifted(polder)[0] > 0 { continue }
    cards = Report(polder).districts
    if cards[0].need > cards[0].fields_share == 0 and cards.any(it => it.homes_share > 0) {
      seen.add((cards[2].fields_share > 0, cards[0].status))
    }
  }

  expect seen == Set.of([(false, Status.waits_for_homes), (true, Status.waits_for_tide)])
}

test "a card doesn't say that its district waits while it tops up the canal" {
  var village = after_cloudbursts([])
  village.toggle_favor(2)
  while village.minute < 943 {
    if village.minute == 500 { village.weather.hold(vec2(17, 8), :cloudburst) }
    if village.minute == 900 { village.weather.release() }
    village.step()
    if 869 <= village.minute < 943 { expect Report(village).districts[1].status == :saving_homes }
  }

  expect Report(village).districts[1].status == :waits_for_tide

  var tulips = Polder(Works.first())
  tulips.weather.hold(vec2(9, 6), :cloudburst)
  for (minute, doing) in [(50, Status.pumping), (198, :pumping), (199, :waits_for_homes)] {
    run_until(edit tulips, minute)
    expect Report(tulips).districts[0].status == doing
  }
}
