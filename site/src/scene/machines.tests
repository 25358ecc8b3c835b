import ../rules/helpers { at, calm_polder, over }
import ../rules/weather { Force }

fn has_sign(pump: Plot, machines: Machines, polder: Polder) -> Bool {
  var props = List<Prop>()
  machines.add_props(edit props, polder)
  place = pumps(polder).find(pump) else panic("there's no pump there")
  props.filter(prop => prop.kind == :windmill)[place].sign == 1
}

test "the pump below a village that's short of room shows the yellow sign, and the village's don't" {
  var polder = calm_polder(), machines = Machines(polder)
  for minute in 0..450 {
    if minute == 200 { polder.weather.hold(vec2(12, 18), :cloudburst) }
    if minute == 400 { polder.weather.hold(vec2(12, 8), :gale) }
    polder.step()
    machines.follow(polder)
  }

  signs = [at(10, 6), at(12, 6), at(11, 13)].map(pump => has_sign(pump, machines, polder))
  expect signs == [false, false, true]
}

test "a pump that's held back shows the yellow sign, though its ditch is shallow" {
  var polder = calm_polder(), machines = Machines(polder)
  for minute in 0..330 {
    if minute == 200 { polder.weather.hold(vec2(12, 18), :shower) }
    if minute == 230 { polder.weather.hold(vec2(12, 8), :cloudburst) }
    polder.step()
    machines.follow(polder)
  }

  pump = at(11, 13)
  expect polder.plan.holds_back(pump) and 0 < polder.water.plots[pump] < 60
  expect has_sign(pump, machines, polder)
}

test "where a trial begins, the gates stand as the tide has them, and no pump is shown waiting" {
  var polder = Polder(Works.first())
  expect Machines(polder).gates_open == 1
  for _ in 0..400 { polder.step() }
  machines = Machines(polder)
  expect machines.gates_open == 0 and polder.water.plots[at(3, 6)] > 0
  expect not has_sign(at(3, 6), machines, polder)
}

// The sails take a little over half an hour to run down.
test "a pump shows the sign if it has water and stands still, and not if it's dry or at work" (
  first: Plot,
  second: Plot,
  forces: (Force, Force),
) {
  set_time_limit(120s)
  var polder = Polder(Works.first()), machines = Machines(polder)
  var last_ran = List.filled(land.plot_count, 0)
  for minute in 0..600 {
    (heart, force) = if minute < 200 { (first, forces.0) } else { (second, forces.1) }
    polder.weather.hold(over(heart), force)
    polder.step()
    machines.follow(polder)
    for pump in polder.network.pumps() {
      lifted = polder.lifts.of(pump)
      if lifted > 0 { last_ran[pump] = minute }
      if minute % 10 != 0 { continue }
      if polder.water.plots[pump] == 0 or lifted > 1 {
        expect not has_sign(pump, machines, polder)
      } else if minute - last_ran[pump] > 35 {
        expect has_sign(pump, machines, polder)
      }
    }
  }
}

test "every plot's middle can be pointed at, with a pump wherever one can stand" {
  var built = Works()
  for plot in land.lowland {
    built.build(plot, :pump) catch _ {}
  }

  for plot in land.all_plots() {
    expect tower_at(picture.middle_of(plot), built) is none
    if built.at(plot) != :pump { continue }
    for up in [0.1, 0.5, 1.1] {
      expect tower_at(tower_foot(plot) - vec2(0, F32(up)), built) == plot
    }
  }
}
