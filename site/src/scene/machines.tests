import ../rules/helpers { at }
import ../rules/works { Works }

test "the mill below a village that's short of room shows the yellow sign, and the village's don't" {
  var polder = Polder(Works.first()), machines = Machines()
  polder.weather.is_wild = false
  for minute in 0..450 {
    if minute == 200 { polder.weather.hold(vec2(12, 18), :cloudburst) }
    if minute == 400 { polder.weather.hold(vec2(12, 8), :gale) }
    polder.step()
    machines.follow(polder)
  }

  var props = List<Prop>()
  machines.add_props(edit props, polder)
  mills = props.filter(prop => prop.kind == :mill)
  signs = [at(10, 6), at(12, 6), at(11, 13)].map(
    plot => mills[pumps(polder).find(plot) else panic("there's no mill there")].sign
  )
  expect signs == [0, 0, 1]
}
