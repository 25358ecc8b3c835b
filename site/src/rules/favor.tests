// What a favor does to the shares of a whole polder, in a gale.
import shading { Vec2, vec2 }
import ./checks { step_and_check }
import ./helpers { calm_polder, gets, lifted, run_until }
import ./land { District }
import ./polder { Polder }

// Minute 500 of a gale that's held at `first` from minute 200, and at `then` from minute 300.
fn in_gale(favored: District?, first: Vec2 = vec2(7, 17), then: Vec2 = vec2(7, 17)) -> Polder {
  var polder = calm_polder()
  if favored is some(district) { polder.toggle_favor(district) }
  run_until(edit polder, 200)
  polder.weather.hold(first, :gale)
  run_until(edit polder, 300)
  polder.weather.hold(then, :gale)
  run_until(edit polder, 500)
  polder.weather.release()
  polder
}

test "with none favored, or one that needs no room, a gale's room is shared by need" {
  polder = in_gale(each(none, some(District(4))))
  expect polder.plan.room == 17_012
  expect (gets(polder, 0), gets(polder, 1)) == ((6605, 14_640), (10_407, 23_066))
}

test "favored tulips get all that they need, and the village's fields are rationed on the rest" {
  polder = in_gale(0)
  expect polder.plan.room == 15_372 and lifted(polder) == [60, 3, 0, 0, 0]
  expect (gets(polder, 0), gets(polder, 1)) == ((14_640, 14_640), (732, 28_621))
}

test "a favor takes effect in the next minute, and so does its end" {
  var polder = in_gale(none)
  polder.toggle_favor(1)
  expect gets(polder, 1) == (10_407, 23_066)
  polder.step()
  expect polder.plan.room == 16_944
  expect (gets(polder, 0), gets(polder, 1)) == ((0, 14_580), (16_944, 23_032))
  polder.toggle_favor(1)
  polder.step()
  expect (gets(polder, 0).0, gets(polder, 1).0) == (6542, 10_369)
}

test "the districts that aren't favored share what's left by need" {
  (favored, room, given) = each(
    (District(0), 17_133, [(14_640, 14_640), (2056, 17_752), (437, 3763)]),
    (District(3), 14_298, [(6388, 14_640), (6918, 15_854), (992, 992)]),
  )
  polder = in_gale(favored, first: vec2(29, 18), then: vec2(6, 17))
  expect polder.plan.room == room and [0, 1, 3].map(district => gets(polder, district)) == given
}

test "favored tulips still wait while another district's homes are short of room" {
  var polder = in_gale(0, first: vec2(3, 12), then: vec2(12, 9))
  for _ in 0..200 {
    step_and_check(edit polder)
    expect polder.plan.shares.homes[1] < polder.plan.needs.homes[1]
    expect gets(polder, 0).1 > 0 and lifted(polder)[0] == 0
  }
}
