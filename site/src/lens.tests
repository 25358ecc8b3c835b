fn is_near(a: Vec2, b: Vec2) -> Bool { (a - b).length() < 0.001 }

test "zooming keeps the point under the pointer where it is, and plots stay square" {
  var lens = Lens(1200, 600)
  before = lens.point_at(300, 400)
  lens.follow(Motion { x: 300, y: 400, scale: 3 })
  expect is_near(lens.point_at(300, 400), before)
  expect is_near(lens.camera().size, vec2(44, 22) / 3)
}

test "a phone starts closer in, with the land at the bottom of its window" {
  camera = Lens(390, 520).camera()
  expect camera.size.x < 25 and (camera.top_left.y + camera.size.y - 21.5).abs() < 0.001
}
