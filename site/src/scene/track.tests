import ../rules/helpers { at }

fn gale(x: F32, y: F32) -> Storm {
  Storm { at: vec2(x, y), wind: Vec2.zero(), force: :gale, age: 100, minutes_left: 260 }
}

fn share_on(track: Track, x: Int, y: Int) -> F32? {
  track.patches.first_where(patch => patch.at == picture.middle_of(at(x, y)))?.share
}

test "a storm that's held still is a dot, and wets the plots around it" {
  track = Track(List.filled(50, gale(20.5, 14.5)))
  expect track.arrows.map(arrow => storm.on_map(arrow.to).x) == [20.5]
  expect share_on(track, 20, 14) == 1 and (share_on(track, 24, 14) else 0) > 0.3
  expect share_on(track, 25, 14) is none
}

test "the arrows follow a storm that drifts and then jumps" {
  track = Track(List.filled_by(8, k => gale(F32(k) / 2, 9)) + [gale(30, 9)])
  expect track.arrows.map(arrow => (arrow.from.x, arrow.to.x))
    == [(0, 0), (0, 1.5), (1.5, 3), (3, 30)]
  expect share_on(track, 30, 9) is not none and share_on(track, 15, 9) is none
}

expect Track([gale(-20, 9)]).patches.is_empty()
