import test_tabs { BrowserTab, css, open_tab, role, wait }
import ./app
import ./tools { Tool }
import ./tab {
  Spot, favored, hurry, numbers, on_canvas, open_calm_world, open_world, point, spot, stroke,
  what_is_at,
}

with test_tabs

test "the cards say who has the room and who waits, and the account adds up" {
  set_time_limit(5m)
  page = open_world()
  wait(11s)
  expect page.texts(css(".districts h2"))
    == ["Tulpwaard", "Oudedorp", "Diepmeer", "Graswijk", "Nieuwland"]
  expect page.texts(css(".doing"))
    == ["Waits for homes", "Homes first", "Homes first", "Rain on the way", "Dry"]
  expect page.texts(css(".room"))[0].starts_with("Room for 0 of 13,")
  expect page.texts(css(".silt"))[0] == "Silt: 19 fields, 19 meadows"
  expect page.texts(css(".meadows")) == ["Flood meadows: 1,563 m³", "Flood meadows: 0 m³"]
  expect page.texts(css(".tide strong"))[0].starts_with("Low tide in 3 h ")
  expect page.texts(css(".tide span")) == ["Canal 72% full"]

  [fallen, on_land, in_channels, in_sea] =
    numbers(page, ".account b") else panic("a figure is missing")
  expect fallen == on_land + in_channels + in_sea and on_land > in_channels > in_sea > 0
}

test "from 800 pixels wide, each card stands whole under its district" {
  set_time_limit(10m)
  page = open_world()
  hurry(page, 40s)
  page.click("Pause")
  for (width, height) in [(800, 600), (828, 800), (1001, 800), (1366, 650), (1920, 1080)] {
    page.resize(width, height)
    wait(600ms)
    for name in page.texts(css(".districts h2")) {
      card = css(".districts li", showing: name)
      box = page.bounding_box(card)
      expect 0 <= box.x and box.x + box.width <= F64(width) and box.y + box.height <= F64(height)
      expect not page.overflows_horizontally(card)
      switch = page.bounding_box(role(:switch, "Favor {name}"))
      expect box.x <= switch.x and switch.x + switch.width <= box.x + box.width
      expect box.y <= switch.y and switch.y + switch.height <= box.y + box.height
      for across in [0.3, 0.7] {
        bottom = page.bounding_box(css("canvas")).height
        page.point_at(css("canvas"), box.x + box.width * across, bottom - 100)
        expect page.texts(css(".hint"))[0].starts_with(name)
      }
    }
  }
}

test "one district at most is favored, by pointer or by key, and none after starting over" {
  set_time_limit(5m)
  page = open_world()
  expect favored(page).is_empty()
  page.click("Favor Tulpwaard")
  expect favored(page) == ["Tulpwaard"]
  page.press("tab")
  page.press("space")
  expect favored(page) == ["Oudedorp"]
  page.press("space")
  expect favored(page).is_empty()

  // The other keys still work while a switch has the focus.
  page.click("Favor Graswijk")
  page.press("3")
  expect favored(page) == ["Graswijk"] and page.attribute("Pump", "aria-pressed") == "true"
  page.click("Start over")
  page.click("Yes, start over")
  expect favored(page).is_empty()
}

test "the cards show the other fields waiting for a favored district, and threatened homes not" {
  set_time_limit(5m)
  page = open_world()
  hurry(page, 40s)
  expect page.texts(css(".doing"))
    == ["Rationed", "Rationed", "Rationed", "Homes first", "Rationed"]
  page.click("Favor Tulpwaard")
  wait(400ms)
  waits = "Waits for the tide"
  expect page.texts(css(".doing")) == ["Rationed", waits, waits, "Homes first", waits]
}

test "on a phone, a finger can favor Nieuwland, and the page doesn't scroll sideways" {
  set_time_limit(5m)
  page = open_world()
  page.resize(390, 800)
  wait(400ms)
  page.tap("Favor Nieuwland")
  switch = page.bounding_box("Favor Nieuwland")
  expect favored(page) == ["Nieuwland"] and 0 <= switch.x and switch.x + switch.width <= 390
  expect ["html", "main", ".dock"].all(it => not page.overflows_horizontally(css(it)))
}

test "the clock stops for Pause, and runs four times as fast for Faster" {
  set_time_limit(5m)
  page = open_world()
  page.click("Pause")
  wait(1s)
  stopped = page.texts(css(".tide strong"))
  wait(5s)
  expect page.texts(css(".tide strong")) == stopped and stopped[0].starts_with("Low tide in 7 h ")
  page.press("f")
  wait(6s)
  expect page.texts(css(".tide strong"))[0].starts_with("Sluice open for 2 h ")
}

test "the hint is about the plot under the pointer, or else about the tool" {
  set_time_limit(5m)
  page = open_world()
  page.click("Ditch")
  expect page.texts(css(".hint"))
    == ["Drag to dig. Land drains to the nearest ditch on its terrace."]
  point(page, spot(33, 15))
  expect page.texts(css(".hint"))
    == ["Nieuwland: wheat, 3 steps below the canal. It has no way to the canal."]
}

test "the polder outlasts the loss of its GPU" {
  set_time_limit(5m)
  page = open_world()
  wait(5s)
  fallen = numbers(page, ".account b")[0]
  page.lose_gpu()
  wait(10s)
  expect numbers(page, ".account b")[0] > fallen
}

test "the wheel zooms in, and the pointer still finds the right plot" {
  set_time_limit(5m)
  page = open_world()
  page.scroll_by(css("canvas"), 0, -400)
  point(page, spot(34, 15))
  expect page.texts(css(".hint"))[0].starts_with("Graswijk")
  page.click("Show all")
  point(page, spot(34, 15))
  expect page.texts(css(".hint"))[0].starts_with("Nieuwland")
}

test "on a phone everything fits, a tap builds, and a pinch doesn't" {
  set_time_limit(5m)
  page = open_world()
  page.resize(390, 800)
  wait(400ms)
  expect not page.overflows_horizontally(css("html"))
  expect not page.bounding_box(css("hgroup")).overlaps(page.bounding_box(css(".tide")))

  page.click("Pump")
  page.finger_down(css("canvas"), 100, 290)
  page.finger_down(css("canvas"), 200, 290, finger: 2)
  page.finger_move(css("canvas"), 210, 290, finger: 2)
  page.finger_up(finger: 2)
  page.finger_up()
  expect page.count(css(".toast")) == 0
  page.finger_down(css("canvas"), 100, 290)
  page.finger_up()
  expect page.count(css(".toast")) == 1
}

test "the pointer builds through a refusal's message" {
  set_time_limit(5m)
  page = open_world()
  page.click("Pump")
  for _ in 0..3 { stroke(page, [spot(26, 8)]) }
  page.click("Ditch")
  (left, top) = on_canvas(page, spot(36, 6))
  messages = page.bounding_box(css(".toasts"))
  expect messages.x < left < messages.x + messages.width
  expect messages.y < top < messages.y + messages.height
  stroke(page, [spot(36, 6)])
  expect what_is_at(page, spot(36, 6)) == "Nieuwland: ditch"
}

fn rain_so_far(page: BrowserTab) -> Int {
  wait(1s)
  numbers(page, ".account b")[0]
}

// The first finger lands on this spot, and the second a little later.
fn pinch(page: BrowserTab, place: Spot, lag: Duration) {
  (left, top) = on_canvas(page, place)
  page.set_frame_rate(60)
  wait(200ms)
  page.finger_down(css("canvas"), left, top)
  wait(lag)
  page.finger_down(css("canvas"), left + 100, top, finger: 2)
  page.finger_move(css("canvas"), left + 150, top, finger: 2)
  page.finger_up(finger: 2)
  page.finger_up()
  page.set_frame_rate(5)
}

test "a pinch with the storm in hand zooms, and brings no rain" {
  set_time_limit(5m)
  page = open_calm_world()
  before = rain_so_far(page)
  pinch(page, spot(12, 8, east: -0.5, south: -0.1), 50ms)
  expect not page.is_disabled("Show all")
  expect rain_so_far(page) == before
}

test "a pinch only zooms, whichever tool is in hand and however late the second finger is" {
  set_time_limit(10m)
  page = open_calm_world()
  before = rain_so_far(page)
  for tool in Tool.all {
    page.click(tool.label)
    for (x, what, lag) in [(26, "meadow", 0ms), (26, "meadow", 200ms), (27, "ditch", 100ms)] {
      pinch(page, spot(x, 7), lag)
      page.click("Show all")
      expect what_is_at(page, spot(x, 7)) == "Graswijk: {what}"
    }

    expect page.count(css(".toast")) == 0 and rain_so_far(page) == before
  }
}

test "one finger brings a storm, whether it taps, rests or drags" {
  set_time_limit(10m)
  page = open_calm_world()
  for (is_tap, slide) in [(true, 0.0), (false, 0.0), (false, 50.0)] {
    before = rain_so_far(page)
    expect rain_so_far(page) == before
    page.finger_down(css("canvas"), 300, 400)
    page.finger_move(css("canvas"), 300 + slide, 400)
    wait(200ms)
    if is_tap { page.finger_up() }
    expect rain_so_far(page) > before
    if not is_tap { page.finger_up() }
    hurry(page, 16s)
  }
}

test "starting over takes away what was built, once it has been confirmed" {
  set_time_limit(5m)
  page = open_world()
  page.click("Ditch")
  stroke(page, [spot(33, 15)])
  expect page.texts(css(".hint"))[0].starts_with("Nieuwland: ditch")
  page.click("Start over")
  page.click("Yes, start over")
  point(page, spot(33, 15))
  expect page.texts(css(".hint"))[0].starts_with("Nieuwland: wheat")
}

test "the guide opens and closes" {
  page = open_tab("/")
  page.click("How it works")
  expect page.is_visible("Things to try") and page.is_visible("Trying a storm again")
  expect page.is_visible("Favoring a district") and page.is_focused(css(".help h2"))
  page.click("Back to the polder")
  expect not page.is_visible("Things to try")
}
