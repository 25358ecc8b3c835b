import random
import shading { vec2 }
import test_tabs { BoundingBox, BrowserTab, css, wait }
import ./app
import ./report
import ./rules/helpers { at }
import ./rules/land { Plot }
import ./rules/polder { Polder }
import ./rules/score
import ./rules/session { Session }
import ./rules/works { Works }
import ./scene/picture
import ./tab {
  Spot, after_first_storm, cost, on_canvas, open_calm_world, open_trial, open_world, point,
  press_at, spot, stroke, what_is_at,
}
import ./tools { Tool }

with test_tabs

const first_pumps: List<Plot> = land.lowland.filter(plot => Works.first().at(plot) == :pump)

fn spot_on(plot: Plot, east: F64 = 0, south: F64 = 0) -> Spot {
  spot(land.column(plot), land.row(plot), east: east, south: south)
}

fn door(pump: Plot) -> Spot { spot_on(pump, east: -0.6, south: 0.1) }
fn mid_tower(pump: Plot) -> Spot { spot_on(pump, east: -0.6, south: -0.3) }

fn press(page: BrowserTab, place: Spot, is_finger: Bool = false) {
  (left, top) = on_canvas(page, place)
  press_at(page, left, top, is_finger: is_finger)
}

test "a stroke of ditch passes over flood meadows, and a click digs one up" {
  set_time_limit(10m)
  page = open_trial()
  page.click("Ditch")
  stroke(page, [spot(8, 17), spot(10, 17)])
  expect [8, 9, 10].map(x => what_is_at(page, spot(x, 17)))
    == ["Oudedorp: ditch", "Oudedorp: flood meadow", "Oudedorp: flood meadow"]
  expect cost(page) == 210
  press(page, spot(9, 16))
  expect what_is_at(page, spot(9, 16)) == "Oudedorp: ditch" and cost(page) == 209
}

test "a drag with Pump builds only where it was pressed, and a click builds on a ditch" {
  set_time_limit(10m)
  page = open_trial()
  page.click("Pump")
  stroke(page, [spot(0, 6), spot(2, 6)])
  expect [0, 1, 2].map(x => what_is_at(page, spot(x, 6)))
    == ["Tulpwaard: pump", "Tulpwaard: tulips", "Tulpwaard: tulips"]
  expect cost(page) == 219
  press(page, spot(11, 6))
  expect what_is_at(page, spot(11, 6)) == "Oudedorp: pump" and cost(page) == 228
}

test "a finger that rests on a plot digs it as it lifts, and not if it's interrupted" {
  set_time_limit(10m)
  page = open_trial()
  page.click("Ditch")
  (left, top) = on_canvas(page, spot(26, 7))
  for (is_interrupted, guilders) in [(true, 209), (false, 210)] {
    page.finger_down(css("canvas"), left, top)
    wait(600ms)
    expect cost(page) == 209
    if is_interrupted { page.cancel_touch() } else { page.finger_up() }
    expect cost(page) == guilders
  }
}

test "Clear on the door of Oudedorp's eastern pump spares the ditch, and on the ditch spares the pump" {
  set_time_limit(5m)
  page = open_world()
  page.click("Clear")
  press(page, door(at(12, 6)))
  expect [11, 12].map(x => what_is_at(page, spot(x, 6))) == ["Oudedorp: ditch", "Oudedorp: meadow"]

  page.click("Start over")
  page.click("Yes, start over")
  wait(1s)
  press(page, spot(11, 6))
  expect [10, 11, 12].map(x => what_is_at(page, spot(x, 6)))
    == ["Oudedorp: pump", "Oudedorp: meadow", "Oudedorp: pump"]
}

test "a click or a tap on any pump's door or tower clears that pump and nothing else" {
  set_time_limit(10m)
  page = open_trial()
  page.click("Clear")
  expect first_pumps.size == 11
  for (is_door, is_finger) in [(true, false), (false, false), (true, true), (false, true)] {
    for k, pump in first_pumps {
      press(page, if is_door { door(pump) } else { mid_tower(pump) }, is_finger: is_finger)
      expect cost(page) == 199 - 10 * k and not what_is_at(page, spot_on(pump)).ends_with("pump")
    }

    page.click("Put back Before's works")
  }
}

// What the player sees at a point: a pump's tower, or else the ground. A tower stands one plot
// high, and narrows from 0.64 to 0.34. This is none for a point that's too near its outline or its
// cap.
fn seen_at(place: Spot, works: Works) -> Plot? {
  for pump in land.lowland.filter(plot => works.at(plot) == :pump) {
    foot = spot_on(pump, east: -0.6, south: 0.2)
    (off, up) = ((place.x - foot.x).abs(), foot.y - place.y)
    if 0.03 < up < 0.97 and off < 0.29 - up * 0.15 { return pump }
    if -0.03 < up < 1.25 and off < 0.35 - min(up, 0.7) * 0.15 { return none }
  }

  picture.plot_under(vec2(F32(place.x), F32(place.y)))
}

test "a click near a pump changes only what's seen there, with any tool, even if it slips" {
  set_time_limit(10m)
  page = open_trial()
  var rng = random.new(29)
  for tool in [Tool.clear, Tool.ditch, Tool.meadow, Tool.pump] {
    work = tool.work else panic("that tool builds nothing")
    var session = Session(Polder(Works.first()))
    page.click("Put back Before's works")
    page.click(tool.label)
    for _ in 0..50 {
      pump = first_pumps[rng.below(first_pumps.size)]
      place = spot_on(pump, east: rng.float() * 1.1 - 1.1, south: rng.float() * 1.8 - 1.2)
      seen = seen_at(place, session.works()) else continue
      expect what_is_at(page, place)
        == (report.describe(seen, session.world) else tool.hint).cut(',').0
      page.pointer_down()
      for _ in 0..2 {
        (east, south) = (rng.float() * 0.2 - 0.1, rng.float() * 0.2 - 0.1)
        point(page, Spot { x: place.x + east, y: place.y + south })
      }

      page.pointer_up()
      tools.press(edit session, work, seen) catch _ {}
      expect cost(page) == score.cost(session.works())
    }
  }
}

test "a stroke takes in a tower's pump, and the ground behind it only if it goes on over that" {
  set_time_limit(10m)
  page = open_trial()
  (east_pump, low_pump) = (at(12, 6), at(11, 13))
  top = spot_on(low_pump, east: -0.6, south: -0.8)
  strokes: List<(Text, List<Spot>, Int)> = [
    // It stays on a tower that has gone, or comes to one from the pump's own side.
    ("Clear", [door(east_pump), spot_on(east_pump, east: -0.6, south: -0.8)], -10),
    ("Clear", [spot(14, 6), door(east_pump)], -10),
    // It goes on from the tower to the ditch.
    ("Clear", [door(east_pump), spot(11, 6, east: -0.2)], -11),
    // It digs (10, 12) to (10, 14), down through a tower, and (8, 12) to (10, 12), up to one.
    ("Ditch", [spot(10, 12), top, door(low_pump), spot(10, 14)], 3),
    ("Ditch", [spot(8, 12), top], 3),
  ]

  for (tool, points, change) in strokes {
    page.click(tool)
    stroke(page, points)
    expect cost(page) == 209 + change
    page.click("Put back Before's works")
  }

  // Once the tower has gone, the hint is about what a second click would clear.
  page.click("Clear")
  press(page, door(east_pump))
  expect page.texts(css(".hint"))[0].starts_with("Oudedorp: ditch")
}

// ## A map that keeps still

// The cards and the map take a few frames to settle on their sizes.
fn resize(page: BrowserTab, width: Int, height: Int) {
  page.resize(width, height)
  wait(1s)
}

fn map_box(page: BrowserTab) -> BoundingBox { page.bounding_box(css("canvas")) }

// In a low window, the page scrolls down to it.
fn is_hint_whole(page: BrowserTab, window_height: Int) -> Bool {
  (hint, account) = (page.bounding_box(css(".hint")), page.bounding_box(css(".account")))
  not page.overflows_horizontally(css(".hint"))
    and not hint.overlaps(account)
    and (window_height < 700 or hint.y + hint.height <= F64(window_height))
}

test "the map keeps still as Nieuwland's lake is pointed at and dug, and one click digs one plot" {
  set_time_limit(10m)
  page = after_first_storm()
  lake = at(38, 12)
  for width in [1024, 1001, 1060, 828, 1280] {
    resize(page, width, 768)
    page.click("Ditch")
    before = map_box(page)
    (left, top) = on_canvas(page, spot_on(lake))
    page.point_at(css("canvas"), left, top)
    wait(200ms)
    expect page.texts(css(".hint"))[0].ends_with(" mm of water. It has no way to the canal.")
    expect map_box(page) == before and is_hint_whole(page, 768)
    page.pointer_down()
    wait(200ms)
    page.point_at(css("canvas"), left + 1, top)
    expect map_box(page) == before
    page.pointer_up()
    wait(200ms)
    expect map_box(page) == before

    around = [lake] + land.neighbors(lake)
    expect around.filter(plot => what_is_at(page, spot_on(plot)) == "Nieuwland: ditch") == [lake]
    page.click("Clear")
    press(page, spot_on(lake))
  }
}

// Each window's width and height, and the map's height there in free play and in a trial.
const map_heights: List<(Int, Int, F64, F64)> = [
  (360, 740, 399, 293), (390, 800, 459, 364), (700, 900, 647, 549), (828, 800, 484, 440),
  (950, 1000, 684, 645), (1024, 768, 452, 416), (1280, 800, 556, 467), (1920, 1080, 883, 826),
]

test "the map has the height that the panels leave it, in free play and in a trial" {
  set_time_limit(10m)
  is_in_trial = each(false, true)
  page = if is_in_trial { open_trial() } else { open_calm_world() }
  for (width, height, in_play, in_trial) in map_heights {
    resize(page, width, height)
    expect (map_box(page).height - if is_in_trial { in_trial } else { in_play }).abs() <= 1
  }
}

const windows: List<(Int, Int)> = [
  (320, 700), (360, 740), (390, 800), (641, 700), (667, 375), (760, 900), (828, 800), (950, 1000),
  (1001, 768), (1100, 1000), (1200, 1000), (1280, 800), (1366, 650), (1920, 1080),
]

// The map's box in each window, which pointing at the lake mustn't change.
fn map_boxes(page: BrowserTab) -> List<BoundingBox> {
  var boxes = List<BoundingBox>()
  for (width, height) in windows {
    resize(page, width, height)
    if not page.is_disabled("Show all") { page.click("Show all") }
    page.point_at(css("canvas"), 1, 1)
    boxes.push(map_box(page))
    expect what_is_at(page, spot(38, 12)).starts_with("Nieuwland") and map_box(page) == boxes.last()
    expect is_hint_whole(page, height)
  }

  resize(page, 828, 800)
  boxes
}

// The works add a line to each card, make others longer, and go over a trial's budget.
test "in any window, nothing that's pointed at or built changes the map's size or place" {
  set_time_limit(10m)
  is_in_trial = each(false, true)
  page = after_first_storm()
  if is_in_trial { page.click("Try that storm again") }
  before = map_boxes(page)
  for (tool, rows) in [("Meadow", [9, 12, 13]), ("Ditch", [16, 17, 18]), ("Clear", [6, 6, 6])] {
    page.click(tool)
    for row in rows { stroke(page, [spot(0, row), spot(39, row)]) }
  }

  wait(400ms)
  expect page.count(css(".meadows")) == 5 and (not is_in_trial or cost(page) > 300)
  expect map_boxes(page) == before
  if not is_in_trial { return }

  // Nor does a long score, or the wider button that comes with it.
  for step in ["Favor Nieuwland", "Run", "Skip"] { page.click(step) }
  wait(1s)
  expect page.is_visible("Build again") and map_boxes(page) == before
}
