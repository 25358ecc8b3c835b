// Helpers for the page's tests, which find things by the plot that they're on.
import test_tabs { BrowserTab, TestColor, css, open_blank_tab, wait }
import ./rules/helpers { at }
import ./rules/land

// ## Opening the page

// Opens the page with a GPU that draws nothing until `look` is called, which is much quicker.
pub fn open_world() -> BrowserTab {
  tab = open_blank_tab()
  tab.add_gpu()
  tab.resize(828, 800)
  tab.set_frame_rate(5)
  tab.visit("/")
  tab.set_gpu_drawing(false)
  wait(200ms)
  tab
}

// The world is paused soon after its first storm has ended, which has left a lake in Nieuwland.
pub fn after_first_storm() -> BrowserTab {
  tab = open_world()
  hurry(tab, 42s)
  tab.click("Pause")
  wait(200ms)
  tab
}

// The first storm has gone, and no other will blow in.
pub fn open_calm_world() -> BrowserTab {
  tab = open_world()
  tab.click("Wild weather")
  hurry(tab, 44s)
  tab
}

// The first storm's trial, with the first works and the ditch tool.
pub fn open_trial() -> BrowserTab {
  tab = open_calm_world()
  tab.click("Try that storm again")
  wait(400ms)
  tab
}

// Lets this much of the world's time pass, in a quarter of the frames.
pub fn hurry(tab: BrowserTab, time: Duration) {
  tab.press("f")
  wait(time / 4)
  tab.press("f")
}

pub fn look(tab: BrowserTab) {
  tab.set_gpu_drawing(true)
  wait(400ms)
  tab.set_gpu_drawing(false)
}

// ## Places

// A point of the picture, in plots from its northwest corner.
pub data Spot { x: F64, y: F64 }

// The middle of a plot, or a point that's this many plots away from it. Each terrace is drawn 0.6
// lower than the last.
pub fn spot(column: Int, row: Int, east: F64 = 0, south: F64 = 0) -> Spot {
  depth = land.depth(at(column, row))
  Spot { x: F64(column) + 0.5 + east, y: F64(row) + 0.5 + F64(depth) * 0.6 + south }
}

pub data Patch { middle: Spot, width: F64, height: F64 }

// The rectangle around a spot that's this many plots wide and high.
pub fn Spot.patch(self, width: F64, height: F64) -> Patch { Patch { middle: self, width, height } }

// The pixel at which a spot is drawn. The picture is 41.4 plots by 22, and ends 21.5 plots down. In
// the window that the page opens in, a plot is 20 pixels wide.
pub fn on_canvas(tab: BrowserTab, place: Spot) -> (F64, F64) {
  box = tab.bounding_box(css("canvas"))
  plot = min(box.width / 41.4, box.height / 22)
  (box.width / 2 + (place.x - 20) * plot, box.height - (21.5 - place.y) * plot)
}

// ## The pointer

pub fn point(tab: BrowserTab, place: Spot) {
  (left, top) = on_canvas(tab, place)
  tab.point_at(css("canvas"), left, top)
}

// Presses at the first spot, moves through the others and lets go.
pub fn stroke(tab: BrowserTab, places: [Spot]) {
  for k, place in places {
    point(tab, place)
    if k == 0 { tab.pointer_down() }
  }

  tab.pointer_up()
}

// Clicks or taps a point of the window as a hand does, which takes 70 ms.
pub fn press_at(tab: BrowserTab, x: F64, y: F64, is_finger: Bool = false) {
  front = css(if tab.count(css("dialog")) > 0 { "dialog" } else { "main" })
  box = tab.bounding_box(front)
  if is_finger {
    tab.finger_down(front, x - box.x, y - box.y)
    wait(70ms)
    tab.finger_up()
  } else {
    tab.point_at(front, x - box.x, y - box.y)
    tab.pointer_down()
    wait(70ms)
    tab.pointer_up()
  }
}

// The middle of a control, once it has been scrolled into view.
pub fn middle_of(tab: BrowserTab, target: Str) -> (F64, F64) {
  tab.hover(target)
  box = tab.bounding_box(target)
  (box.x + box.width / 2, box.y + box.height / 2)
}

// ## Reading the panels

pub fn numbers(tab: BrowserTab, selector: Str) -> List<Int> {
  tab.texts(css(selector))
    .map(text => text.replace(",", "").to_int() else panic("{text} isn't a number"))
}

// The districts whose switches are on. Their cards have to be marked too.
pub fn favored(tab: BrowserTab) -> List<Text> {
  names = tab.texts(css(".districts h2")).filter(name => tab.is_checked("Favor {name}"))
  expect tab.texts(css(".is-favored h2")) == names
  names
}

// A trial says what the works cost, which shows any change to them.
pub fn cost(tab: BrowserTab) -> Int { numbers(tab, ".progress b")[0] }

// What stands at a spot, such as "Graswijk: ditch".
pub fn what_is_at(tab: BrowserTab, place: Spot) -> Text {
  point(tab, place)
  tab.texts(css(".hint"))[0].cut(',').0
}

// ## Reading the picture

pub fn color(tab: BrowserTab, place: Spot) -> TestColor {
  (left, top) = on_canvas(tab, place)
  tab.color_at(css("canvas"), left, top)
}

// A grid of 25 colors, from one corner of a patch to the other.
pub fn colors_in(tab: BrowserTab, patch: Patch) -> List<TestColor> {
  (x, y) = on_canvas(tab, patch.middle)
  (across, down) = (patch.width * 5, patch.height * 5)
  List.filled_by(
    25,
    k => tab.color_at(css("canvas"), x + F64(k % 5 - 2) * across, y + F64(k / 5 - 2) * down),
  )
}

pub fn count_in(tab: BrowserTab, patch: Patch, matches: fn(TestColor) -> Bool) -> Int {
  colors_in(tab, patch).count(matches)
}

pub fn is_white(c: TestColor) -> Bool { min(c.r, min(c.g, c.b)) > 190 }
pub fn is_amber(c: TestColor) -> Bool { c.r > 240 and 170 < c.g < 210 and c.b < 110 }
pub fn is_alarm(c: TestColor) -> Bool { c.r > 240 and c.g < 170 and c.b < 170 }
pub fn is_pink(c: TestColor) -> Bool { c.r > 240 and 130 < c.g < 160 and c.b > 200 }
pub fn is_bead(c: TestColor) -> Bool { c.g > 170 and c.b > 200 }
pub fn is_gray(c: TestColor) -> Bool { c.r <= c.g <= c.b < c.r + 60 and c.r > 70 }
pub fn is_blue(c: TestColor) -> Bool { c.b > c.r + 30 and c.b > c.g - 10 }
pub fn is_green(c: TestColor) -> Bool { c.g > c.r + 15 and c.g > c.b + 25 }
pub fn is_red(c: TestColor) -> Bool { c.r > c.g + 35 and c.r > c.b + 35 }
pub fn is_sandy(c: TestColor) -> Bool { c.r >= c.g and c.g > c.b + 15 and c.g > 70 }
