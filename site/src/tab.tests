// Helpers for the page's tests, which find things by their place in the picture.
import test_tabs { BrowserTab, TestColor, css, open_blank_tab, wait }

// Opens the page with a GPU that draws nothing until `look` is called, which is much quicker.
pub fn open_world() -> BrowserTab {
  tab = open_blank_tab()
  tab.add_gpu()
  tab.resize(828, 800)
  tab.set_frame_rate(5)
  tab.visit("/")
  tab.set_gpu_drawing(false)
  wait(200ms)
  tab
}

// Lets this much of the world's time pass, in a quarter of the frames.
pub fn hurry(tab: BrowserTab, time: Duration) {
  tab.press("f")
  wait(time / 4)
  tab.press("f")
}

pub fn look(tab: BrowserTab) {
  tab.set_gpu_drawing(true)
  wait(400ms)
  tab.set_gpu_drawing(false)
}

// The picture is 41.4 plots by 22, and ends 21.5 plots down. In the window that the page opens in,
// a plot is 20 pixels wide.
pub fn on_canvas(tab: BrowserTab, x: F64, y: F64) -> (F64, F64) {
  box = tab.bounding_box(css("canvas"))
  plot = min(box.width / 41.4, box.height / 22)
  (box.width / 2 + (x - 20) * plot, box.height - (21.5 - y) * plot)
}

pub fn point(tab: BrowserTab, x: F64, y: F64) {
  (left, top) = on_canvas(tab, x, y)
  tab.point_at(css("canvas"), left, top)
}

// Presses at the first point, moves through the others and lets go.
pub fn stroke(tab: BrowserTab, points: [(F64, F64)]) {
  for k, (x, y) in points {
    point(tab, x, y)
    if k == 0 { tab.pointer_down() }
  }

  tab.pointer_up()
}

// Clicks or taps a point of the window as a hand does, which takes 70 ms.
pub fn press_at(tab: BrowserTab, x: F64, y: F64, is_finger: Bool = false) {
  front = css(if tab.count(css("dialog")) > 0 { "dialog" } else { "main" })
  box = tab.bounding_box(front)
  if is_finger {
    tab.finger_down(front, x - box.x, y - box.y)
    wait(70ms)
    tab.finger_up()
  } else {
    tab.point_at(front, x - box.x, y - box.y)
    tab.pointer_down()
    wait(70ms)
    tab.pointer_up()
  }
}

// The middle of a control, once it has been scrolled into view.
pub fn middle_of(tab: BrowserTab, target: Str) -> (F64, F64) {
  tab.hover(target)
  box = tab.bounding_box(target)
  (box.x + box.width / 2, box.y + box.height / 2)
}

pub fn numbers(tab: BrowserTab, selector: Str) -> List<Int> {
  tab.texts(css(selector))
    .map(text => text.replace(",", "").to_int() else panic("{text} isn't a number"))
}

// The districts whose switches are on. Their cards have to be marked too.
pub fn favored(tab: BrowserTab) -> List<Text> {
  names = tab.texts(css(".districts h2")).filter(name => tab.is_checked("Favor {name}"))
  expect tab.texts(css(".is-favored h2")) == names
  names
}

// What stands at a point of the picture, such as "Graswijk: ditch".
pub fn what_is_at(tab: BrowserTab, x: F64, y: F64) -> Text {
  point(tab, x, y)
  tab.texts(css(".hint"))[0].cut(',').0
}

pub fn color(tab: BrowserTab, x: F64, y: F64) -> TestColor {
  (left, top) = on_canvas(tab, x, y)
  tab.color_at(css("canvas"), left, top)
}

// A grid of 25 colors, from one corner of a rectangle to the other.
pub fn colors_in(tab: BrowserTab, from: (F64, F64), to: (F64, F64)) -> List<TestColor> {
  (left, top) = on_canvas(tab, from.0, from.1)
  (across, down) = ((to.0 - from.0) * 5, (to.1 - from.1) * 5)
  List.filled_by(
    25,
    k => tab.color_at(css("canvas"), left + F64(k % 5) * across, top + F64(k / 5) * down),
  )
}

pub fn count_in(
  tab: BrowserTab,
  from: (F64, F64),
  to: (F64, F64),
  matches: fn(TestColor) -> Bool,
) -> Int {
  colors_in(tab, from, to).count(matches)
}

pub fn is_white(c: TestColor) -> Bool { min(c.r, min(c.g, c.b)) > 190 }
pub fn is_amber(c: TestColor) -> Bool { c.r > 240 and 170 < c.g < 210 and c.b < 110 }
pub fn is_alarm(c: TestColor) -> Bool { c.r > 240 and c.g < 170 and c.b < 170 }
pub fn is_pink(c: TestColor) -> Bool { c.r > 240 and 130 < c.g < 160 and c.b > 200 }
pub fn is_bead(c: TestColor) -> Bool { c.g > 170 and c.b > 200 }
pub fn is_gray(c: TestColor) -> Bool { c.r <= c.g <= c.b < c.r + 60 and c.r > 70 }
pub fn is_blue(c: TestColor) -> Bool { c.b > c.r + 30 and c.b > c.g - 10 }
pub fn is_green(c: TestColor) -> Bool { c.g > c.r + 15 and c.g > c.b + 25 }
pub fn is_red(c: TestColor) -> Bool { c.r > c.g + 35 and c.r > c.b + 35 }
pub fn is_sandy(c: TestColor) -> Bool { c.r >= c.g and c.g > c.b + 15 and c.g > 70 }
