import test_tabs { BrowserTab, css, wait }
import ./app
import ./rules/helpers { at }
import ./rules/land { Plot }
import ./rules/works { Works }
import ./tab { hurry, on_canvas, open_world, press_at, what_is_at }

with test_tabs

const first_mills: List<Plot> = land.lowland.filter(plot => Works.first().at(plot) == :pump)

// The point of the picture that's this far from the middle of a plot.
fn from_middle(plot: Plot, east: F64 = 0, south: F64 = 0) -> (F64, F64) {
  (
    F64(land.column(plot)) + 0.5 + east,
    F64(land.row(plot)) + 0.5 + F64(land.depth(plot)) * 0.6 + south,
  )
}

fn door(mill: Plot) -> (F64, F64) { from_middle(mill, east: -0.6, south: 0.1) }
fn mid_tower(mill: Plot) -> (F64, F64) { from_middle(mill, east: -0.6, south: -0.3) }

fn press(page: BrowserTab, place: (F64, F64), is_finger: Bool = false) {
  (left, top) = on_canvas(page, place.0, place.1)
  press_at(page, left, top, is_finger: is_finger)
}

fn what_is_on(page: BrowserTab, plot: Plot) -> Text {
  (x, y) = from_middle(plot)
  what_is_at(page, x, y)
}

// A trial says what the works cost, which shows any change to them.
fn open_trial() -> BrowserTab {
  page = open_world()
  hurry(page, 42s)
  page.click("Try that storm again")
  wait(400ms)
  page
}

fn cost(page: BrowserTab) -> Int {
  page.texts(css(".progress b"))[0].to_int() else panic("there's no cost")
}

test "Clear on the door of Oudedorp's eastern mill spares the ditch, and on the ditch spares the mill" {
  set_time_limit(5m)
  page = open_world()
  page.click("Clear")
  press(page, door(at(12, 6)))
  expect [11, 12].map(x => what_is_on(page, at(x, 6))) == ["Oudedorp: ditch", "Oudedorp: meadow"]

  page.click("Start over")
  page.click("Yes, start over")
  wait(1s)
  press(page, from_middle(at(11, 6)))
  expect [10, 11, 12].map(x => what_is_on(page, at(x, 6)))
    == ["Oudedorp: pump", "Oudedorp: meadow", "Oudedorp: pump"]
}

test "a click or a tap on any mill's door or tower clears that mill and nothing else" {
  set_time_limit(10m)
  page = open_trial()
  page.click("Clear")
  expect first_mills.size == 11
  for (is_door, is_finger) in [(true, false), (false, false), (true, true), (false, true)] {
    for k, mill in first_mills {
      press(page, if is_door { door(mill) } else { mid_tower(mill) }, is_finger: is_finger)
      expect cost(page) == 199 - 10 * k and not what_is_on(page, mill).ends_with("pump")
    }

    page.click("Put back Before's works")
  }
}
