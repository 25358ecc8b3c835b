import test_tabs { BrowserTab, css, open_tab, wait }
import ./app
import ./tab {
  after_first_storm, color, count_in, favored, hurry, is_sandy, is_white, look, middle_of, numbers,
  open_calm_world, open_trial, open_world, press_at, spot, stroke, what_is_at,
}

with test_tabs

fn account(page: BrowserTab) -> List<Int> { numbers(page, ".account b") }
fn heading(page: BrowserTab) -> Text { page.texts(css("h1"))[0] }

fn toasts(page: BrowserTab) -> List<Text> { page.texts(css(".toast")) }

fn in_hand(page: BrowserTab) -> Text { page.texts(css(`.tools [aria-pressed="true"]`))[0] }

fn paces_on(page: BrowserTab) -> List<Text> {
  paces: List<Text> = ["Pause", "Faster"]
  paces.filter(pace => page.attribute(pace, "aria-pressed") == "true")
}

fn score_cards(page: BrowserTab) -> List<Text> { page.texts(css(".score p")) }
fn progress(page: BrowserTab) -> Text { page.texts(css(".progress p"))[0] }

fn skip(page: BrowserTab) {
  page.click("Skip")
  wait(400ms)
}

test "the button says why there's nothing to try during the first storm" {
  page = open_tab("/")
  page.click("Try that storm again")
  expect toasts(page) == ["No storm has ended yet, so there's none to try."]
  expect heading(page) == "Lifting Rain to the Sea" and in_hand(page) == "Storm"
}

test "a run ends the same whether it's paused, hurried or skipped, and the world waits meanwhile" {
  set_time_limit(10m)
  page = after_first_storm()
  left = (account(page), page.texts(css(".tide p")))
  page.click("Try that storm again")
  wait(1s)
  expect heading(page) == "Trial: building" and account(page) == [0, 0, 0, 0]
  expect page.texts(css(".tide strong")) == ["Sluice open for 3 h 20"]
  expect page.is_disabled("Skip") and not page.is_visible("Wild weather")

  page.click("Run")
  hurry(page, 12s)
  page.click("Pause")
  wait(200ms)
  paused = account(page)
  wait(600ms)
  expect heading(page) == "Trial: running" and account(page) == paused and paused[0] > 0

  // The page answers while it skips.
  page.click("Skip")
  expect heading(page) == "Trial: running" and not page.is_disabled("Stop")
  wait(400ms)
  ended = account(page)
  expect heading(page) == "Trial: finished" and (ended[0], ended[3]) == (189_812, 164_271)
  hurry(page, 2s)
  expect account(page) == ended and page.texts(css(".silt"))[0] != "No silt"

  page.click("Build again")
  expect account(page) == [0, 0, 0, 0] and page.texts(css(".silt"))[0] == "No silt"
  page.click("Run")
  skip(page)
  expect account(page) == ended

  page.click("Leave")
  page.click("Leave without them")
  wait(600ms)
  expect (account(page), page.texts(css(".tide p"))) == left and page.is_visible("Wild weather")
}

test "at the end of the first storm's run, the cards say who is dry, pumping or cut off" {
  set_time_limit(10m)
  page = open_trial()
  page.click("Run")
  skip(page)
  expect page.texts(css(".doing")) == ["Dry", "Dry", "Dry", "Pumping", "Cut off"]
  expect page.texts(css(".room")) == [
    "Needs no room",
    "Needs no room",
    "Needs no room",
    "Room for 23 of 23 m³",
    "21,374 m³ needs ditches and pumps",
  ]
}

test "a trial has a pace of its own, Run lifts a pause, and a run that's left gets no score" {
  set_time_limit(10m)
  page = open_calm_world()
  page.click("Faster")
  page.click("Try that storm again")
  expect paces_on(page).is_empty()
  page.click("Pause")
  expect paces_on(page) == ["Pause"]
  page.click("Run")
  expect paces_on(page).is_empty()
  wait(1s)
  expect heading(page) == "Trial: running"
  page.click("Leave")
  page.click("Leave without them")
  expect paces_on(page) == ["Faster"]
  page.click("Try that storm again")
  wait(400ms)
  expect score_cards(page)[1] == "No run yet"
}

test "a trial refuses the storm tool, and building during a run, and its works can come along" {
  set_time_limit(10m)
  page = after_first_storm()
  page.click("Try that storm again")
  page.click("Storm")
  stroke(page, [spot(26, 7)])
  expect toasts(page) == ["A trial has just its own storm. Leave it to bring another."]

  page.click("Ditch")
  stroke(page, [spot(33, 15)])
  page.click("Run")
  stroke(page, [spot(26, 7), spot(25, 7)])
  expect toasts(page).has("Nothing can be built during a run. Stop it first.")
  expect page.count(css("canvas.is-refused")) == 1
  page.click("Stop")
  expect heading(page) == "Trial: building" and page.count(css("canvas.is-refused")) == 0
  expect [26, 25].all(x => what_is_at(page, spot(x, 7)) == "Graswijk: meadow")

  page.click("Leave")
  page.press("escape")
  expect heading(page) == "Trial: building" and what_is_at(page, spot(33, 15)) == "Nieuwland: ditch"
  page.click("Leave")
  page.click("Leave without them")
  expect what_is_at(page, spot(33, 15)) == "Nieuwland: wheat"

  page.click("Try that storm again")
  expect in_hand(page) == "Ditch"
  stroke(page, [spot(33, 15)])
  page.click("Leave")
  page.click("Bring them along")
  expect heading(page) == "Lifting Rain to the Sea"
  expect what_is_at(page, spot(33, 15)) == "Nieuwland: ditch"
}

test "a trial swaps the storm tool for the ditch tool until it's left, and swaps no other" {
  set_time_limit(10m)
  page = after_first_storm()
  page.click("Try that storm again")
  expect in_hand(page) == "Ditch" and page.texts(css(".hint"))[0].starts_with("Drag to dig.")
  page.click("Pump")
  page.click("Leave")
  page.click("Stay")
  expect in_hand(page) == "Pump"
  page.click("Leave")
  page.click("Bring them along")
  expect in_hand(page) == "Storm"

  page.click("Meadow")
  page.click("Try that storm again")
  expect in_hand(page) == "Meadow"
  page.click("Clear")
  page.click("Leave")
  page.click("Leave without them")
  expect in_hand(page) == "Clear"
}

test "starting over ends a trial, even as it skips, and forgets its storm" {
  set_time_limit(10m)
  page = after_first_storm()
  page.click("Try that storm again")
  page.click("Run")
  page.click("Skip")
  page.click("Start over")
  page.click("Yes, start over")
  wait(400ms)
  expect heading(page) == "Lifting Rain to the Sea" and in_hand(page) == "Storm"
  expect page.texts(css(".tide strong"))[0].starts_with("Low tide in 7 h ")
  page.click("Try that storm again")
  expect page.is_visible("No storm has ended yet, so there's none to try.")
}

test "the storm's way is drawn while the player builds, and a finished run shows its silt" {
  set_time_limit(10m)
  page = after_first_storm()
  page.click("Try that storm again")
  look(page)

  // The first is a meadow that the storm will cross, and the second one that it won't.
  meadows =
    [(28, 10), (25, 6)].map(((x, y)) => spot(x, y, east: -0.05, south: -0.05).patch(0.7, 0.7))
  hatched = meadows.map(meadow => count_in(page, meadow, c => c.b > c.g))
  arrow = spot(14, 13, east: 0.3, south: -0.6).patch(1.6, 0.8)
  expect hatched[0] > 2 and hatched[1] == 0 and not is_sandy(color(page, spot(13, 12)))
  expect count_in(page, arrow, is_white) > 0

  page.click("Run")
  skip(page)
  look(page)
  expect count_in(page, meadows[0], c => c.b > c.g) == 0
  expect count_in(page, arrow, is_white) == 0
  expect is_sandy(color(page, spot(13, 12)))
}

// ## The scores

const first_score = "Homes 11 h 24 Crops 798 h 34 209 guilders"

test "the first game in README.md runs as it's shown" {
  set_time_limit(10m)
  page = open_world()
  page.click("Wild weather")
  wait(45s)
  page.click("Try that storm again")
  wait(400ms)
  expect score_cards(page)[0] == "Homes 11 h 24 Crops 798 h 34 209 guilders"
  page.click("Favor Oudedorp")
  page.click("Run")
  skip(page)
  favoring = "Homes 10 h 46 Crops 828 h 38 209 guilders Favored Oudedorp"
  expect score_cards(page)[1..] == [favoring, favoring] and page.is_visible("Build again")
}

test "three scores stand side by side, with their districts, and any one's works can be put back" {
  set_time_limit(10m)
  page = after_first_storm()
  page.click("Try that storm again")
  wait(400ms)
  expect score_cards(page) == [first_score, "No run yet", first_score]
  expect progress(page) == "209 of 300 guilders"

  page.click("Ditch")
  stroke(page, [spot(35, 10), spot(35, 16)])
  page.click("Pump")
  for y in [10, 15] { stroke(page, [spot(35, y)]) }
  expect progress(page) == "234 of 300 guilders"
  page.click("Run")
  expect progress(page) == "42 h 20 left to run"
  page.click("Put back Before's works")
  expect toasts(page) == ["Nothing can be built during a run. Stop it first."]
  skip(page)
  drained = "Homes 11 h 26 Crops 480 h 43 234 guilders"
  expect score_cards(page) == [first_score, drained, first_score]

  page.click("By district")
  cells = page.texts(css("tbody td")).chunks(4).list()
  expect cells[0] == ["Homes flooded", "11 h 24", "11 h 26", "11 h 24"]
  expect cells[11] == ["Nieuwland", "467 h 08", "146 h 33", "467 h 08"]
  expect cells.map(row => row[1]) == [
    "11 h 24", "0 h 00", "3 h 18", "3 h 25", "4 h 41", "0 h 00",
    "798 h 34", "201 h 08", "75 h 06", "53 h 58", "1 h 14", "467 h 08",
    "", "18 h 44", "11 h 19", "10 h 23", "8 h 43", "8 h 21",
  ]
  page.click("Close")

  page.click("Put back Best's works")
  expect heading(page) == "Trial: building" and progress(page) == "209 of 300 guilders"
  page.click("Run")
  page.click("Stop")
  page.click("Leave")
  page.click("Leave without them")
  page.click("Try that storm again")
  expect score_cards(page) == [first_score, drained, first_score]
  page.click("Put back Latest's works")
  expect progress(page) == "234 of 300 guilders"
    and what_is_at(page, spot(35, 15)) == "Nieuwland: pump"
}

test "the favor is scored, put back, refused and brought along with the works" {
  set_time_limit(10m)
  page = after_first_storm()
  page.click("Favor Oudedorp")
  page.click("Try that storm again")
  wait(400ms)
  expect favored(page) == ["Oudedorp"] and progress(page) == "209 of 300 guilders"
  page.click("Favor Tulpwaard")
  page.click("Run")
  page.click("Favor Graswijk")
  expect toasts(page) == ["Nothing can be built during a run. Stop it first."]
  skip(page)
  page.click("Favor Tulpwaard")
  expect toasts(page).has("This run has finished. Go back to building first.")
  expect favored(page) == ["Tulpwaard"]
  for_tulips = "Homes 13 h 27 Crops 830 h 19 209 guilders Favored Tulpwaard"
  expect score_cards(page) == [first_score, for_tulips, first_score]

  page.click("Put back Before's works")
  expect favored(page).is_empty()
  page.click("Put back Latest's works")
  expect favored(page) == ["Tulpwaard"]
  page.click("Leave")
  page.click("Leave without them")
  expect favored(page) == ["Oudedorp"]

  page.click("Try that storm again")
  page.click("Run")
  skip(page)
  for_village = "Homes 10 h 46 Crops 828 h 38 209 guilders Favored Oudedorp"
  expect score_cards(page) == [first_score, for_village, for_village]
  page.click("Build again")
  page.click("Favor Tulpwaard")
  page.click("Leave")
  page.click("Bring them along")
  expect favored(page) == ["Tulpwaard"]
}

test "works over the budget may run, but are marked, and aren't the best" {
  set_time_limit(10m)
  page = after_first_storm()
  page.click("Try that storm again")
  page.click("Ditch")
  for x in 0..40 { stroke(page, [spot(x, 6), spot(x, 17), spot(x, 18)]) }

  expect progress(page) == "545 of 300 guilders, over budget"
  page.click("Run")
  skip(page)
  expect score_cards(page)
    == [first_score, "Homes 0 h 00 Crops 0 h 00 545, over budget", first_score]
}

// It clicks near the top of the button, which has land behind it, and returns where.
fn double_click(page: BrowserTab, target: Str) -> (F64, F64) {
  (x, middle) = middle_of(page, target)
  y = middle - 12
  press_at(page, x, y)
  wait(70ms)
  press_at(page, x, y)
  (x, y)
}

test "a double click on a dialog's button brings no storm, loses no score and digs nothing" {
  set_time_limit(10m)
  page = after_first_storm()
  page.resize(1280, 800)
  page.click("Wild weather")
  page.click("Pause")
  page.click("Try that storm again")
  page.set_frame_rate(20)
  wait(400ms)
  stroke(page, [spot(9, 12)])
  page.click("Run")
  skip(page)
  earned = score_cards(page)
  expect earned[2].ends_with(" 210 guilders") and earned[0] == first_score

  page.click("Leave")
  _ = double_click(page, "Leave without them")
  page.set_frame_rate(5)
  hurry(page, 16s)
  expect account(page)[0] == 189_812
  page.click("Try that storm again")
  wait(400ms)
  expect score_cards(page) == earned and in_hand(page) == "Ditch"

  page.click("How it works")
  _ = double_click(page, "Back to the polder")
  page.click("Leave")
  (x, y) = double_click(page, "Stay")
  expect progress(page) == "209 of 300 guilders"
  wait(1s)
  press_at(page, x, y)
  expect progress(page) == "210 of 300 guilders"
}

// Opens a dialog with the ditch tool in hand. That's in a trial, or in the paused world for
// starting over, so that time stands still afterward.
fn open_dialog(page: BrowserTab, opener: Str) {
  is_in_trial = heading(page) == "Trial: building"
  if opener != "Start over" and not is_in_trial { page.click("Try that storm again") }
  if opener == "Start over" and is_in_trial {
    page.click("Leave")
    page.click("Leave without them")
  }

  wait(600ms)
  page.click("Ditch")
  page.click(opener)
  wait(600ms)
}

// All that the page says a while later, along with what it says of any plot that's at that point.
fn after_presses(page: BrowserTab, x: F64, y: F64, count: Int, is_finger: Bool) -> Text {
  for _ in 0..count {
    press_at(page, x, y, is_finger: is_finger)
    wait(150ms)
  }

  wait(600ms)
  page.point_at(css("main"), x, y)

  // The browser may or may not have noticed already that the pointer is on what the shield hid. So
  // this waits until any tooltip there is showing either way.
  wait(400ms)
  page.screen()
}

// The windows put the map or different controls behind the buttons. Starting over forgets the
// storm, so it comes last.
test "two quick presses on any button of any dialog do just what one does, by mouse or by finger" {
  set_time_limit(10m)
  page = after_first_storm()
  for opener in ["Leave", "By district", "How it works", "Start over"] {
    for (width, height) in [(1280, 800), (390, 800), (700, 500)] {
      page.resize(width, height)
      open_dialog(page, opener)
      buttons = page.texts(css("dialog button"))
      page.press("escape")
      for button in buttons {
        seen = [(1, false), (2, false), (2, true)].map(((count, is_finger)) => {
          open_dialog(page, opener)
          (x, y) = middle_of(page, css("dialog button", text: button))
          after_presses(page, x, y, count, is_finger)
        })

        expect seen[1] == seen[0] and seen[2] == seen[0]
      }
    }
  }
}

fn is_on_screen(page: BrowserTab, selector: Str) -> Bool {
  box = page.bounding_box(css(selector))
  box.x >= 0 and box.y >= 0 and box.x + box.width <= 390 and box.y + box.height <= 800
}

test "on a phone, a finger can build, run, read all three scores and leave" {
  set_time_limit(10m)
  page = after_first_storm()
  page.resize(390, 800)
  page.tap("Try that storm again")
  wait(400ms)
  page.tap("Ditch")
  page.finger_down(css("canvas"), 20, 299)
  page.finger_up()
  expect progress(page) == "210 of 300 guilders"
  page.tap("Run")
  page.tap("Skip")
  wait(400ms)
  improved = "Homes 11 h 24 Crops 787 h 29 210 guilders"
  expect score_cards(page) == [first_score, improved, improved]
  expect [".scoreboard", ".toolbar", ".account", "hgroup"].all(it => is_on_screen(page, it))
  expect ["html", "main", ".scoreboard"].all(it => not page.overflows_horizontally(css(it)))

  page.tap("By district")
  expect is_on_screen(page, ".score-table table")
  page.tap("Close")

  // On its side, the phone still has room for the map.
  page.resize(667, 375)
  expect page.bounding_box(css("canvas")).height > 200
  expect not page.overflows_horizontally(css("main"))
  page.resize(390, 800)

  page.tap("Leave")
  expect is_on_screen(page, ".leaving")
  page.tap("Leave without them")
  expect heading(page) == "Lifting Rain to the Sea" and not page.overflows_horizontally(css("html"))
}
