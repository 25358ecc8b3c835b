import test_tabs { BrowserTab, css, open_tab, wait }
import ./app
import ./tab { hurry, numbers, open_world, stroke, what_is_at }

with test_tabs

// The world is paused soon after its first storm has ended.
fn after_first_storm() -> BrowserTab {
  page = open_world()
  hurry(page, 42s)
  page.click("Pause")
  wait(200ms)
  page
}

fn account(page: BrowserTab) -> List<Int> { numbers(page, ".account b") }
fn heading(page: BrowserTab) -> Text { page.texts(css("h1"))[0] }

fn toasts(page: BrowserTab) -> List<Text> { page.texts(css(".toast")) }

fn skip(page: BrowserTab) {
  page.click("Skip")
  wait(400ms)
}

test "the button says why there's nothing to try during the first storm" {
  page = open_tab("/")
  page.click("Try that storm again")
  expect toasts(page) == ["No storm has ended yet, so there's none to try."]
  expect heading(page) == "Lifting Rain to the Sea"
}

test "a run ends the same whether it's paused, hurried or skipped, and the world waits meanwhile" {
  set_time_limit(10m)
  page = after_first_storm()
  left = (account(page), page.texts(css(".tide p")))
  page.click("Try that storm again")
  wait(1s)
  expect heading(page) == "Trial: building" and account(page) == [0, 0, 0, 0]
  expect page.texts(css(".tide strong")) == ["Sluice open for 3 h 20"]
  expect page.is_disabled("Skip") and not page.is_visible("Wild weather")

  page.click("Run")
  hurry(page, 12s)
  page.click("Pause")
  wait(200ms)
  paused = account(page)
  wait(600ms)
  expect heading(page) == "Trial: running" and account(page) == paused and paused[0] > 0

  // The page answers while it skips.
  page.click("Skip")
  expect heading(page) == "Trial: running" and not page.is_disabled("Stop")
  wait(400ms)
  ended = account(page)
  expect heading(page) == "Trial: finished" and (ended[0], ended[3]) == (189_812, 164_271)
  hurry(page, 2s)
  expect account(page) == ended and page.texts(css(".silt"))[0] != "No silt"

  page.click("Build again")
  expect account(page) == [0, 0, 0, 0] and page.texts(css(".silt"))[0] == "No silt"
  page.click("Run")
  skip(page)
  expect account(page) == ended

  page.click("Leave")
  page.click("Leave without them")
  wait(600ms)
  expect (account(page), page.texts(css(".tide p"))) == left and page.is_visible("Wild weather")
}

test "a trial refuses the storm tool, and building during a run, and its works can come along" {
  set_time_limit(10m)
  page = after_first_storm()
  page.click("Try that storm again")
  stroke(page, [(26.5, 8.1)])
  expect toasts(page) == ["A trial has just its own storm. Leave it to bring another."]

  page.click("Ditch")
  stroke(page, [(33.5, 17.3)])
  page.click("Run")
  stroke(page, [(26.5, 8.1), (25.5, 8.1)])
  expect toasts(page).has("Nothing can be built during a run. Stop it first.")
  page.click("Stop")
  expect heading(page) == "Trial: building"
  expect [26.5, 25.5].all(x => what_is_at(page, x, 8.1) == "Graswijk: meadow")

  page.click("Leave")
  page.press("escape")
  expect heading(page) == "Trial: building" and what_is_at(page, 33.5, 17.3) == "Nieuwland: ditch"
  page.click("Leave")
  page.click("Leave without them")
  expect what_is_at(page, 33.5, 17.3) == "Nieuwland: wheat"

  page.click("Try that storm again")
  stroke(page, [(33.5, 17.3)])
  page.click("Leave")
  page.click("Bring them along")
  expect heading(page) == "Lifting Rain to the Sea"
  expect what_is_at(page, 33.5, 17.3) == "Nieuwland: ditch"
}

test "starting over ends a trial, even as it skips, and forgets its storm" {
  set_time_limit(10m)
  page = after_first_storm()
  page.click("Try that storm again")
  page.click("Run")
  page.click("Skip")
  page.click("Start over")
  page.click("Yes, start over")
  wait(400ms)
  expect heading(page) == "Lifting Rain to the Sea"
  expect page.texts(css(".tide strong"))[0].starts_with("Low tide in 7 h ")
  page.click("Try that storm again")
  expect page.is_visible("No storm has ended yet, so there's none to try.")
}
