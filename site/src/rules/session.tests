import shading { vec2 }
import ./helpers { at, totals }
import ./score { Score }
import ./silt

fn play_until(edit session: Session, minute: Size) {
  while session.polder().minute < minute { session.step() }
}

fn open_trial(session: Session) -> read Trial { session.trial else panic("there's no trial") }

fn start_run(edit session: Session) {
  if edit session.trial is some(open) { open.start() }
}

fn finish_run(edit session: Session) {
  start_run(edit session)
  while session.is_time_passing() { session.step() }
}

// Before, Latest and Best.
fn scores(edit session: Session) -> List<Score?> {
  while edit session.trial is some(open) and open.before() is none { open.step_before() }
  open = open_trial(session)
  [open.before(), open.latest, open.best()]
}

// The rain that has fallen, and how much is on the land, in channels and in the sea.
fn account(polder: Polder) -> [Int; 4] {
  water = polder.water
  on_land = land.lowland.sum(plot => silt.standing(plot, water, polder.works))
  [water.fallen, on_land, water.plots.sum() - on_land + water.canal, water.sea]
}

const meadows: List<Plot> = [at(8, 12), at(9, 12), at(10, 12)]

fn has_meadows(polder: Polder) -> Bool { meadows.all(it => polder.works.at(it) == :flood_meadow) }

// Three meadows are marked during the second of two gales.
fn after_two_gales() -> Session {
  var session = Session(Polder(Works.first()))
  session.set_wild(false)
  play_until(edit session, 200)
  session.hold_storm(vec2(20, 14), :gale)
  play_until(edit session, 350)
  session.release_storm()
  play_until(edit session, 700)
  session.hold_storm(vec2(3, 12), :gale)
  play_until(edit session, 850)
  for plot in meadows { session.build(plot, :flood_meadow) }
  session.hold_storm(vec2(12, 11), :gale)
  play_until(edit session, 1000)
  session.release_storm()
  play_until(edit session, 1300)
  session
}

test "there's nothing to try until the first storm has ended, and then the world is dry again" {
  var session = Session(Polder(Works.first()))
  play_until(edit session, 1100)
  expect session.try_again() fails Refusal.no_storm
  session.step()
  session.try_again()
  expect session.polder().minute == 0 and account(session.polder()) == [0, 0, 0, 0]
}

test "a storm of over 4,320 minutes can't be tried, nor the one before it, but the next one can" {
  set_time_limit(120s)
  var session = after_two_gales()
  session.hold_storm(vec2(20, 1), :shower)
  play_until(edit session, 1300 + 4062)
  session.release_storm()
  play_until(edit session, 5700)
  expect session.try_again() fails Refusal.too_long

  session.hold_storm(vec2(20, 1), :shower)
  session.release_storm()
  play_until(edit session, 6000)
  session.try_again()
  expect session.polder().minute == 5700
}

test "a trial begins with the water of that time, and with today's works" {
  var session = after_two_gales()
  session.try_again()
  expect session.polder().minute == 700 and has_meadows(session.polder())
  expect account(session.polder()) == [73_855, 32_033, 41_822, 0]

  finish_run(edit session)
  found = scores(edit session)
  expect found.map(it => it.map(totals))
    == [(1993, 19_099, 209), (1974, 19_018, 215), (1974, 19_018, 215)]
  expect found[0]?.tally.homes == [0, 1270, 723, 0, 0] and session.polder().minute == 2699
}

test "a stopped run has no score, and the world goes on as if there had been no trial" {
  var session = after_two_gales(), untried = after_two_gales()
  session.try_again()
  finish_run(edit session)
  earned = scores(edit session)
  works = copy session.works()
  if edit session.trial is some(open) { open.reset(works) }
  start_run(edit session)
  play_until(edit session, 900)
  expect session.refusal_to_use(Work.ditch) == :running
  expect session.build(at(0, 9), :ditch) fails Refusal.running
  if edit session.trial is some(open) {
    open.reset(works)
    open.put_back(Works.first())
  }

  expect scores(edit session) == earned
  session.leave(false)
  expect session.polder().minute == 1300 and has_meadows(session.polder())
  expect account(session.polder()) == [178_263, 46_879, 59_019, 72_365]
  play_until(edit session, 2000)
  play_until(edit untried, 2000)
  expect session.world == untried.world

  session.try_again()
  expect scores(edit session) == earned and has_meadows(session.polder())
}

test "works that are brought along stand in the world as if they had been built there" {
  var session = after_two_gales(), untried = after_two_gales()
  session.try_again()
  for (plot, work) in [(at(35, 10), Work.pump), (at(8, 12), Work.nothing)] {
    session.build(plot, work)
    untried.build(plot, work)
  }

  session.leave(true)
  expect session.trial is none and session.world == untried.world
}

test "a second storm waits in the sky during a trial of the first, and is tried once it has ended" {
  var session = Session(Polder(Works.first()))
  play_until(edit session, 2000)
  left = copy session.world
  session.try_again()
  expect left.weather.storm is not none and session.polder().minute == 0
  finish_run(edit session)
  session.leave(false)
  expect session.world == left

  play_until(edit session, 2801)
  session.try_again()
  expect session.polder().minute == 1700 and scores(edit session)[1] is none
  finish_run(edit session)
  found = scores(edit session)
  expect found[0] == found[1] and session.polder().minute == 2800 + 1440
}

// ## The favor

// Oudedorp is favored in the middle of a gale, which is then tried again.
fn trying_a_favor() -> Session {
  var session = Session(Polder(Works.first()))
  session.set_wild(false)
  play_until(edit session, 200)
  session.hold_storm(vec2(7, 17), :gale)
  play_until(edit session, 500)
  session.release_storm()
  session.toggle_favor(1)
  play_until(edit session, 800)
  session.try_again()
  session
}

fn put_back(edit session: Session, found: Score?) {
  score = found else panic("there's no such score")
  if edit session.trial is some(open) { open.put_back(score.works) }
}

test "a trial has today's favor, Before has the storm's, and a favor costs nothing" {
  var session = trying_a_favor()
  expect session.works().favored == 1
  finish_run(edit session)
  put_back(edit session, scores(edit session)[1])
  first = scores(edit session)
  session.toggle_favor(0)
  finish_run(edit session)
  second = scores(edit session)

  found = [first[0], first[1], second[1]].filter_map(it => it)
  expect found.map(it => it.works.favored) == [none, 1, 0]
  expect found.map(totals) == [(0, 10_000, 209), (0, 14_178, 209), (0, 5049, 209)]
  expect found.map(it => (it.tally.waits[0], it.tally.waits[1])) == [(509, 251), (480, 0), (0, 490)]
  expect first[2] == first[0] and second[2] == second[1]
}

test "the favor is put back and brought along with the works, and refused when building is" {
  var session = trying_a_favor()
  session.toggle_favor(0)
  finish_run(edit session)
  expect session.toggle_favor(3) fails Refusal.finished
  found = scores(edit session)
  put_back(edit session, found[0])
  expect session.works().favored is none
  put_back(edit session, found[2])
  start_run(edit session)
  expect session.toggle_favor(3) fails Refusal.running
  expect session.works().favored == 0
  session.leave(false)
  expect session.works().favored == 1

  session.try_again()
  expect session.works().favored == 1
  put_back(edit session, scores(edit session)[2])
  session.leave(true)
  expect session.works().favored == 0
}

test "Before keeps a favor that stood when the storm began, and was ended a minute later" {
  var session = Session(Polder(Works.first()))
  session.toggle_favor(2)
  session.step()
  session.toggle_favor(2)
  play_until(edit session, 1101)
  session.try_again()
  expect session.works().favored is none and scores(edit session)[0]?.works.favored == 2
}

// ## Whatever happens

type Move =
  | build(Plot, Work)
  | favor(District)
  | hold(Plot, Force)
  | release
  | set_wild(Bool)
  | run
  | reset
  | wait(u8)

test "whatever is done in a trial, the world is left as it was" (moves: List<Move>) {
  set_time_limit(120s)
  var session = Session(Polder(Works.first()))
  session.hold_storm(vec2(12, 9), :cloudburst)
  session.release_storm()
  play_until(edit session, 270)
  session.hold_storm(vec2(20, 9), :gale)
  left = copy session.world
  session.try_again()
  for move in moves[..min(moves.size, 12)] {
    match move {
      :build(plot, work) => session.build(plot, work) catch _ {}
      :favor(district) => session.toggle_favor(district) catch _ {}
      :hold(plot, force) => session.hold_storm(vec2(F32(land.column(plot)), 9), force)
      :release => session.release_storm()
      :set_wild(is_wild) => session.set_wild(is_wild)
      :run => start_run(edit session)
      :reset => if edit session.trial is some(open) { open.reset(Works()) }
      :wait(minutes) => for _ in 0..minutes { session.step() }
    }
  }

  session.leave(false)
  expect session.world == left
}
