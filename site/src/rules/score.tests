import ./helpers { at, calm_polder }
import ./model
import ./polder { pump_once, rain_on }
import ./samples { scattered_polder }
import ./water { Volume }

fn with_ditches(count: Size) -> Works {
  var dug = Works()
  sites = land.lowland.filter(plot => works.refusal(plot, :ditch) is none)
  for plot in sites[..count] { dug.build(plot, :ditch) }
  dug
}

fn scored(homes: Size, crops: Size, guilders: Size, waits: Size = 0) -> Score {
  tally = Tally {
    homes: [0, homes, 0, 0, 0],
    crops: [0, 0, 0, 0, crops],
    waits: [waits, 0, 0, 0, 0],
  }

  Score { works: with_ditches(guilders), tally }
}

test "a plot of ditch costs 1 guilder, a flood meadow 2 and a pump 10" {
  var built = with_ditches(3)
  expect cost(built) == 3
  built.build(at(0, 9), :flood_meadow)
  expect cost(built) == 5
  built.build(at(20, 6), :pump)
  expect cost(built) == 15 and cost(Works.first()) == 209
}

test "homes come first, then crops, and then the cost" {
  (better, worse) = each(
    (scored(4, 900, 300), scored(5, 0, 0)),
    (scored(5, 8, 300), scored(5, 9, 0)),
    (scored(5, 9, 10, waits: 900), scored(5, 9, 11)),
  )
  expect best(better, worse) == better and best(worse, better) == better
}

test "the earlier is best on a tie, however long they waited" {
  (slow, quick) = (scored(5, 9, 10, waits: 900), scored(5, 9, 10))
  expect best(slow, quick) == slow and best(quick, slow) == quick
}

test "works that cost 300 can be best, and those that cost 301 can't" {
  (within, over) = (scored(900, 900, 300), scored(0, 0, 301))
  expect best(within, over) == within and best(over, within) == within
  expect best(over, over) is none and best(none, over) is none and best(over, none) is none
}

test "no pump can stand where it would lift into the plot of one on the canal" {
  sites = land.lowland.filter(plot => works.refusal(plot, :pump) is none)
  expect sites.all(site => land.depth(site) != 2 or not sites.has(site - land.columns))
}

// ## What a minute counts

fn count_puddles(puddles: [(Int, Int, Volume)]) -> Tally {
  var polder = calm_polder(), tally = Tally {}
  polder.build(at(0, 6), :ditch)
  for (x, y, amount) in puddles { rain_on(edit polder, at(x, y), amount) }
  tally.count(polder)
  tally
}

test "a home or a crop counts once it stands in 35 mm, dug or not, and a meadow never does" {
  expect count_puddles([(8, 7, 349), (1, 6, 349), (0, 6, 749), (0, 9, 900)]) == Tally {}
  expect count_puddles([(8, 7, 350), (9, 7, 900), (1, 6, 350), (0, 6, 750), (39, 17, 350)])
    == Tally { homes: [0, 2, 0, 0, 0], crops: [2, 0, 0, 0, 1] }
}

test "a district waits if a pump on the canal lifts less than both 60 and what stood in its plot" (
  seed: u32,
) {
  set_time_limit(120s)
  var polder = scattered_polder(seed), tally = Tally {}
  before = copy polder
  pump_once(edit polder)
  tally.count(polder)
  slowed = model.canal_pumps(polder.works)
    .filter(pump => polder.lifts.of(pump) < min(before.water.plots[pump], 60))
  expect tally.waits == List.filled_by(5, d => if slowed.map(land.district).has(d) { 1 } else { 0 })
}
