import ./helpers { at }

fn with_ditches(count: Size) -> Works {
  var dug = Works()
  sites = land.lowland.filter(plot => works.refusal(plot, :ditch) is none)
  for plot in sites[..count] { dug.build(plot, :ditch) }
  dug
}

fn scored(homes: Size, crops: Size, guilders: Size, waits: Size = 0) -> Score {
  tally = Tally {
    homes: [0, homes, 0, 0, 0],
    crops: [0, 0, 0, 0, crops],
    waits: [waits, 0, 0, 0, 0],
  }

  Score { works: with_ditches(guilders), tally }
}

test "a plot of ditch costs 1 guilder, a flood meadow 2 and a pump 10" {
  var built = with_ditches(3)
  expect cost(built) == 3
  built.build(at(0, 9), :flood_meadow)
  expect cost(built) == 5
  built.build(at(20, 6), :pump)
  expect cost(built) == 15 and cost(Works.first()) == 209
}

test "homes come first, then crops, and then the cost" {
  (better, worse) = each(
    (scored(4, 900, 300), scored(5, 0, 0)),
    (scored(5, 8, 300), scored(5, 9, 0)),
    (scored(5, 9, 10, waits: 900), scored(5, 9, 11)),
  )
  expect best(better, worse) == better and best(worse, better) == better
}

test "the earlier is best on a tie, however long they waited" {
  (slow, quick) = (scored(5, 9, 10, waits: 900), scored(5, 9, 10))
  expect best(slow, quick) == slow and best(quick, slow) == quick
}

test "works that cost 300 can be best, and those that cost 301 can't" {
  (within, over) = (scored(900, 900, 300), scored(0, 0, 301))
  expect best(within, over) == within and best(over, within) == within
  expect best(over, over) is none and best(none, over) is none and best(over, none) is none
}

test "no pump can stand where it would lift into the plot of one on the canal" {
  sites = land.lowland.filter(plot => works.refusal(plot, :pump) is none)
  expect sites.all(site => land.depth(site) != 2 or not sites.has(site - land.columns))
}
