import random

// Each row has a headline, a position, its views and its clicks.
fn tallies_of(rows: [(Int, Int, Int, Int)]) -> Tallies {
  Map.of(rows, ((headline, position, views, clicks)) => {
    (Placement { headline, position }, Tally { views, clicks })
  })
}

fn loser_of(rows: [(Int, Int, Int, Int)]) -> Int? {
  clearest_loss(tallies_of(rows), [1, 2], 2)?.loser
}

test "no data, a few clicks or a tie decides nothing" {
  expect loser_of([]) is none
  expect loser_of([(1, 1, 1, 1), (2, 1, 1, 0)]) is none
  expect loser_of([(1, 1, 10, 10), (2, 1, 10, 0)]) is none
  expect loser_of([(1, 1, 5000, each(0, 5000)), (2, 2, 5000, 2500)]) is none
  expect loser_of([(1, 1, 0, 0), (2, 1, 0, 0)]) is none
  clicks = each(0, 100, 5000)
  expect loser_of([(1, 1, 5000, clicks), (2, 1, 5000, clicks)]) is none
}

// Worked by hand. With 1,000 clicks in 20,000 views the variance is 237.5, so the threshold is
// sqrt(262.5 * (ln 10.5 + 2 ln 20)) = 46.8 clicks below the expected 500.
test "the threshold is where the formula puts it" {
  expect loser_of([(1, 1, 10_000, 546), (2, 1, 10_000, 454)]) is none
  expect loser_of([(1, 1, 10_000, 547), (2, 1, 10_000, 453)]) == 2
}

test "the headline that's better in each position wins, even with the worse overall rate" {
  rows = [(1, 1, 90_000, 9000), (1, 9, 10_000, 100), (2, 1, 10_000, 1300), (2, 9, 90_000, 1800)]
  expect loser_of(rows) == 1
}

test "the clearest loser goes first, and only a contender can beat it" {
  tallies = tallies_of([(1, 1, 10_000, 900), (2, 1, 10_000, 500), (3, 1, 10_000, 480)])
  expect clearest_loss(tallies, [1, 2, 3], 3) == Loss { loser: 3, beaten_by: 1 }
  expect clearest_loss(tallies, [2, 3], 3) is none
}

type Hundreds = Int where 1 <= it <= 100_000
type Percent = Int where 0 <= it <= 100

test "where a headline was shown can't make it lose" (
  positions: List<(Hundreds, Hundreds, Percent)>,
) {
  var rows = List<(Int, Int, Int, Int)>()
  for position, (first, second, rate) in positions {
    rows.push((1, position, first * 100, first * rate))
    rows.push((2, position, second * 100, second * rate))
  }

  expect loser_of(rows) is none
}

// Plays a trial with a look after every 20 views of each headline, and returns its first loser. The
// second position gets half the clicks, and later headlines are put there more often.
fn play(seed: Int, rates: [F64]) -> Int? {
  var rng = random.new(u64(seed)), tallies: Tallies = Map()
  contenders = List.filled_by(rates.size, index => index)
  for _ in 0..150 {
    for headline, rate in rates {
      for _ in 0..20 {
        position = if rng.below(rates.size + 1) <= headline { 2 } else { 1 }
        edit tally = tallies.get_or_insert(Placement { headline, position }, Tally {})
        tally.views += 1
        if rng.float() < rate / F64(position) { tally.clicks += 1 }
      }
    }

    if clearest_loss(tallies, contenders, rates.size) is some(loss) { return loss.loser }
  }

  none
}

fn losers(trials: Int, rates: [F64]) -> List<Int?> {
  List.filled_by(trials, seed => play(seed, rates))
}

test "equal headlines are seldom told apart, however often they're checked" {
  set_time_limit(120s)
  expect losers(200, [0.3, 0.3, 0.3]).count(loser => loser is not none) <= 10
}

test "a worse headline is found" { expect losers(40, [0.2, 0.3, 0.3]).all(loser => loser == 0) }
