// Each row has a headline, a position, its views and its clicks.
fn counts_of(rows: [(Int, Int, Int, Int)]) -> List<Count> {
  rows.map(((headline, position, views, clicks)) => Count { headline, position, views, clicks })
}

// Returns each candidate's rate, with a star on the leader's.
fn ranking(rows: [(Int, Int, Int, Int)], candidates: [Int]) -> Text {
  rates = fair_rates(counts_of(rows), candidates) else return "none"
  candidates
    .map(number => {
      "{rates.percentage(number) else "?"}{if rates.leader() == number { "*" } else { "" }}"
    })
    .join(" ")
}

test "the headline that's better in each position leads, even with the worse overall rate" {
  rows = [(1, 1, 9000, 450), (1, 2, 1000, 20), (2, 1, 1000, 60), (2, 2, 9000, 270)]
  expect ranking(rows, [1, 2]) == "3.50% 4.50%*"
  expect ranking(rows.reversed(), [2, 1]) == "4.50%* 3.50%"
}

test "a leader needs a rival, and weights that total 100" {
  expect ranking([], [1, 2]) == "none"
  rows = [(1, 1, 100, 0), (2, 1, 150, 150), (3, 1, 99, 1), (3, 2, 500, 9), (4, 1, 0, 0)]
  expect ranking(rows, [1, 2]) == "0.00% 100.00%*"
  expect ranking(rows, []) == "none" and ranking(rows, [2]) == "none"
  expect ranking(rows, [1, 2, each(3, 4, 5)]) == "none"
}

test "rates are compared exactly, and halves round up" {
  // In floats, 0.1 + 0.2 is more than 0.3.
  tie = [(1, 1, 70, 21), (1, 2, 70, 0), (2, 1, 210, 21), (2, 2, 490, 98)]
  expect ranking(tie, [1, 2]) == "15.00%* 15.00%" and ranking(tie, [2, 1]) == "15.00% 15.00%*"
  huge = Int.max_value()
  close = [(1, 1, huge, huge - 1), (1, 2, huge, 0), (2, 1, huge, huge), (2, 2, huge, 0)]
  expect ranking(close, [1, 2]) == "50.00% 50.00%*"
  expect ranking([(1, 1, 20_001, 201), (2, 1, 20_000, 201)], [1, 2]) == "1.00% 1.01%*"
}

type Twenties = Int where 0 <= it <= 6
type Percent = Int where 0 <= it <= 100

// Every number of views here divides 1,200, so the model can work in 1,200ths.
test "the rates and the leader are those of a plain model" (
  grid: [[(Twenties, Percent); 4]; 3],
  has_third: Bool,
) {
  var rows = List<(Int, Int, Int, Int)>(), points = [0; 3], total = 0
  candidates: List<Int> = if has_third { [0, 1, 2] } else { [0, 1] }
  for position in 0..4 {
    weight = candidates.map(number => 20 * grid[number][position].0).sorted()[0]
    total += weight
    for number in 0..3 {
      views = 20 * grid[number][position].0
      clicks = views * grid[number][position].1 / 100
      rows.push((number, position, views, clicks))
      if weight > 0 and candidates.has(number) { points[number] += weight * clicks * 1200 / views }
    }
  }

  if total < 100 {
    expect ranking(rows, candidates) == "none"
    return
  }

  best = candidates.sorted_by(number => (-points[number], number))[0]
  expected = candidates.map(number => {
    hundredths = (points[number] * 10_000 + total * 600) / (total * 1200)
    "{(F64(hundredths) / 100.0).to_fixed(2)}%{if number == best { "*" } else { "" }}"
  })

  expect ranking(rows, candidates) == expected.join(" ")
  expect leader_of(counts_of(rows), candidates) == best
}
