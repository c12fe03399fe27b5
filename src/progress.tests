fn minute(count: Int) -> Moment { Moment.from_seconds(1_800_000_000 + 60 * count) }

const now = minute(100)

test "the horizon is the slowest server's, and never in the future" {
  var progress = Progress.new(2, 5m)
  progress.advance(0, minute(101))
  expect progress.horizon(now) == Moment.epoch()
  progress.advance(1, minute(3))
  expect progress.horizon(now) == minute(3)
  progress.advance(1, minute(101))
  expect progress.horizon(now) == now
}

test "a silent server is left out after a while, and waited for again when it's back" {
  var progress = Progress.new(2, 5m)
  progress.advance(0, minute(10))
  progress.advance(1, minute(1))
  progress.stall(1, 5m)
  expect progress.horizon(now) == minute(1)
  progress.stall(1, 1s)
  expect progress.horizon(now) == minute(10)
  progress.advance(1, minute(2))
  expect progress.horizon(now) == minute(2)
}

test "after an outage of every server, the first one back doesn't run ahead" {
  var progress = Progress.new(2, 5m)
  for index in 0..2 { progress.advance(index, minute(1)) }
  for round in 0..100 { progress.stall(round % 2, 1m) }
  progress.advance(0, minute(50))
  expect progress.horizon(now) == minute(1)
}

type Index = Int where 0 <= it <= 2

test "the horizon never gets ahead of every server" (steps: List<(Index, Bool)>) {
  var progress = Progress.new(3, 5m)
  for (index, answers) in steps {
    if answers { progress.advance(index, minute(1)) } else { progress.stall(index, 4m) }
    expect progress.horizon(now) <= minute(1)
  }
}
