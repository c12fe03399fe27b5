fn minute(count: Int) -> Moment { Moment.from_seconds(1_800_000_000 + 60 * count) }

fn after(time: Duration) -> MonotonicTime { MonotonicTime.distant_past() + time }

const now = minute(100)

test "the horizon is the slowest server's, and never in the future" {
  var progress = Progress.new(2, 5m, after(0s))
  progress.advance(0, minute(101), after(1s))
  expect progress.horizon(now) == Moment.epoch()
  progress.advance(1, minute(3), after(1s))
  expect progress.horizon(now) == minute(3)
  progress.advance(1, minute(101), after(2s))
  expect progress.horizon(now) == now
}

test "a silent server is left out after a while, and waited for again when it's back" {
  var progress = Progress.new(2, 5m, after(0s))
  progress.advance(1, minute(1), after(0s))
  progress.advance(0, minute(9), after(5m))
  progress.stall(1, 5m, after(5m))
  expect progress.horizon(now) == minute(1)
  progress.advance(0, minute(10), after(301s))
  progress.stall(1, 1s, after(301s))
  expect progress.horizon(now) == minute(10)
  progress.advance(1, minute(2), after(302s))
  expect progress.horizon(now) == minute(2)
}

test "after an outage of every server, the first one back doesn't run ahead" {
  var progress = Progress.new(2, 5m, after(0s))
  for index in 0..2 { progress.advance(index, minute(1), after(0s)) }
  for round in 0..100 { progress.stall(round % 2, 1m, after(1m * (1 + round / 2))) }
  progress.advance(0, minute(50), after(51m))
  expect progress.horizon(now) == minute(1)
  progress.stall(1, 1m, after(51m))
  expect progress.horizon(now) == minute(1)
}

type Period = Int where 1 <= it <= 40

test "two servers that move in steps make a third's silence count once, and in full" (
  period: Period,
) {
  var progress = Progress.new(3, 30s, after(0s))
  for second in 1..=100 {
    at = after(1s * second)
    for index, step in [10, period] {
      if second % step == 0 {
        progress.advance(index, minute(second), at)
      } else {
        progress.stall(index, 1s, at)
      }
    }

    progress.stall(2, 1s, at)
    if second % 10 == 0 { expect progress.servers[2].counted_silence == 1s * second }
  }
}

type Index = Int where 0 <= it <= 2

test "the horizon never gets ahead of every server" (steps: List<(Index, Bool)>) {
  var progress = Progress.new(3, 5m, after(0s))
  for turn, (index, answers) in steps {
    at = after(4m * turn)
    if answers { progress.advance(index, minute(1), at) } else { progress.stall(index, 4m, at) }
    expect progress.horizon(now) <= minute(1)
  }
}
