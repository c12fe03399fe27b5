import ./ledger { Tally }

const start_ms = 1_800_000_000_000
const noon = Moment.from_ms(start_ms)

fn running_story() -> Story { Story.new(["A", "B"]).after(:admit).after(:confirm(2, noon)) }

fn Trial.show(edit self, id: Str, headline: Int, after: Duration, is_clicked: Bool) {
  at = start_ms + after.ms()
  if is_clicked {
    @add(:click(feed.Click { story: "s", view: id, at: at + 59_999 }))
  }

  @add(:view(feed.View { story: "s", view: id, at, headline, position: 1 }))
}

fn Trial.verdict_at(edit self, after: Duration) -> Change? {
  @settle(noon + after)
  @verdict(running_story(), noon + after)
}

test "only views within the trial count, and the last of them still gets its click" {
  var trial = Trial.new(noon, 10m, 1m)
  for after in [0s - 1ms, 0s, 10m - 1ms, 10m] { trial.show("{after}", 1, after, true) }
  expect trial.verdict_at(11m - 1ms) is none
  expect trial.verdict_at(11m) == :expire
  expect trial.evidence.tallies.values() == [Tally { views: 2, clicks: 2 }]
}

test "a burst of fresh views doesn't count against a headline until they've had their time" {
  var trial = Trial.new(noon, 10m, 1m)
  for number in 0..1000 { trial.show("old {number}", 1 + number % 2, 0s, number < 200) }
  for number in 0..5000 { trial.show("new {number}", 2, 5m, false) }
  expect trial.verdict_at(6m - 1ms) is none
  expect trial.verdict_at(each(6m, 11m)) == :retire(2)
}
