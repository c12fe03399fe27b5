import system { FakeDisk }
import tasks

with Fs, Disk, FileInfo, FileControl = FakeDisk.new()

const policy = Policy { max_trials: 1, wait: 10s, duration: 10m, patience: 5m }

test "a trial that starts while the judge is held up keeps its first events" {
  desk.submit("trials", "storm", ["A", "B"])
  var judge = Judge.new("trials", policy, 1), log = Journal.new("trials")
  judge.review([])

  // The publisher's task starts the trial, and the judge then waits, as it may for the journal.
  start = Clock.now()
  _ = log.record(_ => Entry { at: start, story: "storm", action: :change(:confirm(2, start)) })
  _ = tasks.sleep(2m)
  expect judge.needed_from() <= start - 2m
  judge.review([])
  expect judge.needed_from() == start - 2m
}

test "a waiting story's clicks are kept only while its trial could need them" {
  desk.submit("trials", "storm", ["A", "B"])
  var judge = Judge.new("trials", policy, 1)
  now = Clock.now()
  clicks = ["storm", "unknown"].map(story => Click { story, view: "v", at: now.ms() })
  judge.review([(0, :advanced(clicks.map(click => Event.click(click)), now))])
  _ = tasks.sleep(119s)
  judge.review([])
  expect judge.early_clicks.values() == [[clicks[0]]]
  if each(true, false) { desk.override("trials", "storm", 1) } else { _ = tasks.sleep(2s) }
  judge.review([])
  expect judge.early_clicks.all((_, kept) => kept.is_empty())
}
