import system { FakeDisk }
import tasks

with Fs, Disk, FileInfo, FileControl = FakeDisk.new()

const policy = Policy { max_trials: 1, wait: 10s, duration: 10m, patience: 5m }

test "a trial that starts while the judge is held up keeps its first events" {
  desk.submit("trials", "storm", ["A", "B"])
  var judge = Judge.new("trials", policy, 1), log = Journal.new("trials")
  judge.review([])

  // The publisher's task starts the trial, and the judge then waits, as it may for the journal.
  start = Clock.now()
  _ = log.record(_ => Entry { at: start, story: "storm", action: :change(:confirm(2, start)) })
  _ = tasks.sleep(2m)
  expect judge.needed_from() <= start
  judge.review([])
  expect judge.needed_from() == start
}
