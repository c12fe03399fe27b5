// The running trials' counts between verdicts. They're in one file that the worker replaces, since
// the journal would grow with each trial's length. Nothing has to stop if that file is lost.
import io
import json { Json }
import tasks
import ./journal { Journal, Snapshot }

// The file is read while the journal is locked, so a read that hung would hold up everything.
const read_timeout = 1s

// `since` is when the trial began, in case the journal was replaced and the id used again.
pub data TrialCounts { since: Moment, snapshot: Snapshot }
pub data FreshCounts { trials: Map<Text, TrialCounts> = Map() }

pub FreshCounts is Json { is_saved = true }

fn path_in(folder: Path) -> Path { "{folder}/counts.json" }

pub fn load(folder: Path) -> FreshCounts {
  saved = tasks.limit_waits(read_timeout, () => io.read(path_in(folder))) catch e {
    if e.reason is :missing { return FreshCounts {} }
    fail e
  }

  json.decode_saved<FreshCounts>(saved)
}

pub fn FreshCounts.save(self, folder: Path) { io.save(path_in(folder), json.encode(self)) }

// Returns a story's newest counts. Once its trial has ended, those are the journal's.
pub fn FreshCounts.newest(self, log: Journal, id: Str) -> Snapshot? {
  claim if log.stories.get(id)?.stage is some(:ended(_)) { result == log.snapshots.get(id) }

  if @trials.get(id) is some(saved) and log.stories.get(id)?.stage == :running(saved.since) {
    recorded = log.snapshots.get(id) else return saved.snapshot
    if saved.snapshot.is_newer_than(recorded) { return saved.snapshot }
  }

  log.snapshots.get(id)
}

// Reads a story's newest counts, or makes do with the journal's. Call it while the journal is
// locked, since the worker drops a trial from the file once it has ended.
pub fn read_newest(folder: Path, log: Journal, id: Str) -> Snapshot? {
  if log.stories.get(id)?.stage is not some(:running(_)) { return log.snapshots.get(id) }
  saved = load(folder) catch e {
    Log.line("can't read the fresh counts: {e}")
    FreshCounts {}
  }

  saved.newest(log, id)
}
