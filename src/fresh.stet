// The running trials' counts between verdicts, and all the rules for the file that has them. The
// worker replaces that file, since the journal would grow with each trial's length.
import io
import json { Json }
import tasks
import ./journal { Journal, Snapshot }
import ./progress { Progress }
import ./trial { Trial }

// The file is read while the journal is locked, so a read that hung would hold up everything.
const read_timeout = 1s

// `since` is when the trial began, in case the journal was replaced and the id used again.
pub data TrialCounts { since: Moment, snapshot: Snapshot }
pub data FreshCounts { trials: Map<Text, TrialCounts> = Map() }

pub FreshCounts is Json { is_saved = true }

// Nothing has to stop if the file is missing, damaged or unreadable. It then gives no counts, and
// the journal's serve in their place. An editor's command also logs any trouble.
pub data Reading { counts: FreshCounts = FreshCounts {}, trouble: Trouble? = none }

pub type Trouble =
  // Nobody can get counts from the file, so the worker treats it as missing, and replaces it.
  | damaged(json.Error)
  // The file may have newer counts, which an editor may well be able to read. So the worker leaves
  // it alone, and gives no verdict until it has read the servers up to its own start.
  | unreadable(io.Error)

pub Trouble is Shown {
  fn text(self) -> LogLine {
    match self {
      :damaged(e) => "{e}"
      :unreadable(e) => "{e}"
    }
  }
}

fn path_in(folder: Path) -> Path { "{folder}/counts.json" }

pub fn load(folder: Path) -> Reading {
  saved = tasks.limit_waits(read_timeout, () => io.read(path_in(folder))) catch e {
    return if e.reason is :missing { Reading {} } else { Reading { trouble: :unreadable(e) } }
  }

  counts = json.decode_saved<FreshCounts>(saved) catch e { return Reading { trouble: :damaged(e) } }
  Reading { counts }
}

pub fn FreshCounts.save(self, folder: Path) { io.save(path_in(folder), json.encode(self)) }

// Returns a story's newest counts. Once its trial has ended, those are the journal's.
pub fn FreshCounts.newest(self, journal: Journal, id: Str) -> Snapshot? {
  claim if journal.stories.get(id)?.stage is some(:ended(_)) { result == journal.snapshots.get(id) }

  if @trials.get(id) is some(saved) and journal.stories.get(id)?.stage == :running(saved.since) {
    recorded = journal.snapshots.get(id) else return saved.snapshot
    if saved.snapshot.is_newer_than(recorded) { return saved.snapshot }
  }

  journal.snapshots.get(id)
}

// Reads a story's newest counts for an editor. Call it while the journal is locked, since the
// worker drops a trial from the file once it has ended.
pub fn read_newest(folder: Path, journal: Journal, id: Str) -> Snapshot? {
  if journal.stories.get(id)?.stage is not some(:running(_)) { return journal.snapshots.get(id) }
  saved = load(folder)
  if saved.trouble is some(trouble) { Log.line("can't read the fresh counts: {trouble}") }
  saved.counts.newest(journal, id)
}

// The worker's side of the file. An earlier worker's counts can't really be from past `started_at`.
pub type Keeper { folder: Path, started_at: Moment, is_failing_to_save: Bool = false }

pub fn Keeper.new(folder: Path, started_at: Moment) -> Keeper { Keeper { folder, started_at } }

// Returns true if the trial has been read as far as the counts that editors are shown, which may be
// an earlier worker's.
pub fn Keeper.has_caught_up(self, journal: Journal, id: Str, running: Trial) -> Bool {
  // It's never behind the newest counts that it finds, unless there's nothing more to read.
  claim if result and running.evidence.horizon < max(@started_at, running.deadline()) {
    last FreshCounts.newest(_, _, story) returned shown
      and story == id
      and running.evidence.horizon >= (shown?.horizon else running.evidence.horizon)
  }

  // The wait has an end, whatever the file holds.
  claim result or running.evidence.horizon < max(@started_at, running.deadline())

  reached = running.evidence.horizon

  // Counts that a wrong clock dated in the future mustn't keep the trial from ending.
  if reached >= max(@started_at, running.deadline()) { return true }
  saved = load(@folder)
  if saved.trouble is some(:unreadable(_)) and reached < @started_at { return false }
  shown = saved.counts.newest(journal, id) else return true
  reached >= shown.horizon
}

// Saves the running trials' counts. Only the first of a run of failures is logged.
pub fn Keeper.save(edit self, journal: Journal, trials: Map<Text, Trial>, servers: Progress) {
  update_file(@folder, journal, trials, servers) catch e {
    if not replace(edit @is_failing_to_save, true) { Log.line("can't save the fresh counts: {e}") }
    return
  }

  @is_failing_to_save = false
}

fn update_file(folder: Path, journal: Journal, trials: Map<Text, Trial>, servers: Progress) {
  saved = load(folder)
  if saved.trouble is some(:unreadable(e)) { fail e }
  var next = FreshCounts {}
  for id, running in trials {
    earlier = saved.counts.newest(journal, id)
    if counts_to_save(running, servers, Clock.now(), earlier) is some(snapshot) {
      next.trials[id] = TrialCounts { since: running.start, snapshot }
    }
  }

  if next != saved.counts { next.save(folder) }
}

// The earlier counts stay while the trial catches up with them. They also keep their time if
// nothing has moved, so that an editor can see that the counting is held up.
fn counts_to_save(running: Trial, servers: Progress, now: Moment, earlier: Snapshot?) -> Snapshot? {
  // The counts never go back to an earlier point, and new ones lack no click that's on its way.
  claim if earlier is some(shown) { result is some(next) and next.horizon >= shown.horizon }
  claim result == earlier or every id: Text {
    visit = running.evidence.visit(id)
    not visit.is_counted
      or (visit.view is some(view) and servers.is_read_to(view.at + running.evidence.wait))
  }

  if running.is_owed_clicks(servers.horizon(now)) { return earlier }
  horizon = running.evidence.horizon
  taken = Snapshot { at: now, horizon, counts: running.counts(), left_out: servers.left_out() }
  shown = earlier else return taken
  has_moved = Snapshot { ..taken, at: shown.at } != shown
  if has_moved and horizon >= shown.horizon { taken } else { shown }
}
