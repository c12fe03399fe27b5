// Hears the servers, and records the trials' verdicts and the stories' admissions in the journal,
// where the publisher's task finds them.
import system
import ./feed { Report }
import ./fresh { Keeper }
import ./journal { Entry, Journal }
import ./leader
import ./ledger { Ledger }
import ./progress { Progress }
import ./slots
import ./tracker { Tracker }
import ./trial { Trial }

pub data Policy { max_trials: Int, wait: Duration, duration: Duration, patience: Duration }

pub type Judge {
  max_trials: Int,
  log: Journal,
  servers: Progress,
  tracker: Tracker,
  keeper: Keeper,
}

pub fn Judge.new(folder: Path, policy: Policy, server_count: Size) -> Judge {
  claim result.max_trials == policy.max_trials
  claim result.tracker.duration == policy.duration and result.tracker.wait == policy.wait

  Judge {
    max_trials: policy.max_trials,
    log: Journal.new(folder),
    servers: Progress.new(server_count, policy.patience, Clock.monotonic()),
    tracker: Tracker.new(policy.duration, policy.wait),
    keeper: Keeper.new(folder, started_at: Clock.now()),
  }
}

// Takes in the servers' reports, each with its server's index, and acts on all that's known.
pub fn Judge.review(edit self, reports: [(Size, Report)]) {
  // Each report is heard, by all the trials that the journal has.
  claim before Tracker.follow(_, stories, _) {
    any Journal.refresh(log) returned _ { identical(stories, log.stories) }
  }

  claim before Judge.hear(_, server, report) {
    Tracker.follow returned _ and reports.get(Judge.hear.calls.size) == (server, report)
  }

  // Only then are the trials settled, and never past the clock or a server that's waited for.
  claim before Progress.horizon(_, now) {
    last Clock.now returned now and Judge.hear.calls.size == reports.size
  }

  claim before Ledger.settle(_, horizon) { last Progress.horizon(_, _) returned horizon }
  claim before Trial.verdict(_, _, horizon) { last Progress.horizon(_, _) returned horizon }
  claim every id, running in @tracker.trials {
    settled = running.evidence.horizon
    @servers.is_read_to(settled)
      or settled == ((old @tracker.trials).get(id)?.evidence.horizon else Moment.epoch())
  }

  // It records only verdicts, and admissions of accepted stories to free slots.
  claim before Journal.append(recorded, _, entry) {
    entry.action is :change(:retire(_) | :expire)
      or (entry.is_admission()
        and journal.slots_taken(recorded.stories) < old @max_trials
        and recorded.stories.get(entry.story) is some(item)
        and item.confirmed_version > 0)
  }

  // Apart from admissions, all that's recorded is a trial's verdict on the story as it is by then.
  claim before Journal.append(recorded, _, entry) {
    entry.is_admission()
      or (last Trial.verdict(_, item, _) returned some(change)
        and entry.action == :change(change)
        and recorded.stories.get(entry.story) is some(current)
        and identical(item, current))
  }

  // A verdict waits until its trial has caught up.
  claim before Journal.append(_, _, entry) {
    entry.is_admission()
      or (last Keeper.has_caught_up(_, _, id, running) returned true
        and entry.story == id
        and entry.horizon == running.evidence.horizon)
  }

  // A verdict names just the servers that are left out.
  claim before Journal.append(_, _, entry) {
    entry.is_admission()
      or any Progress.horizon(progress, _) returned _ {
        entry.judged_without is some(numbers) and every index, server in progress.servers {
          numbers.has(index + 1) == (server.silence > progress.patience)
        }
      }
  }

  began = Clock.now()
  @log.refresh()  // This comes first, since the reports may have events of a trial that just began.
  @tracker.follow(@log.stories, as_of: began)
  for (server, report) in reports { @hear(server, report) }

  horizon = @servers.horizon(Clock.now())
  @tracker.settle(horizon)
  left_out = @servers.left_out()
  for id, running in @tracker.trials {
    give_verdicts(edit @log, SettledTrial { id, running, horizon, left_out }, @keeper)
  }

  fill_slots(edit @log, @max_trials)
}

fn Judge.hear(edit self, server: Size, report: Report) {
  // A server's progress is only what it reported, and no event that a trial needs is dropped.
  claim before Progress.advance(_, index, reached, _) {
    index == server and report is :advanced(_, until) and reached == until
  }

  claim if report is :advanced(events, _) {
    every event in events { @tracker.has_kept(@log.stories, event) }
  }

  was_left_out = @servers.is_left_out(server)
  match report {
    :advanced(events, until) => {
      @tracker.add(@log.stories, events)
      @servers.advance(server, until, Clock.monotonic())
    }
    :stalled(time) => @servers.stall(server, time, Clock.monotonic())
  }

  if @servers.is_left_out(server) != was_left_out {
    news: LogLine = if was_left_out { "is waited for again" } else { "is left out until it's back" }
    Log.line("server {server + 1} {news}")
  }
}

// A trial whose views are counted up to the horizon, with the servers that were left out of that.
type SettledTrial { id: Str, running: read Trial, horizon: Moment, left_out: [Int] }
  claim @horizon <= @running.evidence.horizon and @running.evidence.is_settled_to(@horizon)

fn give_verdicts(edit log: Journal, settled: SettledTrial, keeper: Keeper) {
  while decide(edit log, current => verdict_entry(current, settled, keeper)) {}
}

fn verdict_entry(log: Journal, settled: SettledTrial, keeper: Keeper) -> Entry? {
  SettledTrial { id, running, horizon, left_out } = settled
  item = log.stories[id]
  change = try running.verdict(item, horizon)
  if not keeper.has_caught_up(log, id, running) { return none }
  counts = running.counts()
  Entry {
    at: Clock.now(),
    story: id,
    action: :change(change),
    counts,
    horizon: running.evidence.horizon,
    judged_without: left_out,
    leader: if change is :expire { leader.leader_of(counts, item.candidates()) } else { none },
  }
}

fn fill_slots(edit log: Journal, max_trials: Int) {
  while decide(edit log, current => slots.admission_entry(current.stories, max_trials)) {}
}

// Records the entry that `choose` returns, if any. It's asked again while the journal is locked, so
// that it can't miss what an editor has just done.
fn decide(edit log: Journal, choose: fn(Journal) -> Entry?) -> Bool {
  if choose(log) is none { return false }
  Entry { story: id, action, .. } = log.record(choose) else return false
  if action is :change(:retire(number)) { Log.line("{id}: retired headline {number}") }
  stage = log.stories[id].stage
  if stage is not :running(_) { Log.line("{id}: {system.unquoted_line(stage.describe())}") }

  true
}

// Saves the running trials' counts for the editors.
pub fn Judge.save_counts(edit self) { @keeper.save(@log, @tracker.trials, @servers) }

// Returns the time before which no trial needs events.
pub fn Judge.needed_from(self) -> Moment { @tracker.needed_from() }
