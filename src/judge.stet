// Hears the servers, and records the trials' verdicts and the stories' admissions in the journal,
// where the publisher's task finds them.
import system
import ./feed { PollResult }
import ./fresh { Keeper }
import ./journal { Entry, Journal, slots_taken }
import ./leader
import ./ledger { Ledger }
import ./progress { Progress }
import ./slots
import ./tracker { Tracker }
import ./trial { Trial }

pub data Policy { max_trials: Int, wait: Duration, duration: Duration, patience: Duration }

pub type Judge {
  max_trials: Int,
  journal: Journal,
  servers: Progress,
  tracker: Tracker,
  keeper: Keeper,
}

pub fn Judge.new(folder: Path, policy: Policy, server_count: Size) -> Judge {
  claim result.max_trials == policy.max_trials
  claim result.tracker.duration == policy.duration and result.tracker.wait == policy.wait

  Judge {
    max_trials: policy.max_trials,
    journal: Journal.new(folder),
    servers: Progress.new(server_count, policy.patience, Clock.monotonic()),
    tracker: Tracker.new(policy.duration, policy.wait),
    keeper: Keeper.new(folder, started_at: Clock.now()),
  }
}

// Takes in what the polls brought, each with its server's index, and acts on all that's known.
pub fn Judge.review(edit self, polls: [(Size, PollResult)]) {
  // Each poll is heard, by all the trials that the journal has.
  claim before Tracker.follow(_, stories, _) {
    any Journal.refresh(journal) returned _ { identical(stories, journal.stories) }
  }

  claim before Judge.hear(_, server, poll) {
    Tracker.follow returned _ and polls.get(Judge.hear.calls.size) == (server, poll)
  }

  // Only then are the trials settled, and never past the clock or a server that's waited for.
  claim before Progress.horizon(_, now) {
    last Clock.now returned now and Judge.hear.calls.size == polls.size
  }

  claim before Ledger.settle(_, horizon) { last Progress.horizon(_, _) returned horizon }
  claim before Trial.verdict(_, _, horizon) { last Progress.horizon(_, _) returned horizon }
  claim every id, running in @tracker.trials {
    settled = running.evidence.horizon
    @servers.is_read_to(settled)
      or settled == ((old @tracker.trials).get(id)?.evidence.horizon else Moment.epoch())
  }

  // It records only verdicts, and admissions of accepted stories to free slots.
  claim before Journal.append(recorded, _, entry) {
    entry.action is :change(:retire(_) | :expire)
      or (entry.is_admission()
        and slots_taken(recorded.stories) < old @max_trials
        and recorded.stories.get(entry.story) is some(item)
        and item.confirmed_version > 0)
  }

  // Apart from admissions, all that's recorded is a trial's verdict on the story as it is by then.
  claim before Journal.append(recorded, _, entry) {
    entry.is_admission()
      or (last Trial.verdict(_, item, _) returned some(change)
        and entry.action == :change(change)
        and recorded.stories.get(entry.story) is some(current)
        and identical(item, current))
  }

  // A verdict waits until its trial has caught up.
  claim before Journal.append(_, _, entry) {
    entry.is_admission()
      or (last Keeper.has_caught_up(_, _, id, running) returned true
        and entry.story == id
        and entry.horizon == running.evidence.horizon)
  }

  // A verdict names just the servers that are left out.
  claim before Journal.append(_, _, entry) {
    entry.is_admission()
      or any Progress.horizon(progress, _) returned _ {
        entry.judged_without is some(numbers) and every index, server in progress.servers {
          numbers.has(index + 1) == (server.counted_silence > progress.patience)
        }
      }
  }

  began = Clock.now()

  // This comes first, since the polls may have events of a trial that just began.
  @journal.refresh()
  @tracker.follow(@journal.stories, as_of: began)
  for (server, poll) in polls { @hear(server, poll) }

  horizon = @servers.horizon(Clock.now())
  @tracker.settle(horizon)
  left_out = @servers.left_out()
  for id, running in @tracker.trials {
    give_verdicts(edit @journal, SettledTrial { id, running, horizon, left_out }, @keeper)
  }

  fill_slots(edit @journal, @max_trials)
}

fn Judge.hear(edit self, server: Size, poll: PollResult) {
  // A server's progress is only what it reported, and no event that a trial needs is dropped.
  claim before Progress.advance(_, index, reached, _) {
    index == server and poll is :advanced(_, until) and reached == until
  }

  claim if poll is :advanced(events, _) {
    every event in events { @tracker.has_kept(@journal.stories, event) }
  }

  was_left_out = @servers.is_left_out(server)
  match poll {
    :advanced(events, until) => {
      @tracker.add(@journal.stories, events)
      @servers.advance(server, until, Clock.monotonic())
    }
    :stalled(time) => @servers.stall(server, time, Clock.monotonic())
  }

  if @servers.is_left_out(server) != was_left_out {
    news: LogLine = if was_left_out { "is waited for again" } else { "is left out until it's back" }
    Log.line("server {server + 1} {news}")
  }
}

// A trial whose views are counted up to the horizon, with the servers that were left out of that.
type SettledTrial { id: Str, running: read Trial, horizon: Moment, left_out: [Int] }
  claim @horizon <= @running.evidence.horizon and @running.evidence.is_settled_to(@horizon)

fn give_verdicts(edit journal: Journal, settled: SettledTrial, keeper: Keeper) {
  while decide(edit journal, current => verdict_entry(current, settled, keeper)) {}
}

fn verdict_entry(journal: Journal, settled: SettledTrial, keeper: Keeper) -> Entry? {
  SettledTrial { id, running, horizon, left_out } = settled
  item = journal.stories[id]
  change = try running.verdict(item, horizon)
  if not keeper.has_caught_up(journal, id, running) { return none }
  counts = running.counts()
  Entry {
    at: Clock.now(),
    story: id,
    action: :change(change),
    counts,
    horizon: running.evidence.horizon,
    judged_without: left_out,
    leader: if change is :expire { leader.leader_of(counts, item.candidates()) } else { none },
  }
}

fn fill_slots(edit journal: Journal, max_trials: Int) {
  while decide(edit journal, current => slots.admission_entry(current.stories, max_trials)) {}
}

// Records the entry that `choose` returns, if any. It's asked again while the journal is locked, so
// that it can't miss what an editor has just done.
fn decide(edit journal: Journal, choose: fn(Journal) -> Entry?) -> Bool {
  if choose(journal) is none { return false }
  Entry { story: id, action, .. } = journal.record(choose) else return false
  if action is :change(:retire(number)) { Log.line("{id}: retired headline {number}") }
  stage = journal.stories[id].stage
  if stage is not :running(_) { Log.line("{id}: {system.unquoted_line(stage.describe())}") }

  true
}

// Saves the running trials' counts for the editors.
pub fn Judge.save_counts(edit self) { @keeper.save(@journal, @tracker.trials, @servers) }

// Returns the time before which no trial needs events.
pub fn Judge.needed_from(self) -> Moment { @tracker.needed_from() }
