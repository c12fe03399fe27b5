// Gives slots to queued stories, passes the servers' events to the running trials, and records
// their verdicts in the journal, where the publisher's task finds them. It also saves their counts.
import system
import ./desk
import ./feed { Click, Event, Report }
import ./fresh { Keeper }
import ./journal { Entry, Journal, Stories }
import ./leader
import ./ledger { Ledger }
import ./progress { Progress }
import ./trial { Trial }

// A click may be stamped this long before its view, if the view's server is ahead and its own is
// behind. So a trial needs the clicks from this long before its start.
const click_lead = feed.max_skew * 2

pub data Policy { max_trials: Int, wait: Duration, duration: Duration, patience: Duration }

pub type Judge {
  policy: Policy,
  log: Journal,
  servers: Progress,
  counts_keeper: Keeper,
  trials: Map<Text, Trial> = Map(),
  // The recent clicks of each story whose trial is yet to run.
  early_clicks: Map<Text, List<Click>> = Map(),
  // When the last review began. A trial that has started since then may not be in `trials`.
  reviewed_at: Moment = Moment.epoch(),
}

pub fn Judge.new(folder: Path, policy: Policy, server_count: Size) -> Judge {
  servers = Progress.new(server_count, policy.patience, Clock.monotonic())
  counts_keeper = Keeper.new(folder, started_at: Clock.now())
  Judge { policy, log: Journal.new(folder), servers, counts_keeper }
}

// Returns the first story submitted that's ready for a slot, if there's one free.
fn next_to_admit(stories: Stories, max_trials: Int) -> Text? {
  claim (result is not none)
    == (stories.count((_, item) => item.holds_slot) < max_trials
      and stories.any((_, item) => item.stage is :queued and item.confirmed_version > 0))
  claim if result is some(id) {
    stories.get(id) is some(item) and item.stage is :queued and item.confirmed_version > 0
  }

  if stories.count((_, item) => item.holds_slot) >= max_trials { return none }
  for id, item in stories {
    if item.is_ready_for_slot() { return copy id }
  }

  none
}

// Takes in the servers' reports, each with its server's index, and acts on all that's known.
pub fn Judge.review(edit self, reports: [(Size, Report)]) {
  // Each report is heard, by all the trials that the journal has.
  claim before Judge.track_running_trials(_) { Journal.refresh returned _ }
  claim before Judge.hear(_, server, report) {
    Judge.track_running_trials returned _ and reports.get(Judge.hear.calls.size) == (server, report)
  }

  // Only then are the trials settled, and never past the clock or a server that's waited for.
  claim before Progress.horizon(_, now) {
    last Clock.now returned now and Judge.hear.calls.size == reports.size
  }

  claim before Ledger.settle(_, horizon) { last Progress.horizon(_, _) returned horizon }
  claim before Trial.verdict(_, _, horizon) { last Progress.horizon(_, _) returned horizon }
  claim every id, running in @trials {
    settled = running.evidence.horizon
    @servers.is_read_to(settled)
      or settled == ((old @trials).get(id)?.evidence.horizon else Moment.epoch())
  }

  // Apart from admissions, all that's recorded is a trial's verdict on the story as it is by then.
  claim before Journal.append(recorded, _, entry) {
    entry.is_admission()
      or (last Trial.verdict(_, item, _) returned some(change)
        and entry.action == :change(change)
        and recorded.stories.get(entry.story) is some(current)
        and identical(item, current))
  }

  // A verdict waits until its trial has caught up.
  claim before Journal.append(_, _, entry) {
    entry.is_admission()
      or (last Keeper.has_caught_up(_, _, id, running) returned true
        and entry.story == id
        and entry.horizon == running.evidence.horizon)
  }

  // A verdict names just the servers that are left out.
  claim before Journal.append(_, _, entry) {
    entry.is_admission()
      or any Progress.horizon(progress, _) returned _ {
        entry.judged_without is some(numbers) and every index, server in progress.servers {
          numbers.has(index + 1) == (server.silence > progress.patience)
        }
      }
  }

  @reviewed_at = Clock.now()
  @log.refresh()  // This comes first, since the reports may have events of a trial that just began.
  @track_running_trials()
  @trim_early_clicks()
  for (server, report) in reports { @hear(server, report) }

  horizon = @servers.horizon(Clock.now())
  left_out = @servers.left_out()
  keeper = @counts_keeper
  for id, edit running in @trials {
    running.settle(horizon)
    while decide(
      edit @log,
      current => verdict_entry(keeper, current, id, running, horizon, left_out),
    ) {}
  }

  max_trials = @policy.max_trials
  while decide(edit @log, current => admission_entry(current.stories, max_trials)) {}
}

fn verdict_entry(
  keeper: Keeper,
  log: Journal,
  id: Str,
  running: Trial,
  horizon: Moment,
  left_out: List<Int>,
) -> Entry? {
  proved require horizon <= running.evidence.horizon and running.evidence.is_settled_to(horizon)

  item = log.stories[id]
  change = try running.verdict(item, horizon)
  if not keeper.has_caught_up(log, id, running) { return none }
  counts = running.counts()
  Entry {
    at: Clock.now(),
    story: id,
    action: :change(change),
    counts,
    horizon: running.evidence.horizon,
    judged_without: left_out,
    leader: if change is :expire { leader.leader_of(counts, item.candidates()) } else { none },
  }
}

fn admission_entry(stories: Stories, max_trials: Int) -> Entry? {
  Entry { at: Clock.now(), story: try next_to_admit(stories, max_trials), action: :change(:admit) }
}

// Records the entry that `choose` returns, if any. It's asked again while the journal is locked, so
// that it can't miss what an editor has just done.
fn decide(edit log: Journal, choose: fn(Journal) -> Entry?) -> Bool {
  if choose(log) is none { return false }
  Entry { story: id, action, .. } = log.record(choose) else return false
  if action is :change(:retire(number)) { Log.line("{id}: retired headline {number}") }
  stage = log.stories[id].stage
  if stage is not :running(_) {
    Log.line("{id}: {system.unquoted_line(desk.describe_stage(stage))}")
  }

  true
}

// Saves the running trials' counts for the editors.
pub fn Judge.save_counts(edit self) { @counts_keeper.save(@log, @trials, @servers) }

fn Judge.track_running_trials(edit self) {
  claim every id, item in @log.stories { @trials.has(id) == (item.stage is :running(_)) }

  // A trial keeps its evidence, and a new one has the story's start and the policy's periods.
  claim every id, running in @trials {
    if (old @trials).get(id) is some(earlier) {
      identical(running, earlier)
    } else {
      @log.stories.get(id)?.stage == :running(running.start)
        and running.end == running.start + @policy.duration
        and running.evidence.wait == @policy.wait
        and running.evidence.horizon == Moment.epoch()
    }
  }

  // A new trial takes the clicks that were kept for it.
  claim every id, running in @trials {
    if not (old @trials).has(id) and (old @early_clicks).get(id) is some(clicks) {
      every click in clicks { running.has_taken(:click(click)) }
    }
  }

  @trials.retain((id, _) => @log.stories[id].stage is :running(_))
  for id, item in @log.stories {
    if item.stage is :running(start) and not @trials.has(id) {
      @trials[id] = begin_trial(start, @policy, @early_clicks.get(id) else [])
    }
  }
}

fn begin_trial(start: Moment, policy: Policy, early_clicks: [Click]) -> Trial {
  claim result.start == start and result.end == start + policy.duration
  claim result.evidence.wait == policy.wait and result.evidence.horizon == Moment.epoch()
  claim every click in early_clicks { result.has_taken(:click(click)) }

  var running = Trial.new(start, policy.duration, policy.wait)
  for click in early_clicks { running.add(:click(click)) }
  running
}

fn awaits_trial(stories: Stories, id: Str) -> Bool {
  stories.get(id) is some(item) and item.stage is :queued | :starting
}

// A trial that isn't tracked yet starts after this review began.
fn Judge.trim_early_clicks(edit self) {
  @early_clicks.retain((id, _) => awaits_trial(@log.stories, id))
  oldest = @reviewed_at - click_lead
  for _, edit clicks in @early_clicks { clicks.retain(click => Moment.from_ms(click.at) >= oldest) }
}

fn Judge.hear(edit self, server: Size, report: Report) {
  // A server's progress is only what it reported, and no event of a running trial is dropped.
  claim before Progress.advance(_, index, reached, _) {
    index == server and report is :advanced(_, until) and reached == until
  }

  claim if report is :advanced(events, _) {
    every event in events {
      if @trials.get(event.story()) is some(running) { running.has_taken(event) }
    }
  }

  // Nor is a click of a story whose trial is yet to run.
  claim if report is :advanced(events, _) {
    every event in events {
      if event is :click(click) and awaits_trial(@log.stories, click.story) {
        @trials.has(click.story) or @early_clicks.get(click.story)?.has(click) == true
      }
    }
  }

  was_left_out = @servers.is_left_out(server)
  match report {
    :advanced(events, until) => {
      for event in events {
        if edit @trials.get(event.story()) is some(running) {
          running.add(event)
        } else if event is :click(click) and awaits_trial(@log.stories, click.story) {
          @early_clicks.get_or_insert(click.story, []).push(click)
        }
      }

      @servers.advance(server, until, Clock.monotonic())
    }
    :stalled(time) => @servers.stall(server, time, Clock.monotonic())
  }

  if @servers.is_left_out(server) != was_left_out {
    news: LogLine = if was_left_out { "is waited for again" } else { "is left out until it's back" }
    Log.line("server {server + 1} {news}")
  }
}

// Returns the time before which no trial needs events. That includes a trial that has started since
// the last review began, however long the review was held up.
pub fn Judge.needed_from(self) -> Moment {
  // A view's server may be a minute ahead, and its click's a minute behind.
  claim result <= @reviewed_at - 2m
  claim every _, running in @trials { result <= running.start - 2m }

  var earliest = @reviewed_at
  for _, running in @trials { earliest = min(earliest, running.start) }
  earliest - click_lead
}
