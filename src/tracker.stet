// Keeps a Trial for each story that's running, and gives each event to its trial. A click can come
// before its trial has begun, so those of a waiting story are kept for a while.
import ./feed { Click, Event }
import ./journal { Stories }
import ./trial { Trial }

// A click may be stamped this long before its view, if the view's server is ahead and its own is
// behind. So a trial needs the clicks from this long before its start.
const click_lead = feed.max_skew * 2

pub type Tracker {
  pub readonly duration: Duration,
  pub readonly wait: Duration,
  pub readonly trials: Map<Text, Trial> = Map(),
  // The recent clicks of each story whose trial is yet to run.
  pub readonly early_clicks: Map<Text, List<Click>> = Map(),
  // A trial that has started since then may not be in `trials`.
  followed_at: Moment = Moment.epoch(),
}

pub fn Tracker.new(duration: Duration, wait: Duration) -> Tracker { Tracker { duration, wait } }

// Begins and drops trials to match the stories, which were read from the journal after `as_of`.
pub fn Tracker.follow(edit self, stories: Stories, as_of: Moment) {
  claim every id, item in stories { @trials.has(id) == (item.stage is :running(_)) }

  // A trial keeps its evidence, and a new one has the story's start and the tracker's periods.
  claim every id, running in @trials {
    if (old @trials).get(id) is some(earlier) {
      identical(running, earlier)
    } else {
      stories.get(id)?.stage == :running(running.start)
        and running.end == running.start + @duration
        and running.evidence.wait == @wait
        and running.evidence.horizon == Moment.epoch()
    }
  }

  // A new trial takes the clicks that were kept for it.
  claim every id, running in @trials {
    if not (old @trials).has(id) and (old @early_clicks).get(id) is some(clicks) {
      every click in clicks { running.has_taken(:click(click)) }
    }
  }

  @followed_at = as_of
  @trials.retain((id, _) => stories[id].stage is :running(_))
  for id, item in stories {
    if item.stage is :running(start) and not @trials.has(id) {
      @trials[id] = @begin_trial(start, @early_clicks.get(id) else [])
    }
  }

  @trim_early_clicks(stories)
}

fn Tracker.begin_trial(self, start: Moment, early_clicks: [Click]) -> Trial {
  claim result.start == start and result.end == start + @duration
  claim result.evidence.wait == @wait and result.evidence.horizon == Moment.epoch()
  claim every click in early_clicks { result.has_taken(:click(click)) }

  var running = Trial.new(start, @duration, @wait)
  for click in early_clicks { running.add(:click(click)) }
  running
}

fn awaits_trial(stories: Stories, id: Str) -> Bool {
  stories.get(id) is some(item) and item.stage is :queued | :starting
}

// A trial that isn't tracked yet starts after `followed_at`.
fn Tracker.trim_early_clicks(edit self, stories: Stories) {
  @early_clicks.retain((id, _) => awaits_trial(stories, id))
  oldest = @followed_at - click_lead
  for _, edit clicks in @early_clicks { clicks.retain(click => Moment.from_ms(click.at) >= oldest) }
}

// No event of a running trial is dropped, and nor is a click of a story whose trial is yet to run.
pub spec fn Tracker.has_kept(self, stories: Stories, event: Event) -> Bool {
  if @trials.get(event.story()) is some(running) {
    running.has_taken(event)
  } else if event is :click(click) and awaits_trial(stories, click.story) {
    @early_clicks.get(click.story)?.has(click) == true
  } else {
    true
  }
}

pub fn Tracker.add(edit self, stories: Stories, events: [Event]) {
  claim every event in events { @has_kept(stories, event) }

  for event in events {
    if edit @trials.get(event.story()) is some(running) {
      running.add(event)
    } else if event is :click(click) and awaits_trial(stories, click.story) {
      @early_clicks.get_or_insert(click.story, []).push(click)
    }
  }
}

pub fn Tracker.settle(edit self, horizon: Moment) {
  claim every id, running in @trials {
    (old @trials).get(id) is some(earlier)
      and running.evidence.horizon == max(earlier.evidence.horizon, horizon)
      and running.evidence.is_settled_to(horizon)
  }

  for _, edit running in @trials { running.settle(horizon) }
}

// Returns the time before which no trial needs events. That includes a trial that has started since
// the stories were last read, however long ago that was.
pub fn Tracker.needed_from(self) -> Moment {
  // A view's server may be a minute ahead, and its click's a minute behind.
  claim result <= @followed_at - 2m
  claim every _, running in @trials { result <= running.start - 2m }

  var earliest = @followed_at
  for _, running in @trials { earliest = min(earliest, running.start) }
  earliest - click_lead
}
